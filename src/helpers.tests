import ./paper_settings { PrivateCommand, Settings }
import ./walk { Sources }

pub const with_notes = Settings {
  private_commands: [
    PrivateCommand { name: "todo" },
    PrivateCommand { name: "says", arguments: 2 },
  ],
}

// A file whose text is "figure" is one.
pub fn sources_of(files: [(Str, Str)]) -> Sources {
  var sources = Sources()
  for (path, text) in files {
    sources[path] = if text == "figure" { :figure } else { :text(copy text.bytes) }
  }

  sources
}
