// What the tests of gathering share. A paper is given as each file's path and text.
import ./gather { Flat, Verdict }
import ./paper_settings { PrivateCommand, Settings }
import ./source_files { Sources }

pub const with_notes = Settings {
  private_commands: [
    PrivateCommand { name: "todo" },
    PrivateCommand { name: "says", arguments: 2 },
  ],
}

// A paper can then refer to the bibliography `refs` without having it.
pub const with_refs = Settings { ..with_notes, external: ["refs"] }

pub const bib = "@book\{k,title=\{Knots}}\n"
pub const bbl = "\\begin\{thebibliography}\{1}\n\\bibitem\{k} Knots.\n\\end\{thebibliography}\n"

pub table LineEnd | text: Str {
  unix            | "\n"
  windows         | "\r\n"
  old_mac         | "\r"
}

pub fn lines(texts: [Str]) -> Text { texts.map(text => "{text}\n").join("") }

// A file whose text is "figure" is one.
pub fn sources_of(files: [(Str, Str)]) -> Sources {
  var sources = Sources()
  for (path, text) in files {
    sources[path] = if text == "figure" { :figure } else { :text(copy text.bytes) }
  }

  sources
}

fn verdict_on(files: [(Str, Str)], settings: Settings) -> Verdict {
  gather.gather(settings, sources_of(files)).verdict
}

fn flat_folder(files: [(Str, Str)], settings: Settings) -> Flat {
  :ready(flat) = verdict_on(files, settings) else panic("a sound paper is blocked")
  flat
}

// Each flat file's name and text, or else the path that it's copied from.
pub fn flattened(files: [(Str, Str)], settings: Settings = Settings {}) -> List<(Text, Text)> {
  flat = flat_folder(files, settings)
  flat.files.map(file => (file.name, file.text?.utf8_lossy() else "copy of {file.source}"))
}

// Each flat file's name, and the path that it comes from.
pub fn origins(files: [(Str, Str)], settings: Settings = Settings {}) -> List<Text> {
  flat_folder(files, settings).files.map(file => "{file.name} from {file.source}")
}

// Each problem's kind, file, line and path.
pub fn reported(files: [(Str, Str)], settings: Settings = Settings {}) -> List<Text> {
  :blocked(problems) = verdict_on(files, settings) else return []
  problems.map(it => "{it.kind.name} {it.file}:{it.line else 0} {it.written else ""}")
}
