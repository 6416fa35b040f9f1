import ./walk { Sources }

// A file whose text is "figure" is one.
pub fn sources_of(files: [(Str, Str)]) -> Sources {
  var sources = Sources()
  for (path, text) in files {
    sources[path] = if text == "figure" { :figure } else { :text(copy text.bytes) }
  }

  sources
}
