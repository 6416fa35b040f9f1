// Shows that the files which were read can't have more references than the whole paper could.
part of walk

spec fn most_among(entries: [MapEntry<Text, Content>], counted: [Text]) -> Int {
  entries.sum(entry => if counted.has(entry.key) { source_files.most_in(entry.value) } else { 0 })
}

proof fn counts_one_more(sources: Sources, counted: [Text], path: Text) {
  require not counted.has(path)
  claim if sources.get(path) is some(content) {
    most_among(sources.entry_list(), counted) + source_files.most_in(content)
      <= most_among(sources.entry_list(), counted + [path])
  }

  claim most_among(sources.entry_list(), counted + [path]) <= source_files.most_references(sources)
}

proof fn cutting_adds_none(text: [u8], at: Int, left: [u8]) {
  require 0 <= at <= text.size, tex_spec.is_cut_from(text, at, left)
  decreases text.size - at
  claim references.most_in(left) <= references.most_in(text[at..])

  if at < text.size {
    next = if tex_spec.is_cut_from(text, at + 1, left[1..]) {
      at + 1
    } else {
      tex_spec.line_end(text, at + 1)
    }

    cutting_adds_none(text, next, left[1..])
  }
}

proof fn passages_add_none(text: [u8], found: [Passage], count: Int) {
  require 0 <= count <= found.size, passages_spec.are_in_order(found, text.size)
  decreases count
  claim references.most_in(passages_spec.left_by(text, found, count))
    <= references.most_in(text[..passages_spec.end_of(found, count)])
  claim if count == found.size {
    references.most_in(passages_spec.without(text, found)) <= references.most_in(text)
  }

  if count > 0 { passages_add_none(text, found, count - 1) }
}
