// Shows that the files which were read can't have more references than the whole paper could.
part of walk

spec fn most_among(entries: [MapEntry<Text, Content>], counted: [Text]) -> Int {
  entries.sum(entry => if counted.has(entry.key) { source_files.most_in(entry.value) } else { 0 })
}

proof fn counts_one_more(sources: Sources, counted: [Text], path: Text) {
  require not counted.has(path)
  claim if sources.get(path) is some(content) {
    most_among(sources.entry_list(), counted) + source_files.most_in(content)
      <= most_among(sources.entry_list(), counted + [path])
  }

  claim most_among(sources.entry_list(), counted + [path]) <= source_files.most_references(sources)
}
