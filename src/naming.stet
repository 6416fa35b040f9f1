// Chooses each file's name in the flat folder.
import unicode
import ./gather_spec { spares_job_files }
import ./paths

// TeX writes or reads a file with the main file's name and each of these.
const job_extensions = [".pdf", ".dvi", ".ps", ".aux", ".log", ".out", ".toc", ".bbl", ".blg"]

// Returns a name for each path, of which the first is the main file's. A file keeps its own unless
// an earlier file has taken it, or it's `reserved`, or the journal's TeX uses it. Then it gets a
// number, as in knot-2.pdf, which is no other file's own name.
pub fn assign(files: [Text], reserved: [Text]) -> List<Text> {
  claim result.size == files.size
  claim files.is_empty() or spares_job_files(files[0], files, result)
  claim are_distinct(result)
  claim are_unmistakable(result, reserved, true)
  claim every name in result {
    every other in reserved { unicode.name_key(name) != unicode.name_key(other) }
  }

  if files.is_empty() { return [] }
  var namer = Namer(files, reserved)
  main = namer.name(files[0], barred: [])
  job = job_keys(main)
  var names: List<Text> = [copy main]
  for at in 1..files.size {
    invariant every other in reserved { namer.taken.has(other) }
    invariant every other in names { namer.taken.has(other) }
    invariant spares_job_files(files[0], files[..at], names)

    path = files[at]
    name = namer.name(path, barred_to(path, files[0], job))
    names.push(name)
  }

  names
}

// Like `assign`, but the file at `bbl` is named after the main file, and the others make way for
// both. If no command `tries_bbl` as an extension, main can be beside main.bbl.
pub fn assign_with_bbl(files: [Text], bbl: Size, reserved: [Text], tries_bbl: Bool) -> List<Text> {
  require 0 < bbl < files.size
  claim result.size == files.size and paths.is_bbl_of(result[bbl].bytes, result[0].bytes)
  claim are_distinct(result)
  claim are_unmistakable(result, reserved, tries_bbl)
  claim if files[bbl] == paths.with_bbl_extension(files[0]) {
    spares_job_files(files[0], files, result)
  }

  (main, bbl_name) = pair_of_names(files, reserved, tries_bbl)
  job = job_keys(main)
  others = files.filter(path => path != files[0] and path != files[bbl])
  var namer = Namer(others, [main, bbl_name] + reserved), names: List<Text> = [copy main]
  for at in 1..files.size {
    invariant names.size == at and names[0] == main and (at <= bbl or names[bbl] == bbl_name)
    invariant namer.taken.has(bbl_name) and every other in reserved { namer.taken.has(other) }
    invariant every other in names { namer.taken.has(other) }
    invariant if at <= bbl {
      every i in 1..at {
        are_distinct([names[i], bbl_name]) and are_apart(names[i].bytes, bbl_name.bytes)
      }
    }

    invariant if files[bbl] == paths.with_bbl_extension(files[0]) {
      spares_job_files(files[0], files[..at], names)
    }

    path = files[at]
    name = if at == bbl { copy bbl_name } else { namer.name(path, barred_to(path, files[0], job)) }
    names.push(name)
  }

  names
}

// The names of the main file and its .bbl, which are numbered together if either is `reserved`.
fn pair_of_names(files: [Text], reserved: [Text], tries_bbl: Bool) -> (Text, Text) {
  require files.size > 0
  claim paths.is_bbl_of(result.1.bytes, result.0.bytes)
  claim are_distinct([result.0, result.1])
  claim are_unmistakable([result.0, result.1], reserved, tries_bbl)

  (taken, own_names) = (Taken.of(reserved), name_keys(files))
  own = paths.name_of(files[0])
  var main = copy own, number = 1
  loop {
    if is_like_its_bbl(main, tries_bbl) { main = "{paths.split_extension(main).0}.tex" }
    bbl = paths.with_bbl_extension(main)
    is_free = not taken.clashes_with(main)
      and not taken.clashes_with(bbl)
      and (main == own or not own_names.has(unicode.name_key(main)))
    if is_free and not is_like_its_bbl(main, tries_bbl) { return (main, bbl) }
    number += 1
    main = numbered(own, number)
  }
}

fn is_like_its_bbl(main: Str, tries_bbl: Bool) -> Bool {
  claim result
    or are_apart(main.bytes, paths.with_bbl_extension(main).bytes)
    or (not tries_bbl and paths.with_bbl_extension(main).bytes == main.bytes + ".bbl".bytes)

  bbl = paths.with_bbl_extension(main)
  unicode.name_key(main) == unicode.name_key(bbl) or (tries_bbl and bbl == "{main}.bbl")
}

// The keys of the names that TeX uses when it's run on the file called `main`.
fn job_keys(main: Str) -> List<Text> {
  claim every name: Text {
    gather_spec.is_job_file(name, main) == result.has(unicode.name_key(name))
  }

  job_extensions.map(extension => unicode.name_key(paths.with_extension(main, extension)))
}

// Returns the keys that are barred to the file at `path`. Those are the journal's `job`, unless
// the author's TeX used that file too, when it was run on the one at `main`.
fn barred_to(path: Str, main: Str, job: [Text]) -> [Text] {
  claim result == job or gather_spec.was_job_file(path, main)

  was_used = paths.folder_of(path) == paths.folder_of(main)
    and job_keys(paths.name_of(main)).has(unicode.name_key(paths.name_of(path)))
  if was_used { [] } else { job }
}

// Hands out names, one file at a time.
type Namer {
  taken: Taken,
  own_names: Set<Text>,  // Those of the files that it's to name.
  last_numbers: Map<Text, Int> = Map(),
}

fn Namer.new(files: [Text], reserved: [Text]) -> Namer {
  claim every name in reserved { result.taken.has(name) }

  Namer { taken: Taken.of(reserved), own_names: name_keys(files) }
}

// Gives the file its own name, or else the next numbered one that's free. Its key isn't `barred`.
fn Namer.name(edit self, path: Str, barred: [Text]) -> Text {
  claim not barred.has(unicode.name_key(result))
  claim @taken.has(result) and not (old @taken).names.has(unicode.name_key(result))
  claim every other: Text {
    if (old @taken).has(other) { are_apart(result.bytes, other.bytes) }
  }

  claim every key in (old @taken).names { @taken.names.has(key) }
  claim every key in (old @taken).stems { @taken.stems.has(key) }

  own = paths.name_of(path)
  var name = copy own, key = unicode.name_key(own)
  if @taken.clashes_with(name) or barred.has(key) {
    edit number = @last_numbers.get_or_insert(key, 1)
    while @taken.clashes_with(name) or barred.has(key) or @own_names.has(key) {
      number += 1
      name = numbered(own, number)
      key = unicode.name_key(name)
    }
  }

  @taken.add(name)
  name
}

fn name_keys(files: [Text]) -> Set<Text> {
  Set.of(files.map(path => unicode.name_key(paths.name_of(path))))
}

pub spec fn are_distinct(names: [Text]) -> Bool {
  every i in 0..names.size {
    every j in 0..i { unicode.name_key(names[j]) != unicode.name_key(names[i]) }
  }
}

// No name is another one or a reserved one, even with an extension added to either. But one may be
// an earlier one plus .bbl, unless a command `tries_bbl`.
pub spec fn are_unmistakable(names: [Text], reserved: [Text], tries_bbl: Bool) -> Bool {
  every i in 0..names.size {
    (every j in 0..i {
      are_apart(names[i].bytes, names[j].bytes)
        or (not tries_bbl and names[i].bytes == names[j].bytes + ".bbl".bytes)
    }) and every other in reserved { are_apart(names[i].bytes, other.bytes) }
  }
}

pub spec fn are_apart(a: [u8], b: [u8]) -> Bool {
  a != b and not paths.is_extended(a, b) and not paths.is_extended(b, a)
}

// Shortens the parts of a long name, so that it's still a usable one with its number.
fn numbered(name: Str, number: Int) -> Text {
  (stem, extension) = paths.split_extension(name)
  "{stem.first_bytes(160)}-{number}{extension.first_bytes(20).trim()}"
}

// Returns whether this looks like a name that was given a number.
pub fn is_numbered(name: Str) -> Bool {
  paths.split_extension(name).0.cut_last('-').1?.to_u64() is not none
}

// Names are compared without case, since many file systems can't keep Knot.pdf beside knot.pdf.
type Taken { names: Set<Text> = Set(), stems: Set<Text> = Set() }

fn stem_key(name: Str) -> Text { unicode.name_key(paths.split_extension(name).0) }

spec fn Taken.has(self, name: Str) -> Bool {
  @names.has(unicode.name_key(name)) and @stems.has(stem_key(name))
}

fn Taken.of(names: [Text]) -> Taken {
  claim every name in names { result.has(name) }

  var taken = Taken {}
  for name in names { taken.add(name) }

  taken
}

fn Taken.add(edit self, name: Str) {
  claim @has(name)
  claim every key in old @names { @names.has(key) }
  claim every key in old @stems { @stems.has(key) }

  @stems.add(stem_key(name))
  @names.add(unicode.name_key(name))
}

// "macros" also clashes with "macros.tex", because \input{macros} would find the second.
fn Taken.clashes_with(self, name: Str) -> Bool {
  claim result or not @names.has(unicode.name_key(name))
  claim result or every other: Text {
    if @has(other) { are_apart(name.bytes, other.bytes) }
  }

  key = unicode.name_key(name)
  @names.has(key) or @stems.has(key) or @names.has(stem_key(name))
}
