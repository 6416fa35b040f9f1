// Chooses each file's name in the flat folder.
import unicode
import ./paths

// Returns a name for each path. A file keeps its own unless an earlier file has taken it, or it's
// `reserved`. Then it gets a number, as in knot-2.pdf, which is no other file's own name.
pub fn assign(files: [Text], reserved: [Text]) -> List<Text> {
  claim result.size == files.size
  claim are_distinct(result)
  claim are_unmistakable(result, reserved)

  var taken = Taken {}, names = List<Text>(), last_numbers = Map<Text, Int>()
  for at, name in reserved {
    invariant every earlier in reserved[..at] { taken.has(earlier) }

    taken.add(name)
  }

  own_names = Set.of(files.map(path => unicode.name_key(paths.name_of(path))))
  for path in files {
    invariant every name in reserved { taken.has(name) }
    invariant every name in names { taken.has(name) }

    own = paths.name_of(path)
    var name = copy own
    if taken.clashes_with(name) {
      edit number = last_numbers.get_or_insert(unicode.name_key(own), 1)
      while taken.clashes_with(name) or own_names.has(unicode.name_key(name)) {
        number += 1
        name = numbered(own, number)
      }
    }

    taken.add(name)
    names.push(name)
  }

  names
}

pub spec fn are_distinct(names: [Text]) -> Bool {
  every i in 0..names.size {
    every j in 0..i { unicode.name_key(names[j]) != unicode.name_key(names[i]) }
  }
}

// No name is another one or a reserved one, even with an extension added to either.
pub spec fn are_unmistakable(names: [Text], reserved: [Text]) -> Bool {
  every i in 0..names.size {
    (every j in 0..i { are_apart(names[i].bytes, names[j].bytes) })
      and every other in reserved { are_apart(names[i].bytes, other.bytes) }
  }
}

pub spec fn are_apart(a: [u8], b: [u8]) -> Bool {
  a != b and not paths.is_extended(a, b) and not paths.is_extended(b, a)
}

// Shortens the parts of a long name, so that it's still a usable one with its number.
fn numbered(name: Str, number: Int) -> Text {
  (stem, extension) = paths.split_extension(name)
  "{stem.first_bytes(160)}-{number}{extension.first_bytes(20).trim()}"
}

// Returns whether this looks like a name that was given a number.
pub fn is_numbered(name: Str) -> Bool {
  paths.split_extension(name).0.cut_last('-').1?.to_u64() is not none
}

// Names are compared without case, since many file systems can't keep Knot.pdf beside knot.pdf.
type Taken { names: Set<Text> = Set(), stems: Set<Text> = Set() }

fn stem_key(name: Str) -> Text { unicode.name_key(paths.split_extension(name).0) }

spec fn Taken.has(self, name: Str) -> Bool {
  @names.has(unicode.name_key(name)) and @stems.has(stem_key(name))
}

fn Taken.add(edit self, name: Str) {
  claim @has(name)
  claim every key in old @names { @names.has(key) }
  claim every key in old @stems { @stems.has(key) }

  @stems.add(stem_key(name))
  @names.add(unicode.name_key(name))
}

// "macros" also clashes with "macros.tex", because \input{macros} would find the second.
fn Taken.clashes_with(self, name: Str) -> Bool {
  claim result or not @names.has(unicode.name_key(name))
  claim result or every other: Text {
    if @has(other) { are_apart(name.bytes, other.bytes) }
  }

  key = unicode.name_key(name)
  @names.has(key) or @stems.has(key) or @names.has(stem_key(name))
}
