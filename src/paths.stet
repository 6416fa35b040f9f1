// The paths of a paper's files, such as "figures/knot.pdf". They are keys in a table, and never
// name anything on the server's disk.

pub const max_path_bytes = 1_000
const max_name_bytes = 200

// Each file has exactly one such path, since it can't contain ".", ".." or an empty name.
pub type FilePath = Text where is_path(it), "isn't a usable path"

// These mean something to TeX, or can't be in a file's name on the editor's computer.
const unusable = ascii_set(`\{}%#~$^"*?:<>|`)

// Returns whether the text has only characters that a path may have.
pub fn is_literal(text: Str) -> Bool {
  text.find_in(unusable) is none
    and not text.char_list().any(c => c.is_unsafe_to_print())
    and not text.bytes.any(byte => byte < ' ')
}

// Returns whether a file or a folder can have this name.
pub fn is_name(name: Str) -> Bool {
  1 <= name.size <= max_name_bytes
    and name != "."
    and name != ".."
    and not name.has('/')
    and name == name.trim()
    and is_literal(name)
}

pub fn is_path(path: Str) -> Bool {
  path.size <= max_path_bytes and path.split('/').all(name => is_name(name))
}

// The path's last name.
pub fn name_of(path: Str) -> Str {
  claim not result.has('/') and path.ends_with(result)
  claim result == path or path[path.size - result.size - 1] == '/'

  path.cut_last('/').1 else path
}

// The folder that the path is in, which is "" at the top.
pub fn folder_of(path: Str) -> Str {
  (folder, name) = path.cut_last('/')
  if name is none { "" } else { folder }
}

// Splits "knot.v2.pdf" into "knot.v2" and ".pdf". A name without a dot has the extension "".
pub fn split_extension(name: Str) -> (Str, Str) {
  claim result.0.bytes + result.1.bytes == name.bytes
  claim result.1 == "" or is_extended(name.bytes, result.0.bytes)
  claim every stem: List<u8> {
    if is_extended(name.bytes, stem) { result.0.bytes == stem }
  }

  stem = if name.has('.') { name.cut_last('.').0 } else { name }
  (stem, name[stem.size..])
}

// `name` is `stem` plus one extension.
pub spec fn is_extended(name: [u8], stem: [u8]) -> Bool {
  name.get(stem.size) == '.'
    and name[..stem.size] == stem
    and every i in stem.size + 1..name.size { name[i] != '.' }
}

// Replaces the last extension of the path's name, or adds one if it has none.
pub fn with_extension(path: Str, extension: Str) -> Text {
  claim if not path.has('/') {
    result.bytes == split_extension(path).0.bytes + extension.bytes
  }

  replaced = split_extension(name_of(path)).1
  "{path[..path.size - replaced.size]}{extension}"
}

// The compiled reference list that TeX reads when it's run on the file at `main`.
pub fn with_bbl_extension(main: Str) -> Text {
  claim is_bbl_of(result.bytes, main.bytes)

  with_extension(main, ".bbl")
}

pub fn has_bbl_extension(path: Str) -> Bool { path.ends_with(".bbl") }

// `bbl` is `main` with .bbl in place of its name's last extension, or after a name that has none.
pub spec fn is_bbl_of(bbl: [u8], main: [u8]) -> Bool {
  stem = bbl.size - 4
  0 <= stem <= main.size
    and bbl == main[..stem] + ".bbl".bytes
    and if stem < main.size {
      is_extended(main, main[..stem]) and every i in stem..main.size { main[i] != '/' }
    } else {
      every dot in 0..main.size {
        main[dot] != '.' or any slash in dot..main.size { main[slash] == '/' }
      }
    }
}

pub fn path_in(folder: Str, rest: Str) -> Text {
  if folder == "" or rest == "" { folder + rest } else { "{folder}/{rest}" }
}

// A relative path goes up some folders, and then down.
pub data Route { ups: Size, down: Text }

// Returns none if the path is absolute.
pub fn route_of(relative: Str) -> Route? {
  if relative.starts_with("/") { return none }
  var ups = 0, names = List<Str>()
  for name in relative.split('/') {
    match name {
      "" | "." => {}
      ".." => if names.pop() is none { ups += 1 }
      else => names.push(name)
    }
  }

  Route { ups, down: names.join("/") }
}

// The folder that's `ups` above this one. Returns none if that leaves the paper.
pub fn above(folder: Str, ups: Size) -> Str? {
  var found = folder
  for _ in 0..ups {
    if found == "" { return none }
    found = folder_of(found)
  }

  found
}

// Follows `relative` from `folder`. Returns none if it's absolute, or leaves the paper.
pub fn resolve(folder: Str, relative: Str) -> Text? {
  route = try route_of(relative)
  path_in(try above(folder, route.ups), route.down)
}
