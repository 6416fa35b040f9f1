// Works out which file a written path means.
import ./naming
import ./paper_settings { Command, Extension, Settings }
import ./paths

pub type Outcome =
  | file(Text)
  | left_alone  // It isn't part of the paper, and needn't be.
  | missing
  | unreadable  // It's made by a macro, or its braces or brackets can't be followed.

// The files that a paper has.
pub type Listing { paths: Set<Text>, names: Set<Text> }

pub fn Listing.new(all: [Text]) -> Listing {
  Listing { paths: Set.of(all), names: Set.of(all.map(path => copy paths.name_of(path))) }
}

// Looks up what `command` names in the file at `from`.
pub fn Listing.look_up(
  self,
  settings: Settings,
  command: Command,
  from: Str,
  written: Str,
) -> Outcome {
  claim if result is :file(path) { @paths.has(path) }

  if candidates(settings, command, from, written).first_where(path => @paths.has(path))
      is some(path) {
    return :file(path)
  }

  if settings.external.any(path => path == written) { return :left_alone }
  if not paths.is_literal(written) { return :unreadable }

  // If the paper has a file of that name somewhere else, that's probably the one that was meant.
  is_installed = command.may_be_installed
    and paths.is_name(written)
    and not file_names(command, written).any(name => @names.has(name))
  if is_installed { :left_alone } else { :missing }
}

// The paths to try, in order. TeX runs in the main file's folder, so that's the first place to
// look. It doesn't look in the folder of `from`, so that's the last.
fn candidates(settings: Settings, command: Command, from: Str, written: Str) -> List<Text> {
  if written.size > paths.max_path_bytes or not paths.is_literal(written) { return [] }
  name = paths.name_of(written)
  if not paths.is_name(name) { return [] }

  (route, names) = (written[..written.size - name.size], file_names(command, name))
  var starts: List<Text> = [paths.folder_of(settings.main)]
  for start in command.folders { starts.push_unique(start) }
  folders = starts.filter_map(start => paths.resolve(start, route))

  // Given a choice of extensions, graphicx tries each in every folder before the next.
  var found = if command.extensions.size > 1 {
    names.flat_map(each_name => folders.map(folder => path_in(folder, each_name)))
  } else {
    folders.flat_map(folder => names.map(each_name => path_in(folder, each_name)))
  }

  if paths.resolve(paths.folder_of(from), route) is some(own) and not folders.has(own) {
    for each_name in names { found.push(path_in(own, each_name)) }
  }

  found
}

fn path_in(folder: Str, name: Str) -> Text {
  if folder == "" { name } else { "{folder}/{name}" }
}

// The names that a file may have, in the order that they're tried, when `command` is given `name`.
pub fn file_names(command: Command, name: Str) -> List<Text> {
  claim stands_for(command, name.bytes, result)

  if command.extensions.any(extension => name.ends_with(extension)) { return [name] }
  var names = command.extensions.map(extension => "{name}{extension}")
  if not command.adds_extension { names.push(name) }
  names
}

// In whatever order TeX tries the extensions, a bare name opens no file but one of these.
pub spec fn could_mean(command: Command, written: [u8], name: [u8]) -> Bool {
  name == written or any extension in command.extensions { name == written + extension.bytes }
}

// What to write in `command`'s braces for a file in the flat folder. The extension is written out
// wherever TeX allows it, so that knot.png can't be taken for a knot.pdf from another folder.
pub fn spelling(command: Command, name: Str) -> Text {
  claim could_mean(command, result.bytes, name.bytes)
  claim result == name or command.extensions.size == 1

  stem = paths.split_extension(name).0
  is_enough = command.adds_extension and paths.is_name(stem) and file_names(command, stem) == [name]
  if is_enough { stem } else { name }
}

// `tried` has the name as it's written, or else has it with each of the command's extensions.
pub spec fn stands_for(command: Command, written: [u8], tried: [Text]) -> Bool {
  (any name in tried { name.bytes == written })
    or (command.extensions.size > 0 and every extension in command.extensions {
      any name in tried { name.bytes == written + extension.bytes }
    })
}

pub proof fn opens_no_other(command: Command, written: [u8], names: [Text], target: Int) {
  require naming.are_unmistakable(names, []), 0 <= target < names.size
  require could_mean(command, written, names[target].bytes)
  require written == names[target].bytes or command.extensions.size == 1
  claim every at, name in names { could_mean(command, written, name.bytes) == (at == target) }
}

pub proof fn opens_none(command: Command, written: [u8], tried: [Text], names: [Text]) {
  require stands_for(command, written, tried)
  require every name in names {
    every other in tried { naming.are_apart(name.bytes, other.bytes) }
  }

  claim every name in names { not could_mean(command, written, name.bytes) }
}
