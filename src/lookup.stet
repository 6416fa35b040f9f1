// Works out which file a written path means.
import unicode
import ./naming
import ./paper_settings { Command, Extension, Settings }
import ./paths { path_in }

pub type Outcome =
  | file(Text)
  | left_alone  // It isn't part of the paper, and needn't be.
  | missing
  | unreadable  // It's made by a macro, or its braces or brackets can't be followed.
  | ambiguous   // It's a figure, and two lists of folders lead to different files.

// The files that a paper has, and the folders that each of its \graphicspath commands lists.
pub type Listing {
  paths: Set<Text>,
  by_name: Map<Text, List<Text>>,  // The paths that have each name, ignoring case.
  figure_lists: List<List<Text>>,
}

pub fn Listing.new(all: [Text], figure_lists: [List<Text>] = []) -> Listing {
  by_name = all.group_by(path => unicode.name_key(paths.name_of(path)))
  Listing { paths: Set.of(all), by_name, figure_lists }
}

// Returns whether a file in any folder has this name, in any capitals.
pub fn Listing.has_name(self, name: Str) -> Bool { @by_name.has(unicode.name_key(name)) }

// Looks up what `command` names in the file at `from`.
pub fn Listing.look_up(
  self,
  settings: Settings,
  command: Command,
  from: Str,
  written: Str,
) -> Outcome {
  claim if result is :file(path) { @paths.has(path) }

  figures = if command.is_graphics() { @figures(settings, command, written) } else { [] }
  if figures.size > 1 { return :ambiguous }
  tried = if figures.is_empty() { candidates(settings, command, from, written) } else { figures }
  if tried.first_where(path => @paths.has(path)) is some(path) { return :file(path) }

  if settings.is_external(written) { return :left_alone }
  if not paths.is_literal(written) { return :unreadable }

  // If the paper has a file of that name somewhere else, that's probably the one that was meant.
  is_installed = command.may_be_installed
    and paths.is_name(written)
    and not file_names(command, written).any(name => @has_name(name))
  if is_installed { :left_alone } else { :missing }
}

// The different files that a figure's path leads to under each \graphicspath, or the first two.
fn Listing.figures(self, settings: Settings, command: Command, written: Str) -> List<Text> {
  if @figure_lists.is_empty() { return [] }
  (relative, name) = split(written) else return []
  route = paths.route_of(relative) else return []

  // There may be thousands of folders, so this works back from the files that have the right name.
  // Each is kept under the folder that the route goes down from, with the rank of its extension.
  var fits = Map<Str, Fit>()
  for rank, each_name in reverse file_names(command, name) {
    rest = path_in(route.down, each_name)
    for path in @by_name.get(unicode.name_key(each_name)) else continue {
      base = if path == rest { "" } else { path.strip_suffix("/{rest}") else continue }
      fits[base] = Fit { rank, path }
    }
  }

  first = best_fit(fits, route, [paths.folder_of(settings.main)], none)
  last = best_fit(fits, route, command.folders, none)
  var found = List<Text>()
  for list in @figure_lists {
    if found.size == min(fits.size, 2) { break }
    if better(best_fit(fits, route, list, first), last) is some(best) {
      found.push_unique(best.path)
    }
  }

  found
}

data Fit { rank: Int, path: Str }

// Tries each folder of `starts`, after those that gave `so_far`.
fn best_fit(fits: Map<Str, Fit>, route: paths.Route, starts: [Text], so_far: Fit?) -> Fit? {
  var best = so_far
  for start in starts {
    best = better(best, fits.get(paths.above(start, route.ups) else continue))
  }

  best
}

// A later folder wins only if it has an earlier extension.
fn better(earlier: Fit?, later: Fit?) -> Fit? {
  if earlier is some(a) and later is some(b) and b.rank < a.rank {
    later
  } else {
    earlier else later
  }
}

// Splits a path into its folders and its last name. Returns none if no file could have it.
fn split(written: Str) -> (Str, Str)? {
  if written.size > paths.max_path_bytes or not paths.is_literal(written) { return none }
  name = paths.name_of(written)
  if paths.is_name(name) { (written[..written.size - name.size], name) } else { none }
}

// The paths to try, in order. TeX runs in the main file's folder, so that's the first place to
// look. It doesn't look in the folder of `from`, so that's the last.
fn candidates(settings: Settings, command: Command, from: Str, written: Str) -> List<Text> {
  (route, name) = split(written) else return []
  names = file_names(command, name)
  var starts: List<Text> = [paths.folder_of(settings.main)]
  for start in command.folders { starts.push_unique(start) }
  folders = starts.filter_map(start => paths.resolve(start, route))

  // Given a choice of extensions, graphicx tries each in every folder before the next.
  var found = if command.extensions.size > 1 {
    names.flat_map(each_name => folders.map(folder => path_in(folder, each_name)))
  } else {
    folders.flat_map(folder => names.map(each_name => path_in(folder, each_name)))
  }

  if paths.resolve(paths.folder_of(from), route) is some(own) and not folders.has(own) {
    for each_name in names { found.push(path_in(own, each_name)) }
  }

  found
}

// The names that a file may have, in the order that they're tried, when `command` is given `name`.
pub fn file_names(command: Command, name: Str) -> List<Text> {
  claim stands_for(command, name.bytes, result)

  if command.extensions.any(extension => name.ends_with(extension)) { return [name] }
  var names = command.extensions.map(extension => "{name}{extension}")
  if not command.adds_extension { names.push(name) }
  names
}

// In whatever order TeX tries the extensions, a bare name opens no file but one of these.
pub spec fn could_mean(command: Command, written: [u8], name: [u8]) -> Bool {
  name == written or any extension in command.extensions { name == written + extension.bytes }
}

// What to write in `command`'s braces for a file in the flat folder. The extension is written out
// wherever TeX allows it, so that knot.png can't be taken for a knot.pdf from another folder.
pub fn spelling(command: Command, name: Str) -> Text {
  claim could_mean(command, result.bytes, name.bytes)
  claim result == name or command.extensions.size == 1

  stem = paths.split_extension(name).0
  is_enough = command.adds_extension and paths.is_name(stem) and file_names(command, stem) == [name]
  if is_enough { stem } else { name }
}

// `tried` has the name as it's written, or else has it with each of the command's extensions.
pub spec fn stands_for(command: Command, written: [u8], tried: [Text]) -> Bool {
  (any name in tried { name.bytes == written })
    or (command.extensions.size > 0 and every extension in command.extensions {
      any name in tried { name.bytes == written + extension.bytes }
    })
}

pub proof fn opens_no_other(
  command: Command,
  written: [u8],
  names: [Text],
  target: Int,
  tries_bbl: Bool,
) {
  require naming.are_unmistakable(names, [], tries_bbl), 0 <= target < names.size
  require tries_bbl or not command.extensions.has(".bbl")
  require could_mean(command, written, names[target].bytes)
  require written == names[target].bytes or command.extensions.size == 1
  claim every at, name in names { could_mean(command, written, name.bytes) == (at == target) }
}

pub proof fn opens_none(command: Command, written: [u8], tried: [Text], names: [Text]) {
  require stands_for(command, written, tried)
  require every name in names {
    every other in tried { naming.are_apart(name.bytes, other.bytes) }
  }

  claim every name in names { not could_mean(command, written, name.bytes) }
}
