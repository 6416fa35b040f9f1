// Finds the commands that name a file in a way that isn't followed, so that it isn't left out.
import ./arguments
import ./lookup { Listing }
import ./naming
import ./paper_settings { Command, Settings }
import ./paths
import ./problems { max_reported, Problem }
import ./reading { Reached }
import ./references { Use }
import ./source_files { Sources }

const importers: List<Text> = [
  "import", "subimport", "inputfrom", "subinputfrom", "includefrom", "subincludefrom", "subfile",
]

const testers: List<Text> = ["IfFileExists", "InputIfFileExists"]
const passers: List<Text> = ["PassOptionsToPackage", "PassOptionsToClass"]

// No flat file may have one of `absent_names`, or a test that found no file would find that one.
pub data Found { unreadable: List<Problem>, absent_names: List<Text> }

pub fn in_files(settings: Settings, sources: Sources, files: [Reached]) -> Found {
  watched = (importers + testers).filter(name => settings.find_command(name) is none) + passers
  var search = Search {
    settings,
    listing: Listing(sources.keys()),
    input: settings.input_command(),
  }

  for reached in files {
    var file = File { path: reached.path, text: reached.tex_text() else continue }
    for use in references.uses_of(file.text, settings, watched) {
      command = file.text[use.name.start..use.name.end]
      if importers.any(name => name.bytes == command) {
        search.check_import(file, use)
      } else if testers.any(name => name.bytes == command) {
        search.check_test(file, use)
      } else {
        search.check_passed_options(edit file, use)
      }
    }
  }

  Found { unreadable: take search.unreadable, absent_names: search.absent_names.keys() }
}

type Search {
  settings: read Settings,
  listing: Listing,
  input: Command,
  unreadable: List<Problem> = [],
  absent_names: Set<Text> = Set(),
}

// The last list of packages ended at `listed_until`.
type File { path: Str, text: [u8], listed_until: Size = 0 }

fn File.first_argument(self, use: Use) -> Text? {
  arguments.path_at(@text, try arguments.first_braces(@text, use.name))
}

// What an import names is never gathered.
fn Search.check_import(edit self, file: File, use: Use) {
  @report(file, use, file.first_argument(use) else return)
}

// A test's path isn't rewritten, so it's sound only if it finds nothing, before and after.
fn Search.check_test(edit self, file: File, use: Use) {
  written = file.first_argument(use) else return
  if @listing.look_up(@settings, @input, file.path, written) is :file(_) {
    @report(file, use, written)
  } else {
    @absent_names.extend(names_at_risk(@listing, @input, written))
  }
}

// A package or a class loses its folder where it's loaded, so it wouldn't get these options.
fn Search.check_passed_options(edit self, edit file: File, use: Use) {
  if use.name.start < file.listed_until { return }  // No name is read for two lists.
  list = arguments.second_braces(file.text, use.name) else return
  file.listed_until = list.end
  for part in file.text[list.start..list.end].split(',') {
    if part.has('/') {
      @report(file, use, part.trim_chars(arguments.blanks_and_percents).utf8_lossy())
    }
  }
}

fn Search.report(edit self, file: File, use: Use, written: Str) {
  if @unreadable.size < max_reported and not @settings.is_external(written) {
    @unreadable.push(Problem.of_path(:unreadable, file.path, use.line, written))
  }
}

// The names that a test would find in the flat folder, and that a gathered file might be given.
fn names_at_risk(listing: Listing, input: Command, written: Str) -> List<Text> {
  name = paths.resolve("", written) else return []
  if not paths.is_name(name) { return [] }
  lookup.file_names(input, name).filter(it => listing.has_name(it) or naming.is_numbered(it))
}
