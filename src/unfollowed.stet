// Finds the commands that name a file in a way that isn't followed, so that it isn't left out.
import ./arguments
import ./lookup { Listing }
import ./naming
import ./paper_settings { Command, Settings }
import ./paths
import ./problems { max_reported, Problem }
import ./reading { Reached }
import ./references { Use }
import ./source_files { Sources }

const importers: List<Text> = [
  "import", "subimport", "inputfrom", "subinputfrom", "includefrom", "subincludefrom", "subfile",
]

const testers: List<Text> = ["IfFileExists", "InputIfFileExists"]

// A package or a class loses its folder where it's loaded, so it wouldn't get these options.
const passers: List<Text> = ["PassOptionsToPackage", "PassOptionsToClass"]

// No flat file may have one of `absent_names`, or a test that found no file would find that one.
pub data Found { unreadable: List<Problem>, absent_names: List<Text> }

pub fn in_files(settings: Settings, sources: Sources, files: [Reached]) -> Found {
  (listing, input) = (Listing(sources.keys()), settings.input_command())
  watched = (importers + testers).filter(name => settings.find_command(name) is none) + passers
  var unreadable = List<Problem>(), absent_names = Set<Text>()
  for file in files {
    text = file.tex_text() else continue
    var listed_until = 0
    for use in references.uses_of(text, settings, watched) {
      command = text[use.name.start..use.name.end]
      if passers.any(passer => passer.bytes == command) {
        if use.name.start < listed_until { continue }  // No name is read for two lists.
        list = arguments.second_braces(text, use.name) else continue
        listed_until = list.end
        for part in text[list.start..list.end].split(',') {
          if not part.has('/') { continue }
          name = part.trim_chars(arguments.blanks).utf8_lossy()
          report(edit unreadable, settings, file.path, use, name)
        }

        continue
      }

      written = arguments.path_at(text, arguments.first_braces(text, use.name) else continue)
      is_test = testers.any(name => name.bytes == command)
      if is_test and listing.look_up(settings, input, file.path, written) is not :file(_) {
        absent_names.extend(names_at_risk(listing, input, written))
      } else {
        report(edit unreadable, settings, file.path, use, written)
      }
    }
  }

  Found { unreadable, absent_names: absent_names.keys() }
}

fn report(edit unreadable: List<Problem>, settings: Settings, file: Str, use: Use, written: Str) {
  if unreadable.size < max_reported and not settings.is_external(written) {
    unreadable.push(Problem.of_path(:unreadable, file, use.line, written))
  }
}

// The names that a test would find in the flat folder, and that a gathered file might be given.
fn names_at_risk(listing: Listing, input: Command, written: Str) -> List<Text> {
  name = paths.resolve("", written) else return []
  if not paths.is_name(name) { return [] }
  lookup.file_names(input, name).filter(it => listing.has_name(it) or naming.is_numbered(it))
}
