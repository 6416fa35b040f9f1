// Reports the places where it isn't clear what's private.
import ./arguments
import ./paper_settings { Settings }
import ./problems { max_reported, Problem }
import ./reading { Reached }
import ./references

// No passage is unclear, and no file is found to define a comment environment that's private.
pub spec fn is_all_clear(settings: Settings, files: [Reached]) -> Bool {
  every file in files {
    (every passage in file.passages { not passage.is_unclear })
      and printed_comments(settings, file).is_empty()
  }
}

pub fn in_files(settings: Settings, files: [Reached]) -> List<Problem> {
  claim result.is_empty() == is_all_clear(settings, files)

  var found = List<Problem>()
  for file in files {
    passage_lines = file.passages.filter_map(it => if it.is_unclear { it.line } else { none })
    for line in passage_lines + printed_comments(settings, file) {
      if found.size == max_reported { return found }
      found.push(Problem { kind: :unclear, file: file.path, line })
    }
  }

  found
}

// The lines on which a file defines an environment called comment, while that's private. It's
// private unless the authors say otherwise, so they may not know that their own would be cut.
fn printed_comments(settings: Settings, file: Reached) -> List<Size> {
  if not settings.private_environments.has("comment") { return [] }
  text = file.tex_text() else return []
  references.uses_of(text, settings, ["newtheorem", "newenvironment"]).filter_map(use => {
    defined = arguments.path_at(text, try arguments.first_braces(text, use.name))
    if defined == "comment" { use.line } else { none }
  })
}
