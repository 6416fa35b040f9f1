// What an author is told when a paper can't be frozen.
import json { Json }

// A search for problems other than references keeps just the first so many that it finds.
pub const max_reported = 20_000

pub table ProblemKind | advice: Str {
  missing             | "Upload this file, or list its path under external in the settings."
  unreadable          | "Write this path out in braces, or list it under external in the settings."
  ambiguous           | "Two lists of figure folders lead to different files. Write this figure's folder."
  circular            | "These files include one another in a circle."
  not_text            | "This has to be a text file, but it's a figure or is in UTF-16."
  used_two_ways       | "This file is named by commands of two formats, or is read both inside and outside alltt. One copy can't serve both."
  too_many_references | "A submission can have at most 20,000 references, and 100 different lists of figure folders."
  not_rewritable      | "This file would be read differently once its paths were rewritten."
  unclear             | "It isn't clear where this private passage ends, or a brace before this ending is never closed, or this defines a comment environment that's printed but is listed in private_environments."
}

// `line` and `written` are there if a reference is at fault, and just `line` if a passage is. In a
// `circle`, each file includes the next, and the last includes the first.
pub data Problem {
  kind: ProblemKind,
  file: Text,
  line: Int? = none,
  written: Text? = none,
  circle: List<Text>? = none,
}

pub Problem is Json

pub fn Problem.of_path(kind: ProblemKind, file: Str, line: Int, written: Str) -> Problem {
  Problem { kind, file, line, written: written.first_bytes(1_000) }
}
