// Keeps track of the command that's being defined or assigned, which opens no passage and ends no
// file. The scanner passes over such a command only in the simplest cases.
import ./lookahead { after_optional, after_space, name_at }
import ./tex { Span }

// `named` is where the command is that the last definition names.
pub type Definitions { text: [u8], named: Size? = none }

pub fn Definitions.new(text: [u8]) -> Definitions { Definitions { text } }

// Returns whether the command at `at` is only being named.
pub fn Definitions.names(self, at: Size) -> Bool { @named == at }

// Takes in the command called `name`. One that the last definition looked past starts no other, so
// no text is read over and over.
pub fn Definitions.pass_command(edit self, name: Span) {
  if @named is some(last) and name.start - 1 <= last { return }
  @named = named_by(@text, name)
}

// Where the command is that the one called `name` defines or assigns, if it does.
fn named_by(text: [u8], name: Span) -> Size? {
  command = text[name.start..name.end]
  if command == "let" {
    after_optional(text, after_name(text, after_space(text, name.end)), '=')
  } else if tex.is_definer(command) or is_extra_definer(command) {
    after_optional(text, name.end, '*')
  } else if command.ends_with("DocumentCommand") {
    after_space(text, name.end)
  } else {
    none
  }
}

// These come from xargs and etoolbox. Like \NewDocumentCommand and its kin, they count only here,
// and not where comments are stripped or references are found.
fn is_extra_definer(command: [u8]) -> Bool {
  command is "newcommandx" | "renewcommandx" | "providecommandx" | "newrobustcmd" | "renewrobustcmd"
    | "providerobustcmd"
}

// Passes over what a \let defines: a command, a \csname, a macro's parameter or one character.
fn after_name(text: [u8], at: Size) -> Size {
  if text.get(at) != '\\' { return min(text.skip(at, "#") + 1, text.size) }
  if text[at..].starts_with(`\csname`) {
    return text.size - (text[at..].cut_bytes(`\endcsname`).1?.size else 0)
  }

  max(text.skip(at + 1, tex.name_bytes), name_at(text, at).end)
}
