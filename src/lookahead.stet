// Looks at what follows a command in TeX that still has its comments, and obeys none of it.
import ./tex { Span }

pub const spaces = ascii_set(" \t")

pub fn name_at(text: [u8], backslash: Size) -> Span {
  Span { start: backslash + 1, end: tex.name_end(text, backslash + 1) }
}

// The environment's name in the braces after a \begin or an \end that ends at `at`.
pub fn environment_at(text: [u8], at: Size) -> Span? {
  claim if result is some(name) { at < name.start and name.end < text.size }

  open = after_space(text, at)
  Span { start: open + 1, end: try tex.group_end(text, open) - 1 }
}

// Passes over `byte` if it comes next, and the space around it.
pub fn after_optional(text: [u8], from: Size, byte: u8) -> Size {
  at = after_space(text, from)
  if text.get(at) == byte { after_space(text, at + 1) } else { at }
}

// Passes over blanks, comments and line ends, but not an empty line, which TeX takes for \par.
pub fn after_space(text: [u8], from: Size) -> Size {
  claim from <= result

  var at = text.skip(from, spaces)
  while text.get(at) is some('%' | '\r' | '\n') {
    next = text.skip(tex.next_line(text, at), spaces)
    if text.get(next) is some('\r' | '\n') { break }
    at = next
  }

  at
}
