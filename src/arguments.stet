// Reads what follows a command, in a text whose comments have been stripped. There are three ways
// to, and each passes over blanks and any \expandafter.
//
// `of_reference` is for a configured command, whose path is rewritten. It passes a star and any
// number of options, over any number of lines, and is the only one that passes an overlay. It stops
// at an inner brace, which no path can have, and sometimes takes a path that has no braces.
//
// `first_braces` is for a command that's only looked at, such as \import or \newtheorem. It passes
// a star and one set of options on one line, and takes in any inner braces.
//
// `second_braces` is for \PassOptionsToPackage and \PassOptionsToClass. It passes a first argument,
// but no star or options. It takes in inner braces too, but finds nothing if they're never closed.
import ./paper_settings { Settings }
import ./tex { Span }

// A percent sign is all that's left of a comment.
pub const blanks_and_percents = ascii_set(" \t\r\n%")

const braces = ascii_set(`{}`)
const overlay_marks = ascii_set("<>\r\n")
const bare_word_ends = ascii_set(" \t\r\n%\\\{}~")

// Returns what's inside the braces of a command such as \name*<overlay>[options]{…}. A command with
// no braces after it is only being mentioned, except for plain TeX's \input name, and one whose
// options or overlay are followed by a macro.
pub fn of_reference(text: [u8], name: Span, settings: Settings) -> Span? {
  proved require 0 < name.start and name.end <= text.size
  claim if result is some(span) {
    name.start - 1 <= span.start and name.start <= span.end <= text.size
  }

  var at = text.skip(name.end, blanks_and_percents), may_have_star = true, has_options = false
  is_being_defined = is_defined(text, name)
  loop {
    open = if is_being_defined { at } else { after_expandafters(text, at) }
    end = match text.get(open) {
      some('*') if may_have_star => open + 1
      some('[') => options_end(text, open, ']', settings)
      some('<') => options_end(text[..overlay_end(text, open) else break], open, '>', settings)
      some('{') => {
        at = open
        break
      }
      else => break
    }

    if text[open] != '<' { may_have_star = false }
    if text[open] != '*' { has_options = true }
    at = text.skip(
      end else return Span { start: name.start - 1, end: open + 1 },
      blanks_and_percents,
    )
  }

  if text.get(at) != '{' {
    is_made_by_macro = has_options and text.get(at) is some('\\' | '#')
    is_used = is_made_by_macro or text[name.start..name.end] == "input"
    return if is_used { word_at(text, at) } else { none }
  }

  stop = at + 1 + text[at + 1..].find_in_or_end(braces)
  match text.get(stop) {
    some('}') => Span { start: at + 1, end: stop }
    some(_) => Span { start: at + 1, end: stop + 1 }
    none => Span { start: at, end: at + 1 }
  }
}

// What's in the first braces after a command's name, star and options, and any \expandafter. If
// they're never closed, that's just the opening brace.
pub fn first_braces(text: [u8], name: Span) -> Span? {
  var at = text.skip(name.end, blanks_and_percents)
  if text.get(at) == '*' { at = text.skip(at + 1, blanks_and_percents) }
  at = text.skip(tex.after_options(text, after_expandafters(text, at)), blanks_and_percents)
  at = after_expandafters(text, at)
  if text.get(at) != '{' { return none }
  group_at(text, at) else Span { start: at, end: at + 1 }
}

// What's in the braces of a command's second argument. Its first is in braces, or is a macro.
pub fn second_braces(text: [u8], name: Span) -> Span? {
  first = after_expandafters(text, text.skip(name.end, blanks_and_percents))
  first_end = match try text.get(first) {
    '{' => (try group_at(text, first)).end + 1
    '\\' | '#' => (try word_at(text, first)).end
    else => return none
  }

  open = after_expandafters(text, text.skip(first_end, blanks_and_percents))
  if text.get(open) == '{' { group_at(text, open) } else { none }
}

// What's inside the braces that open at `open`. Returns none if they're never closed.
pub fn group_at(text: [u8], open: Size) -> Span? {
  var at = open + 1, depth = 0
  loop {
    match try text.get(at) {
      '}' if depth == 0 => return Span { start: open + 1, end: at }
      '{' if depth == tex.max_depth => return none
      '{' => depth += 1
      '}' => depth -= 1
      '\\' => at += 1
      else => {}
    }

    at += 1
  }
}

pub fn word_at(text: [u8], start: Size) -> Span? {
  if try text.get(start) is '}' | '@' { return none }  // \input@path is another command.
  Span { start, end: start + 1 + text[start + 1..].find_in_or_end(bare_word_ends) }
}

// The path that's in `span`, without the blanks around it.
pub fn path_at(text: [u8], span: Span) -> Text {
  text[span.start..span.end].trim_chars(blanks_and_percents).utf8_lossy()
}

// Passes over each \expandafter, and the blanks after it.
fn after_expandafters(text: [u8], from: Size) -> Size {
  require from <= text.size
  claim from <= result <= text.size

  var at = from
  while text.get(at) == '\\' and text[at + 1..tex.name_end(text, at + 1)] == "expandafter" {
    at = text.skip(tex.name_end(text, at + 1), blanks_and_percents)
  }

  at
}

// Returns whether the command is being defined, as in \expandafter\def\expandafter\name.
fn is_defined(text: [u8], name: Span) -> Bool {
  var before = text[..name.start - 1]
  while before.cut_last('\\') is (earlier, some(rest)) {
    command = rest.trim_chars(blanks_and_percents).trim_chars("*")
    if command != "expandafter" { return tex.is_definer(command) }
    before = earlier
  }

  false
}

// The end of <…> on one line.
fn overlay_end(text: [u8], open: Size) -> Size? {
  stop = open + 1 + try text[open + 1..].find_in(overlay_marks)
  if text[stop] == '>' { stop + 1 } else { none }
}

// Returns none if the options never end, or if they hold a reference of their own.
fn options_end(text: [u8], open: Size, closer: u8, settings: Settings) -> Size? {
  claim if result is some(end) { open < end <= text.size }

  var at = open + 1, depth = 0
  loop {
    byte = try text.get(at)
    at += 1
    match byte {
      _ if byte == closer and depth == 0 => return at
      '{' => depth += 1
      '}' => depth -= 1
      '\\' => {
        end = text.skip(at, tex.letters)
        if settings.find_command(text[at..end]) is not none { return none }
        at = max(end, at + 1)
      }
      else => {}
    }
  }
}
