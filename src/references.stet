// Finds where a TeX file names other files. The file's comments have to be stripped first.
import ./paper_settings { Settings }
import ./tex { Span }

// One path, as it's written. If the argument can't be read, the span has a character that no path
// may have, so the reference is reported and not silently dropped.
pub data Reference { command: Size, span: Span, line: Size }  // `command` indexes the settings'.

pub data TooMany {}

pub const blanks = ascii_set(" \t\r\n%")  // A percent sign is all that's left of a comment.
const braces = ascii_set(`{}`)
const overlay_marks = ascii_set("<>\r\n")
const word_ends = ascii_set(" \t\r\n%\\\{}~")

// The references don't overlap, and none goes past `end`.
pub spec fn are_in_order(found: [Reference], end: Int) -> Bool {
  (every reference in found { reference.span.end <= end })
    and every i in 1..found.size { found[i - 1].span.end <= found[i].span.start }
}

// Each reference takes a backslash or a comma, so a text can't have more than this.
pub spec fn most_in(text: [u8]) -> Int { text.count(byte => byte == '\\' or byte == ',') }

// Returns the references in the order of the text. Fails if there are more than `limit`.
pub fn find(text: [u8], settings: Settings, limit: Int) -> List<Reference> {
  claim if succeeds {
    are_in_order(result, text.size) and result.size <= most_in(text)
  }

  claim if succeeds {
    every reference in result { reference.command < settings.commands.size }
  }

  claim if fails { most_in(text) > limit }

  var scanner = tex.Scanner.of_stripped(text, settings.verbatim), found = List<Reference>()
  var read_until = 0, line = 1, counted = 0
  spec var done = 0
  while scanner.next() is some(token) {
    invariant scanner.text == text and 0 <= done <= read_until and done <= text.size
    invariant are_in_order(found, done) and found.size <= most_in(text[..done])

    :command(name) = token else continue
    if name.start <= read_until { continue }
    command = settings.find_command(text[name.start..name.end]) else continue
    argument = argument_of(text, name, settings) else continue
    read_until = argument.end
    line += tex.count_line_ends(text[counted..name.start])
    counted = name.start
    proof counts_argument(text, done, name.start - 1, argument.start, argument.end)
    spans = paths_in(text, argument, settings.commands[command].takes_list, limit - found.size)
    for at, span in spans {
      invariant are_in_order(found, if at == 0 { done } else { spans[at - 1].end })

      found.push(Reference { command, span, line })
    }

    spec done = argument.end
  }

  found
}

pub fn has_any(text: [u8], settings: Settings) -> Bool {
  // With a limit of 0, the search fails at the first reference, and reads no further.
  _ = find(text, settings, limit: 0) catch TooMany(_) { return true }
  false
}

// A command that's in the text, for those whose arguments aren't rewritten.
pub data Use { name: Span, line: Size }

// Returns each place where one of these commands is, in the order of the text.
pub fn uses_of(text: [u8], settings: Settings, names: [Text]) -> List<Use> {
  // Most texts needn't be scanned.
  if not names.any(name => text.contains("\\{name}")) { return [] }
  var scanner = tex.Scanner.of_stripped(text, settings.verbatim)
  var found = List<Use>()
  var line = 1
  var counted = 0
  while scanner.next() is some(token) {
    :command(name) = token else continue
    if not names.any(wanted => wanted.bytes == text[name.start..name.end]) { continue }
    line += tex.count_line_ends(text[counted..name.start])
    counted = name.start
    found.push(Use { name, line })
  }

  found
}

// What's in the first braces after a command's name, star and options, and any \expandafter. If
// they're never closed, that's just the opening brace.
pub fn first_braces(text: [u8], name: Span) -> Span? {
  var at = text.skip(name.end, blanks)
  if text.get(at) == '*' { at = text.skip(at + 1, blanks) }
  at = text.skip(tex.after_options(text, after_expandafters(text, at)), blanks)
  at = after_expandafters(text, at)
  if text.get(at) != '{' { return none }
  group_at(text, at) else Span { start: at, end: at + 1 }
}

// What's in the braces of a command's second argument. Its first is in braces, or is a macro.
pub fn second_braces(text: [u8], name: Span) -> Span? {
  first = after_expandafters(text, text.skip(name.end, blanks))
  first_end = match try text.get(first) {
    '{' => (try group_at(text, first)).end + 1
    '\\' | '#' => (try word_at(text, first)).end
    else => return none
  }

  open = after_expandafters(text, text.skip(first_end, blanks))
  if text.get(open) == '{' { group_at(text, open) } else { none }
}

// What's inside the braces that open at `open`. Returns none if they're never closed.
pub fn group_at(text: [u8], open: Size) -> Span? {
  var at = open + 1, depth = 0
  loop {
    match try text.get(at) {
      '}' if depth == 0 => return Span { start: open + 1, end: at }
      '{' if depth == tex.max_depth => return none
      '{' => depth += 1
      '}' => depth -= 1
      '\\' => at += 1
      else => {}
    }

    at += 1
  }
}

// The path that's in `span`, without the blanks around it.
pub fn path_at(text: [u8], span: Span) -> Text {
  text[span.start..span.end].trim_chars(blanks).utf8_lossy()
}

// Returns what's inside the braces of a command such as \name*<overlay>[options]{…}. A command with
// no braces after it is only being mentioned, except for plain TeX's \input name, and one whose
// options or overlay are followed by a macro.
fn argument_of(text: [u8], name: Span, settings: Settings) -> Span? {
  proved require 0 < name.start and name.end <= text.size
  claim if result is some(span) {
    name.start - 1 <= span.start and name.start <= span.end <= text.size
  }

  var at = text.skip(name.end, blanks), may_have_star = true, has_options = false
  is_being_defined = is_defined(text, name)
  loop {
    open = if is_being_defined { at } else { after_expandafters(text, at) }
    end = match text.get(open) {
      some('*') if may_have_star => open + 1
      some('[') => options_end(text, open, ']', settings)
      some('<') => options_end(text[..overlay_end(text, open) else break], open, '>', settings)
      some('{') => {
        at = open
        break
      }
      else => break
    }

    if text[open] != '<' { may_have_star = false }
    if text[open] != '*' { has_options = true }
    at = text.skip(end else return Span { start: name.start - 1, end: open + 1 }, blanks)
  }

  if text.get(at) != '{' {
    is_made_by_macro = has_options and text.get(at) is some('\\' | '#')
    is_used = is_made_by_macro or text[name.start..name.end] == "input"
    return if is_used { word_at(text, at) } else { none }
  }

  stop = at + 1 + text[at + 1..].find_in_or_end(braces)
  match text.get(stop) {
    some('}') => Span { start: at + 1, end: stop }
    some(_) => Span { start: at + 1, end: stop + 1 }
    none => Span { start: at, end: at + 1 }
  }
}

// Passes over each \expandafter, and the blanks after it.
fn after_expandafters(text: [u8], from: Size) -> Size {
  require from <= text.size
  claim from <= result <= text.size

  var at = from
  while text.get(at) == '\\' and text[at + 1..tex.name_end(text, at + 1)] == "expandafter" {
    at = text.skip(tex.name_end(text, at + 1), blanks)
  }

  at
}

// Returns whether the command is being defined, as in \expandafter\def\expandafter\name.
fn is_defined(text: [u8], name: Span) -> Bool {
  var before = text[..name.start - 1]
  while before.cut_last('\\') is (earlier, some(rest)) {
    command = rest.trim_chars(blanks).trim_chars("*")
    if command != "expandafter" { return tex.is_definer(command) }
    before = earlier
  }

  false
}

// The end of <…> on one line.
fn overlay_end(text: [u8], open: Size) -> Size? {
  stop = open + 1 + try text[open + 1..].find_in(overlay_marks)
  if text[stop] == '>' { stop + 1 } else { none }
}

// Returns none if the options never end, or if they hold a reference of their own.
fn options_end(text: [u8], open: Size, closer: u8, settings: Settings) -> Size? {
  claim if result is some(end) { open < end <= text.size }

  var at = open + 1, depth = 0
  loop {
    byte = try text.get(at)
    at += 1
    match byte {
      _ if byte == closer and depth == 0 => return at
      '{' => depth += 1
      '}' => depth -= 1
      '\\' => {
        end = text.skip(at, tex.letters)
        if settings.find_command(text[at..end]) is not none { return none }
        at = max(end, at + 1)
      }
      else => {}
    }
  }
}

pub fn word_at(text: [u8], start: Size) -> Span? {
  if try text.get(start) is '}' | '@' { return none }  // \input@path is another command.
  Span { start, end: start + 1 + text[start + 1..].find_in_or_end(word_ends) }
}

// Returns each path in an argument, without the blanks around it. A list may have empty places.
// Fails if there are more than `room`.
fn paths_in(text: [u8], argument: Span, takes_list: Bool, room: Int) -> List<Span> {
  proved require argument.end <= text.size
  claim if succeeds {
    result.size <= 1 + commas_in(text[argument.start..argument.end])
      and are_within(result, argument.start, argument.end)
  }

  claim if fails { 1 + commas_in(text[argument.start..argument.end]) > room }

  var found = List<Span>(), start = argument.start
  while start <= argument.end {
    invariant argument.start <= start
      and are_within(found, argument.start, min(start, argument.end))
    invariant if start <= argument.end {
      found.size <= commas_in(text[argument.start..start])
    } else {
      found.size <= 1 + commas_in(text[argument.start..argument.end])
    }

    rest = text[start..argument.end]
    part = if takes_list { rest.cut(',').0 } else { rest }
    path_start = start + part.skip(0, blanks)
    path = Span { start: path_start, end: path_start + part.trim_chars(blanks).size }
    if path.start < path.end or not takes_list {
      if found.size >= room { fail TooMany {} }
      found.push(path)
    }

    start += part.size + 1
  }

  found
}

spec fn commas_in(text: [u8]) -> Int { text.count(byte => byte == ',') }

spec fn are_within(spans: [Span], start: Int, end: Int) -> Bool {
  (every span in spans { start <= span.start and span.end <= end })
    and every i in 1..spans.size { spans[i - 1].end <= spans[i].start }
}

proof fn counts_argument(text: [u8], done: Int, backslash: Int, start: Int, end: Int) {
  require 0 <= done <= backslash <= start <= end <= text.size,
    backslash < end,
    text[backslash] == '\\'
  claim most_in(text[..done]) + 1 + commas_in(text[start..end]) <= most_in(text[..end])
  claim most_in(text[..end]) <= most_in(text)
}
