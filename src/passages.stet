// Finds the private passages in TeX source, and cuts them out. That comes before comments are
// stripped, since text that looks verbatim inside a passage isn't.
import json { Json }
import ./paper_settings { Settings }
import ./tex { Span }

pub type Kind = skipped
pub Kind is Json

// `span` is the text that goes. An unclear passage blocks the paper, and is cut only so that
// nothing in it is followed.
pub data Passage {
  kind: Kind,
  span: Span,
  is_unclear: Bool = false,
  line: Size = 0,
  last_line: Size = 0,
}

const spaces = ascii_set(" \t")

// Returns the passages of the TeX file at `path`, in the order of its text.
pub fn find(settings: Settings, path: Str, text: [u8]) -> List<Passage> {
  if is_package(path) { return [] }
  var scanner = tex.Scanner(text, settings.verbatim), found = List<Passage>()
  var depth = 0, named: Size? = none
  while scanner.seek() is some(at) {
    if text[at] != '\\' {
      depth = if text[at] == '{' { depth + 1 } else { max(depth - 1, 0) }
      scanner.skip_to(at + 1)
      continue
    }

    name = name_at(text, at)
    if named != at and opened_by(settings, text, name, depth > 0) is some(passage) {
      found.push(passage)
      scanner.skip_to(passage.span.end)
      continue
    }

    // No text is read ahead twice.
    if named is none or named is some(last) and last < at { named = named_by(text, name) }
    _ = scanner.next()
  }

  number_lines(text, edit found)
  found
}

fn is_package(path: Str) -> Bool {
  [".sty", ".cls"].any(extension => path.lower_ascii().ends_with(extension))
}

fn name_at(text: [u8], backslash: Size) -> Span {
  Span { start: backslash + 1, end: tex.name_end(text, backslash + 1) }
}

fn number_lines(text: [u8], edit passages: List<Passage>) {
  var line = 1, counted = 0
  for edit passage in passages {
    passage.line = line + tex.count_line_ends(text[counted..passage.span.start])
    line = passage.line + tex.count_line_ends(text[passage.span.start..passage.span.end])
    passage.last_line = line
    counted = passage.span.end
  }
}

// Where the command is that the one called `name` assigns, if it does. The scanner passes over such
// a command only in the simplest cases.
fn named_by(text: [u8], name: Span) -> Size? {
  match text[name.start..name.end] {
    "let" => after_optional(text, after_name(text, after_space(text, name.end)), '=')
    else => none
  }
}

// Passes over what a \let defines: a command, a \csname, a macro's parameter or one character.
fn after_name(text: [u8], at: Size) -> Size {
  if text.get(at) != '\\' { return min(text.skip(at, "#") + 1, text.size) }
  if text[at..].starts_with(`\csname`) {
    return text.size - (text[at..].cut_bytes(`\endcsname`).1?.size else 0)
  }

  max(text.skip(at + 1, tex.name_bytes), name_at(text, at).end)
}

// Passes over `byte` if it comes next, and the space around it.
fn after_optional(text: [u8], from: Size, byte: u8) -> Size {
  at = after_space(text, from)
  if text.get(at) == byte { after_space(text, at + 1) } else { at }
}

// Passes over blanks, comments and line ends, but not an empty line, which TeX takes for \par.
fn after_space(text: [u8], from: Size) -> Size {
  var at = text.skip(from, spaces)
  while text.get(at) is some('%' | '\r' | '\n') {
    next = text.skip(tex.next_line(text, at), spaces)
    if text.get(next) is some('\r' | '\n') { break }
    at = next
  }

  at
}

// The passage that the command called `name` opens, if it opens one.
fn opened_by(settings: Settings, text: [u8], name: Span, is_in_braces: Bool) -> Passage? {
  if not settings.cut_unprinted or text[name.start..name.end] != "iffalse" { return none }
  var reader = Reader { text, at: name.end }
  end = reader.find_branch_end()
  Passage {
    kind: :skipped,
    span: Span { start: name.end, end: end else text.size },
    is_unclear: end is none or (is_in_braces and not reader.has_paired_braces()),
  }
}

// Reads the inside of a passage, where a percent sign hides the rest of its line and nothing is
// verbatim.
type Reader { text: [u8], at: Size, depth: Int = 0, has_stray_brace: Bool = false }

fn Reader.has_paired_braces(self) -> Bool { @depth == 0 and not @has_stray_brace }

// Returns the next command's name.
fn Reader.next(edit self) -> Span? {
  loop {
    mark = @at + try @text[@at..].find_in(tex.marks)
    @at = mark + 1
    match @text[mark] {
      '%' => @at = tex.line_end(@text, @at)
      '{' => @depth += 1
      '}' if @depth == 0 => @has_stray_brace = true
      '}' => @depth -= 1
      else => {
        name = name_at(@text, mark)
        @at = name.end
        return name
      }
    }
  }
}

// Returns where the first \else or \fi is that belongs to no conditional opened from here on.
fn Reader.find_branch_end(edit self) -> Size? {
  var open = 0
  while @next() is some(name) {
    match @text[name.start..name.end] {
      "else" | "fi" if open == 0 => return name.start - 1
      "fi" => open -= 1
      "iff" | "ifthenelse" => {}
      other => if other.starts_with("if") { open += 1 }
    }
  }

  none
}

// Removes what the passages say. Their line ends stay, each after a percent sign, so that lines
// keep their numbers and no space or paragraph is printed.
pub fn cut(text: [u8], passages: [Passage]) -> List<u8> {
  var left = List<u8>(), copied = 0
  for passage in passages {
    left.extend(text[copied..passage.span.start])
    add_line_ends(edit left, text[passage.span.start..passage.span.end])
    copied = passage.span.end
  }

  left.extend(text[copied..])
  left
}

fn add_line_ends(edit left: List<u8>, inside: [u8]) {
  for at, byte in inside {
    if not tex.line_ends.has(byte) { continue }
    if byte == '\r' or inside.get(at - 1) != '\r' { left.push('%') }
    left.push(byte)
  }
}
