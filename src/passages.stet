// Finds the private passages in TeX source, and cuts them out. That comes before comments are
// stripped, since text that looks verbatim inside a passage isn't.
import json { Json }
import ./paper_settings { Settings }
import ./tex { Span }

pub type Kind = skipped | ending
pub Kind is Json

// `span` is the text that goes. An unclear passage blocks the paper, and is cut only so that
// nothing in it is followed.
pub data Passage {
  kind: Kind,
  span: Span,
  is_unclear: Bool = false,
  line: Size = 0,
  last_line: Size = 0,
}

const spaces = ascii_set(" \t")

// Returns the passages of the TeX file at `path`, in the order of its text.
pub fn find(settings: Settings, path: Str, text: [u8]) -> List<Passage> {
  if is_package(path) { return [] }
  var scanner = tex.Scanner(text, settings.verbatim), found = List<Passage>()
  var endings = Endings { text }, depth = 0, named: Size? = none
  while scanner.seek() is some(at) and at < endings.read().size {
    if endings.leave_embedded(at) is some(outer_depth) { depth = outer_depth }
    if text[at] != '\\' {
      depth = if text[at] == '{' { depth + 1 } else { max(depth - 1, 0) }
      scanner.skip_to(at + 1)
      continue
    }

    name = name_at(text, at)
    if named != at {
      if opened_by(settings, endings.read(), name, depth > 0) is some(passage) {
        found.push(passage)
        scanner.skip_to(passage.span.end)
        continue
      }

      if settings.cut_unprinted { endings.obey(name, depth) }
    }

    // No text is read ahead twice.
    if named is none or named is some(last) and last < at { named = named_by(text, name) }
    _ = scanner.next()
  }

  if endings.passage() is some(ending) { found.push(ending) }
  number_lines(text, edit found)
  found
}

fn is_package(path: Str) -> Bool {
  [".sty", ".cls"].any(extension => path.lower_ascii().ends_with(extension))
}

fn name_at(text: [u8], backslash: Size) -> Span {
  Span { start: backslash + 1, end: tex.name_end(text, backslash + 1) }
}

fn number_lines(text: [u8], edit passages: List<Passage>) {
  var line = 1, counted = 0
  for edit passage in passages {
    passage.line = line + tex.count_line_ends(text[counted..passage.span.start])
    line = passage.line + tex.count_line_ends(text[passage.span.start..passage.span.end])

    // No line follows a file's last line end.
    is_past_last = passage.kind is :ending and text.last() is some('\r' | '\n')
    passage.last_line = if is_past_last { line - 1 } else { line }
    counted = passage.span.end
  }
}

// Where the command is that the one called `name` assigns, if it does. The scanner passes over such
// a command only in the simplest cases.
fn named_by(text: [u8], name: Span) -> Size? {
  match text[name.start..name.end] {
    "let" => after_optional(text, after_name(text, after_space(text, name.end)), '=')
    else => none
  }
}

// Passes over what a \let defines: a command, a \csname, a macro's parameter or one character.
fn after_name(text: [u8], at: Size) -> Size {
  if text.get(at) != '\\' { return min(text.skip(at, "#") + 1, text.size) }
  if text[at..].starts_with(`\csname`) {
    return text.size - (text[at..].cut_bytes(`\endcsname`).1?.size else 0)
  }

  max(text.skip(at + 1, tex.name_bytes), name_at(text, at).end)
}

// Passes over `byte` if it comes next, and the space around it.
fn after_optional(text: [u8], from: Size, byte: u8) -> Size {
  at = after_space(text, from)
  if text.get(at) == byte { after_space(text, at + 1) } else { at }
}

// Passes over blanks, comments and line ends, but not an empty line, which TeX takes for \par.
fn after_space(text: [u8], from: Size) -> Size {
  var at = text.skip(from, spaces)
  while text.get(at) is some('%' | '\r' | '\n') {
    next = text.skip(tex.next_line(text, at), spaces)
    if text.get(next) is some('\r' | '\n') { break }
    at = next
  }

  at
}

// The passage that the command called `name` opens, if it opens one.
fn opened_by(settings: Settings, text: [u8], name: Span, is_in_braces: Bool) -> Passage? {
  if not settings.cut_unprinted or text[name.start..name.end] != "iffalse" { return none }
  var reader = Reader { text, at: name.end }
  end = reader.find_branch_end()
  Passage {
    kind: :skipped,
    span: Span { start: name.end, end: end else text.size },
    is_unclear: end is none or (is_in_braces and not reader.has_paired_braces()),
  }
}

// The environment's name in the braces after a \begin or an \end that ends at `at`.
fn environment_at(text: [u8], at: Size) -> Span? {
  open = after_space(text, at)
  Span { start: open + 1, end: try tex.group_end(text, open) - 1 }
}

// A filecontents, whose text is another file's. `depth` braces were open where it began.
data Embedded { end: Size, depth: Int }

// Works out where TeX stops reading a file.
type Endings {
  text: [u8],
  stop: Size? = none,
  conditional_until: Size = 0,  // An \else or \fi is here, so no ending before it counts.
  embedded: Embedded? = none,
  embedders: List<Text> = ["filecontents", "filecontents*"],  // Those that may still have an \end.
}

// The text that TeX reads, as far as is known.
fn Endings.read(self) -> [u8] { @text[..@stop else @text.size] }

fn Endings.passage(self) -> Passage? {
  start = try @stop
  if tex.after_gap(@text, start, true) == @text.size { return none }
  Passage { kind: :ending, span: Span { start, end: @text.size } }
}

// Takes in the command called `name`, which is inside `depth` braces.
fn Endings.obey(edit self, name: Span, depth: Int) {
  if @embedded is not none { return }
  match @text[name.start..name.end] {
    "begin" => @begin(environment_at(@text, name.end) else return, depth)
    "end" if depth == 0 => {
      environment = environment_at(@read(), name.end) else return
      if @text[environment.start..environment.end] == "document" and @is_certain(name.end) {
        @stop = environment.end + 1
      }
    }
    "endinput" if depth == 0 and @stop is none => {
      if @is_certain(name.end) { @stop = tex.line_end(@text, name.end) }
    }
    else => {}
  }
}

// Returns false if the command that ends at `at` is in a branch of a conditional.
fn Endings.is_certain(edit self, at: Size) -> Bool {
  if at <= @conditional_until { return false }
  var reader = Reader { text: @text, at }
  @conditional_until = reader.find_branch_end() else return true
  false
}

fn Endings.begin(edit self, environment: Span, depth: Int) {
  name = @text[environment.start..environment.end]
  known = @embedders.find_where(embedder => embedder.bytes == name) else return
  if @text[environment.end..].find_bytes(concat([`\end{`, name, "}"])) is some(size) {
    @embedded = Embedded { end: environment.end + size, depth }
  } else {
    _ = @embedders.swap_remove(known)
  }
}

// If a filecontents has ended by `at`, returns how many braces were open outside it. Its own
// needn't pair up, as when a percent sign in an address hides one.
fn Endings.leave_embedded(edit self, at: Size) -> Int? {
  Embedded { end, depth } = try @embedded
  if at < end { return none }
  @embedded = none
  depth
}

// Reads the inside of a passage, where a percent sign hides the rest of its line and nothing is
// verbatim.
type Reader { text: [u8], at: Size, depth: Int = 0, has_stray_brace: Bool = false }

fn Reader.has_paired_braces(self) -> Bool { @depth == 0 and not @has_stray_brace }

// Returns the next command's name.
fn Reader.next(edit self) -> Span? {
  loop {
    mark = @at + try @text[@at..].find_in(tex.marks)
    @at = mark + 1
    match @text[mark] {
      '%' => @at = tex.line_end(@text, @at)
      '{' => @depth += 1
      '}' if @depth == 0 => @has_stray_brace = true
      '}' => @depth -= 1
      else => {
        name = name_at(@text, mark)
        @at = name.end
        return name
      }
    }
  }
}

// Returns where the first \else or \fi is that belongs to no conditional opened from here on.
fn Reader.find_branch_end(edit self) -> Size? {
  var open = 0
  while @next() is some(name) {
    match @text[name.start..name.end] {
      "else" | "fi" if open == 0 => return name.start - 1
      "fi" => open -= 1
      "iff" | "ifthenelse" => {}
      other => if other.starts_with("if") { open += 1 }
    }
  }

  none
}

// Removes what the passages say. An ending leaves just the end of its own line.
pub fn cut(text: [u8], passages: [Passage]) -> List<u8> {
  var left = List<u8>(), copied = 0
  for passage in passages {
    left.extend(text[copied..passage.span.start])
    inside = text[passage.span.start..passage.span.end]
    match passage.kind {
      :skipped => add_line_ends(edit left, inside)
      :ending => left.extend(inside[tex.line_end(inside, 0)..tex.next_line(inside, 0)])
    }

    copied = passage.span.end
  }

  left.extend(text[copied..])
  left
}

// Each line end stays, so that lines keep their numbers. A percent sign before it keeps it from
// printing a space or starting a paragraph.
fn add_line_ends(edit left: List<u8>, inside: [u8]) {
  for at, byte in inside {
    if not tex.line_ends.has(byte) { continue }
    if byte == '\r' or inside.get(at - 1) != '\r' { left.push('%') }
    left.push(byte)
  }
}
