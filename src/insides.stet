// Reads the inside of skipped text or a note, to find where it ends.
import ./lookahead { after_optional, after_space, environment_at, name_at }
import ./paper_settings { Settings, Word }
import ./passages { Passage }
import ./tex { Span }

// What opens skipped text or a note, under one paper's settings.
pub type Openers {
  does_skip: Bool,
  environments: [Word],
  arguments: Map<List<u8>, Int>,  // How many each private command takes.
}

pub fn Openers.new(settings: Settings) -> Openers {
  Openers {
    does_skip: settings.cut_unprinted,
    environments: settings.private_environments,
    arguments: Map.of(settings.private_commands, it => (copy it.name.bytes, Int(it.arguments))),
  }
}

// The skipped text or note that the command called `name` opens, if it opens one.
pub fn Openers.passage_at(self, text: [u8], name: Span, is_in_braces: Bool) -> Passage? {
  require 0 < name.start and name.end <= text.size
  claim if result is some(passage) {
    name.start - 1 <= passage.span.start and name.end <= passage.span.end <= text.size
  }

  var reader = Reader { text, at: name.end }
  word = text[name.start..name.end]
  is_skipped = word == "iffalse" and @does_skip
  is_whole = if is_skipped {
    reader.read_branch()
  } else if word == "begin" {
    environment = try environment_at(text, name.end)
    title = text[environment.start..environment.end]
    if not @environments.any(private => private.bytes == title) { return none }
    reader.read_environment(title)
  } else {
    count = try @arguments.get(word)
    first = after_optional(text, name.end, '*')
    if text.get(first) is not some('[' | '{') { return none }
    reader.at = first
    reader.read_arguments(count)
  }

  Passage {
    kind: if is_skipped { :skipped } else { :note },
    span: Span { start: if is_skipped { name.end } else { name.start - 1 }, end: reader.at },
    is_unclear: not is_whole or (is_in_braces and not reader.has_paired_braces()),
  }
}

// Where the first \else or \fi is that belongs to no conditional opened from `at` on.
pub fn branch_end(text: [u8], at: Size) -> Size? {
  require at <= text.size

  var reader = Reader { text, at }
  if reader.read_branch() { reader.at } else { none }
}

// Reads the inside of a passage, where a percent sign hides the rest of its line and nothing is
// verbatim.
type Reader { text: [u8], at: Size, depth: Int = 0, has_stray_brace: Bool = false }
  claim @at <= @text.size
  claim every method { @text == old @text and old @at <= @at }

fn Reader.has_paired_braces(self) -> Bool { @depth == 0 and not @has_stray_brace }

// Reads one character, comment or command, and returns a command's name.
fn Reader.step(edit self) -> Span? {
  mark = @at
  @at += 1
  match @text[mark] {
    '%' => @at = tex.line_end(@text, @at)
    '{' => @depth += 1
    '}' if @depth == 0 => @has_stray_brace = true
    '}' => @depth -= 1
    '\\' => {
      name = name_at(@text, mark)
      @at = name.end
      return name
    }
    else => {}
  }

  none
}

// Returns the next command's name, or else reads to the end of the text.
fn Reader.next(edit self) -> Span? {
  loop {
    @at += @text[@at..].find_in_or_end(tex.marks)
    if @at == @text.size { return none }
    if @step() is some(name) { return name }
  }
}

// Reads up to the first \else or \fi that belongs to no conditional opened from here on. Returns
// false if there isn't one.
fn Reader.read_branch(edit self) -> Bool {
  var open = 0
  while @next() is some(name) {
    match @text[name.start..name.end] {
      "else" | "fi" if open == 0 => {
        @at = name.start - 1
        return true
      }
      "fi" => open -= 1
      "iff" | "ifthenelse" => {}
      other => if other.starts_with("if") { open += 1 }
    }
  }

  false
}

// Reads past the environment's first \end. Returns false if it has none, or begins again before it.
fn Reader.read_environment(edit self, title: [u8]) -> Bool {
  var begins_again = false
  while @next() is some(name) {
    word = @text[name.start..name.end]
    if word != "begin" and word != "end" { continue }
    environment = environment_at(@text, name.end) else continue
    if @text[environment.start..environment.end] != title { continue }
    if word == "end" {
      @at = environment.end + 1
      return not begins_again
    }

    begins_again = true
  }

  false
}

// Reads past a command's options and arguments. Returns false if one is missing or never closed.
fn Reader.read_arguments(edit self, count: Int) -> Bool {
  while @read_argument('[', ']') {}
  for _ in 0..count {
    if not @read_argument('{', '}') { return false }
  }

  true
}

fn Reader.read_argument(edit self, opener: u8, closer: u8) -> Bool {
  open = after_space(@text, @at)
  if @text.get(open) != opener { return false }
  @at = open + 1
  while @text.get(@at) is some(byte) {
    if byte == closer and @depth == 0 {
      @at += 1
      return true
    }

    _ = @step()
  }

  false
}
