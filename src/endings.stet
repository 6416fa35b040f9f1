// Works out where TeX stops reading a file, from the braces and commands that it's told of in turn.
import ./insides
import ./lookahead { environment_at }
import ./passages { Passage }
import ./percent_signs { PercentSigns }
import ./tex { Span }

const whitespace = ascii_set(" \t\r\n")

// A filecontents, whose text is another file's. `depth` braces were open where it began.
data Embedded { end: Size, depth: Int }

// An \end{document} or an \endinput that's inside `depth` braces.
data Enclosed { name: Span, depth: Int }

pub type Endings {
  text: [u8],
  depth: Int = 0,  // How many braces are open.
  stop: Size? = none,
  conditional_until: Size = 0,    // An \else or \fi is here, so no ending before it counts.
  enclosed: List<Enclosed> = [],  // Those whose braces are all still open.
  embedded: Embedded? = none,
  embedders: List<Text> = ["filecontents", "filecontents*"],  // Those that may still have an \end.
}
  claim if @stop is some(stop) { stop <= @text.size }

pub fn Endings.new(text: [u8]) -> Endings { Endings { text } }

// The text that TeX reads, as far as is known.
pub fn Endings.read(self) -> [u8] { @text[..@stop else @text.size] }

pub fn Endings.is_in_braces(self) -> Bool { @depth > 0 }

// Leaves a filecontents that has ended by `at`. Its own braces needn't pair up, as when a percent
// sign in an address hides one.
pub fn Endings.move_to(edit self, at: Size) {
  Embedded { end, depth } = @embedded else return
  if at < end { return }
  @embedded = none
  @depth = depth
}

pub fn Endings.open_brace(edit self) { @depth += 1 }

// Forgets the endings that were inside this brace.
pub fn Endings.close_brace(edit self) {
  @depth = max(@depth - 1, 0)
  if @embedded is not none { return }
  while @enclosed.last() is some(ending) and ending.depth > @depth { _ = @enclosed.pop() }
}

// Takes in the command called `name`.
pub fn Endings.obey(edit self, name: Span) {
  claim @text == old @text and (@stop == old @stop or @stop is some(stop) and name.end <= stop)

  if @embedded is not none { return }
  match @text[name.start..name.end] {
    "begin" => @begin(environment_at(@text, name.end) else return)
    "end" => {
      environment = environment_at(@read(), name.end) else return
      if @text[environment.start..environment.end] == "document" and @counts(name) {
        @stop = environment.end + 1
      }
    }
    "endinput" if @stop is none => {
      if @counts(name) { @stop = tex.line_end(@text, name.end) }
    }
    else => {}
  }
}

// An ending that's in braces doesn't count yet, and is kept in case they're never closed.
fn Endings.counts(edit self, name: Span) -> Bool {
  if @depth == 0 { return @is_certain(name.end) }
  @enclosed.push(Enclosed { name, depth: @depth })
  false
}

// Returns false if the command that ends at `at` is in a branch of a conditional.
fn Endings.is_certain(edit self, at: Size) -> Bool {
  require at <= @text.size

  if at <= @conditional_until { return false }
  @conditional_until = insides.branch_end(@text, at) else return true
  false
}

fn Endings.begin(edit self, environment: Span) {
  name = @text[environment.start..environment.end]
  known = @embedders.find_where(embedder => embedder.bytes == name) else return
  if @text[environment.end..].find_bytes(concat([`\end{`, name, "}"])) is some(size) {
    @embedded = Embedded { end: environment.end + size, depth: @depth }
  } else {
    _ = @embedders.swap_remove(known)
  }
}

// Returns the ending, once the text has been read. One that's in braces which were never closed is
// unclear.
pub fn Endings.finish(edit self, is_bbl: Bool) -> Passage? {
  clear_stop = @stop
  @embedded = none
  @depth = 0
  for ending in replace(edit @enclosed, []) {
    if ending.name.end <= @read().size { @obey(ending.name) }
  }

  start = try @stop
  if has_only_comments(@text[start..], is_bbl) { return none }
  Passage { kind: :ending, span: Span { start, end: @text.size }, is_unclear: @stop != clear_stop }
}

fn has_only_comments(text: [u8], is_bbl: Bool) -> Bool {
  var percent_signs = PercentSigns(text, is_bbl), at = text.skip(0, whitespace)
  while text.get(at) == '%' { at = text.skip(percent_signs.hidden_until(at), whitespace) }
  at == text.size
}
