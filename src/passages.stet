// Finds the private passages in TeX source that still has its comments.
import json { Json }
import ./comments { Comments }
import ./insides
import ./lookahead { after_optional, after_space, environment_at, name_at, spaces }
import ./paper_settings { Settings }
import ./passages_spec { are_in_order }
import ./tex { Span }

pub type Kind = skipped | ending | note
pub Kind is Json

// An unclear passage blocks the paper, and is cut only so that nothing in it is followed.
pub data Passage {
  kind: Kind,
  span: Span,              // The text that goes.
  is_alone: Bool = false,  // It's a note that goes with its whole lines, which its span takes in.
  is_unclear: Bool = false,
  line: Size = 0,
  last_line: Size = 0,
}

const blanks = ascii_set(" \t\r\n")

// Returns the passages of the TeX file at `path`, in the order of its text.
pub fn find(settings: Settings, path: Str, text: [u8]) -> List<Passage> {
  claim are_in_order(result, text.size)

  if is_package(path) { return [] }
  arguments = insides.arguments_of(settings)
  is_bbl = comments.is_bbl(path)
  var scanner = tex.Scanner(text, settings.verbatim, is_bbl), found = List<Passage>()
  var endings = Endings { text }, depth = 0, named: Size? = none
  var joined: Size? = none  // Where a line starts that a comment joins to the last text above.
  while scanner.seek() is some(at) and at < endings.read().size {
    invariant are_in_order(found, min(scanner.at, endings.read().size))

    if endings.leave_embedded(at) is some(outer_depth) { depth = outer_depth }
    if text[at] == '%' {
      _ = scanner.next()
      joined = joined_by(text, Span { start: at, end: scanner.at }, joined)
      continue
    }

    if text[at] != '\\' {
      depth = if text[at] == '{' { depth + 1 } else { max(depth - 1, 0) }
      endings.close_braces(depth)
      scanner.skip_to(at + 1)
      continue
    }

    name = name_at(endings.read(), at)
    if named != at {
      if insides.opened_by(settings, arguments, endings.read(), name, depth > 0) is some(opened) {
        var passage = with_blanks(endings.read(), found.last()?.span.end else 0, opened)
        if passage.is_alone and joined == passage.span.start {
          // A command's line end is all that parts two words, so it stays. An environment's
          // doesn't.
          is_command = text[name.start..name.end] != "begin"
          if is_command { passage = opened } else { joined = tex.next_line(text, passage.span.end) }
        }

        found.push(passage)
        scanner.skip_to(passage.span.end)
        continue
      }

      if settings.cut_unprinted { endings.obey(name, depth) }
    }

    // A command that was in the last lookahead starts no other, so no text is read over and over.
    if named is none or named is some(last) and last < at { named = named_by(text, name) }
    _ = scanner.next()
  }

  if endings.finish(is_bbl) is some(ending) { add_ending(edit found, ending) }
  number_lines(text, edit found)
  found
}

// The text after an unclear ending was read too, so the ending takes in the passages found there.
fn add_ending(edit found: List<Passage>, ending: Passage) {
  proved require are_in_order(found, ending.span.end)
  claim are_in_order(found, ending.span.end)

  var start = ending.span.start
  while found.last() is some(last) and last.span.end > start {
    start = min(start, last.span.start)
    _ = found.pop()
  }

  found.push(Passage { ..ending, span: Span { start, end: ending.span.end } })
}

fn is_package(path: Str) -> Bool {
  [".sty", ".cls"].any(extension => path.lower_ascii().ends_with(extension))
}

fn number_lines(text: [u8], edit passages: List<Passage>) {
  claim passages.size == (old passages).size
  claim every at, passage in passages { passage.span == (old passages)[at].span }

  var line = 1, counted = 0
  for edit passage in passages {
    passage.line = line + tex.count_line_ends(text[counted..passage.span.start])
    line = passage.line + tex.count_line_ends(text[passage.span.start..passage.span.end])

    // No line follows a file's last line end.
    is_past_last = passage.kind is :ending and text.last() is some('\r' | '\n')
    passage.last_line = if is_past_last { line - 1 } else { line }
    counted = passage.span.end
  }
}

// Where the command is that the one called `name` defines or assigns, if it does. The scanner
// passes over such a command only in the simplest cases.
fn named_by(text: [u8], name: Span) -> Size? {
  match text[name.start..name.end] {
    "let" => after_optional(text, after_name(text, after_space(text, name.end)), '=')
    "def" | "gdef" | "edef" | "xdef" | "newcommand" | "renewcommand" | "providecommand"
      | "DeclareRobustCommand" | "newcommandx" | "renewcommandx" | "providecommandx"
      | "newrobustcmd" | "renewrobustcmd" | "providerobustcmd" =>
        after_optional(text, name.end, '*')
    other => if other.ends_with("DocumentCommand") { after_space(text, name.end) } else { none }
  }
}

// Passes over what a \let defines: a command, a \csname, a macro's parameter or one character.
fn after_name(text: [u8], at: Size) -> Size {
  if text.get(at) != '\\' { return min(text.skip(at, "#") + 1, text.size) }
  if text[at..].starts_with(`\csname`) {
    return text.size - (text[at..].cut_bytes(`\endcsname`).1?.size else 0)
  }

  max(text.skip(at + 1, tex.name_bytes), name_at(text, at).end)
}

// Widens a note to its whole lines, if it has only blanks beside it. Earlier passages end by
// `from`.
fn with_blanks(text: [u8], from: Size, passage: Passage) -> Passage {
  proved require from <= passage.span.start and passage.span.end <= text.size
  claim from <= result.span.start and passage.span.end <= result.span.end <= text.size

  if passage.kind is not :note { return passage }
  start = before_spaces(text, from, passage.span.start)
  end = text.skip(passage.span.end, spaces)
  is_alone = is_line_edge(text, start - 1) and is_line_edge(text, end)
  if is_alone { Passage { ..passage, span: Span { start, end }, is_alone } } else { passage }
}

// Where the spaces start that end at `at`, going back no further than `from`.
fn before_spaces(text: [u8], from: Size, at: Size) -> Size {
  require from <= at <= text.size
  claim from <= result <= at

  var start = at
  while start > from and spaces.has(text[start - 1]) { start -= 1 }
  start
}

// Returns where the next line starts, if this comment joins it to the last text above. It does if
// that text runs straight into it, or if it's alone on a line that was `joined` already.
fn joined_by(text: [u8], comment: Span, joined: Size?) -> Size? {
  if not is_line_edge(text, comment.end) { return none }  // It's part of a .bbl's address.
  start = before_spaces(text, 0, comment.start)
  is_alone = is_line_edge(text, start - 1) or start == tex.text_start(text)
  does_join = if is_alone { joined == start } else { start == comment.start }
  if does_join { tex.next_line(text, comment.end) } else { none }
}

fn is_line_edge(text: [u8], at: Int) -> Bool { text.get(at) is none | some('\r' | '\n') }

// A filecontents, whose text is another file's. `depth` braces were open where it began.
data Embedded { end: Size, depth: Int }

// An \end{document} or an \endinput that's inside `depth` braces.
data Enclosed { name: Span, depth: Int }

// Works out where TeX stops reading a file.
type Endings {
  text: [u8],
  stop: Size? = none,
  conditional_until: Size = 0,    // An \else or \fi is here, so no ending before it counts.
  enclosed: List<Enclosed> = [],  // Those whose braces are all still open.
  embedded: Embedded? = none,
  embedders: List<Text> = ["filecontents", "filecontents*"],  // Those that may still have an \end.
}
  claim if @stop is some(stop) { stop <= @text.size }

// The text that TeX reads, as far as is known.
fn Endings.read(self) -> [u8] { @text[..@stop else @text.size] }

// Returns the ending, once the text has been read. One that's in braces which were never closed is
// unclear.
fn Endings.finish(edit self, is_bbl: Bool) -> Passage? {
  clear_stop = @stop
  @embedded = none
  for ending in replace(edit @enclosed, []) {
    if ending.name.end <= @read().size { @obey(ending.name, 0) }
  }

  start = try @stop
  if has_only_comments(@text[start..], is_bbl) { return none }
  Passage { kind: :ending, span: Span { start, end: @text.size }, is_unclear: @stop != clear_stop }
}

fn has_only_comments(text: [u8], is_bbl: Bool) -> Bool {
  var percent_signs = Comments(text, is_bbl), at = text.skip(0, blanks)
  while text.get(at) == '%' { at = text.skip(percent_signs.end_of(at), blanks) }
  at == text.size
}

// Forgets the endings that were inside more than the `depth` braces that are still open.
fn Endings.close_braces(edit self, depth: Int) {
  if @embedded is not none { return }
  while @enclosed.last() is some(ending) and ending.depth > depth { _ = @enclosed.pop() }
}

// Takes in the command called `name`, which is inside `depth` braces.
fn Endings.obey(edit self, name: Span, depth: Int) {
  claim @text == old @text and (@stop == old @stop or @stop is some(stop) and name.end <= stop)

  if @embedded is not none { return }
  match @text[name.start..name.end] {
    "begin" => @begin(environment_at(@text, name.end) else return, depth)
    "end" => {
      environment = environment_at(@read(), name.end) else return
      if @text[environment.start..environment.end] == "document" and @counts(name, depth) {
        @stop = environment.end + 1
      }
    }
    "endinput" if @stop is none => {
      if @counts(name, depth) { @stop = tex.line_end(@text, name.end) }
    }
    else => {}
  }
}

// An ending that's in braces doesn't count yet, and is kept in case they're never closed.
fn Endings.counts(edit self, name: Span, depth: Int) -> Bool {
  if depth == 0 { return @is_certain(name.end) }
  @enclosed.push(Enclosed { name, depth })
  false
}

// Returns false if the command that ends at `at` is in a branch of a conditional.
fn Endings.is_certain(edit self, at: Size) -> Bool {
  require at <= @text.size

  if at <= @conditional_until { return false }
  @conditional_until = insides.branch_end(@text, at) else return true
  false
}

fn Endings.begin(edit self, environment: Span, depth: Int) {
  name = @text[environment.start..environment.end]
  known = @embedders.find_where(embedder => embedder.bytes == name) else return
  if @text[environment.end..].find_bytes(concat([`\end{`, name, "}"])) is some(size) {
    @embedded = Embedded { end: environment.end + size, depth }
  } else {
    _ = @embedders.swap_remove(known)
  }
}

// If a filecontents has ended by `at`, returns how many braces were open outside it. Its own
// needn't pair up, as when a percent sign in an address hides one.
fn Endings.leave_embedded(edit self, at: Size) -> Int? {
  Embedded { end, depth } = try @embedded
  if at < end { return none }
  @embedded = none
  depth
}
