// Decides whether a note goes with its whole lines. It does if it has only blanks beside it, unless
// its line end is all that parts two words.
import ./lookahead { spaces }
import ./passages { Passage }
import ./tex { Span }

// `joined` is where a line starts that a comment joins to the last text above.
pub type NoteLines { text: [u8], joined: Size? = none }

pub fn NoteLines.new(text: [u8]) -> NoteLines { NoteLines { text } }

// A comment joins the next line to the last text above if that text runs straight into it, or if
// it's alone on a line that was joined already.
pub fn NoteLines.pass_comment(edit self, comment: Span) {
  start = before_spaces(@text, 0, comment.start)
  is_alone = is_line_edge(@text, start - 1) or start == tex.text_start(@text)
  is_address = not is_line_edge(@text, comment.end)  // In a .bbl, that hides no line end.
  does_join = not is_address and if is_alone { @joined == start } else { start == comment.start }
  @joined = if does_join { tex.next_line(@text, comment.end) } else { none }
}

// Returns the passage, widened if it's a note that goes with its whole lines. It has to stay
// `within` the text that's read and that no earlier passage has taken.
pub fn NoteLines.fit(edit self, passage: Passage, is_environment: Bool, within: Span) -> Passage {
  proved require within.start <= passage.span.start and passage.span.end <= within.end <= @text.size
  claim within.start <= result.span.start and passage.span.end <= result.span.end <= within.end

  if passage.kind is not :note { return passage }
  lines = whole_lines(@text[..within.end], within.start, passage.span) else return passage
  if @joined == lines.start {
    // TeX prints a command's line end as a space. It swallows an environment's, like a comment's.
    if not is_environment { return passage }
    @joined = tex.next_line(@text, lines.end)
  }

  Passage { ..passage, span: lines, is_alone: true }
}

// The note's lines, if it has only blanks beside it that start no earlier than `from`.
fn whole_lines(text: [u8], from: Size, note: Span) -> Span? {
  proved require from <= note.start and note.end <= text.size
  claim if result is some(lines) { from <= lines.start and note.end <= lines.end <= text.size }

  (start, end) = (before_spaces(text, from, note.start), text.skip(note.end, spaces))
  if is_line_edge(text, start - 1) and is_line_edge(text, end) { Span { start, end } } else { none }
}

// Where the spaces start that end at `at`, going back no further than `from`.
fn before_spaces(text: [u8], from: Size, at: Size) -> Size {
  require from <= at <= text.size
  claim from <= result <= at

  var start = at
  while start > from and spaces.has(text[start - 1]) { start -= 1 }
  start
}

fn is_line_edge(text: [u8], at: Int) -> Bool { text.get(at) is none | some('\r' | '\n') }
