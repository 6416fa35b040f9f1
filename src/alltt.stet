// Works out what's inside alltt, where a file that's named is printed as it is.
import ./paper_settings { Settings }
import ./passages
import ./references
import ./tex { Span }

// Returns where each alltt is in what stripping leaves of the text. That's judged before the
// comments go, so that a file keeps its own just if the text around its name does.
pub fn spans_in(text: [u8], verbatim: [Text], is_bbl: Bool) -> List<Span> {
  if not text.contains(`{alltt}`) { return [] }
  var scanner = tex.Scanner(text, verbatim, is_bbl), spans = List<Span>(), removed = 0, last_end = 0
  while scanner.next() is some(token) {
    if token is :comment(comment) { removed += comment.end - comment.start }
    if scanner.alltt_until > last_end {
      last_end = scanner.alltt_until
      spans.push(Span { start: scanner.at - removed, end: last_end - removed })
    }
  }

  spans
}

// Returns whether one of the spans, which are in order, has this place or ends at it.
pub fn covers(spans: [Span], at: Size) -> Bool {
  spans.get(spans.partition_point(span => span.end < at)) is some(span) and span.start <= at
}

// Returns whether a file that's read inside alltt ends that, and then has what may be a comment, a
// passage or a reference.
pub fn is_left_by(settings: Settings, path: Str, text: [u8]) -> Bool {
  end = end_in(settings, text) else return false
  rest = text[end..]
  references.has_any(rest, settings)
    or rest.has('%')
    or not passages.find(settings, path, rest).is_empty()
}

// Where the text ends an alltt that it didn't begin.
fn end_in(settings: Settings, text: [u8]) -> Size? {
  if not text.contains(`{alltt}`) { return none }
  var open = 0
  for use in references.uses_of(text, settings, ["begin", "end"]) {
    if not tex.opens_alltt(text, use.name.end) { continue }
    open += if text[use.name.start..use.name.end] == "begin" { 1 } else { -1 }
    if open < 0 { return use.name.end }
  }

  none
}
