// Cuts the private passages out of TeX source. That comes before comments are stripped, since text
// that looks verbatim inside a passage isn't.
import ./passages { Passage }
import ./passages_spec { are_in_order }
import ./tex

// Removes what the passages say. An ending leaves just the end of its own line. A note among other
// text leaves braces, so that a command before it doesn't run into a word or swallow a space.
pub fn cut(text: [u8], passages: [Passage]) -> List<u8> {
  proved require are_in_order(passages, text.size)
  claim result == passages_spec.without(text, passages)
  claim if passages.is_empty() { result == text }

  var left = List<u8>(), copied = 0
  for at, passage in passages {
    invariant copied == passages_spec.end_of(passages, at)
      and left == passages_spec.left_by(text, passages, at)

    left.extend(text[copied..passage.span.start])
    inside = text[passage.span.start..passage.span.end]
    match passage.kind {
      :skipped => add_line_ends(edit left, inside)
      :note => {
        add_line_ends(edit left, inside)
        left.extend(if passage.is_alone { "%" } else { `{}` })
      }
      :ending => left.extend(inside[tex.line_end(inside, 0)..tex.next_line(inside, 0)])
    }

    copied = passage.span.end
  }

  left.extend(text[copied..])
  left
}

// Each line end stays, so that lines keep their numbers. A percent sign before it keeps it from
// printing a space or starting a paragraph.
fn add_line_ends(edit left: List<u8>, inside: [u8]) {
  claim left == old left + passages_spec.line_ends_in(inside, inside.size)

  for at, byte in inside {
    if not tex.line_ends.has(byte) { continue }
    if byte == '\r' or inside.get(at - 1) != '\r' { left.push('%') }
    left.push(byte)
  }
}
