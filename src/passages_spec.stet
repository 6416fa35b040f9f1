// What cutting has to leave of a TeX file, given its passages. It's only used by proofs, and shares
// no code with cutting.stet, which is proved to agree with it.
import ./passages { Passage }
import ./tex_spec { is_line_end }

// The passages don't overlap, and none goes past `end`.
pub spec fn are_in_order(found: [Passage], end: Int) -> Bool {
  (every passage in found { passage.span.end <= end })
    and every i in 1..found.size { found[i - 1].span.end <= found[i].span.start }
}

spec fn is_filler(byte: u8) -> Bool { byte is '%' | '{' | '}' | '\r' | '\n' }

// The line ends among the first `count` bytes, each after a percent sign.
pub spec fn line_ends_in(inside: [u8], count: Int) -> [u8] {
  require 0 <= count <= inside.size
  decreases count
  claim every byte in result { is_filler(byte) }

  if count == 0 { return [] }
  (earlier, last) = (line_ends_in(inside, count - 1), inside[count - 1])
  if last == '\n' and inside.get(count - 2) == '\r' { return earlier + [last] }
  if is_line_end(last) { earlier + ['%', last] } else { earlier }
}

spec fn first_line_end(inside: [u8]) -> [u8] {
  at = tex_spec.line_end(inside, 0)
  byte = inside.get(at) else return []
  if byte == '\r' and inside.get(at + 1) == '\n' { ['\r', '\n'] } else { [byte] }
}

// What takes the place of a passage's text.
pub spec fn remains(passage: Passage, inside: [u8]) -> [u8] {
  claim every byte in result { is_filler(byte) }

  match passage.kind {
    :skipped => line_ends_in(inside, inside.size)
    :note if passage.is_alone => line_ends_in(inside, inside.size) + ['%']
    :note => line_ends_in(inside, inside.size) + ['{', '}']
    :ending => first_line_end(inside)
  }
}

pub spec fn end_of(found: [Passage], count: Int) -> Int { found.get(count - 1)?.span.end else 0 }

// What's left of the text as far as the end of its first `count` passages.
pub spec fn left_by(text: [u8], found: [Passage], count: Int) -> [u8] {
  require 0 <= count <= found.size, are_in_order(found, text.size)
  decreases count

  if count == 0 { return [] }
  last = found[count - 1]
  left_by(text, found, count - 1)
    + text[end_of(found, count - 1)..last.span.start]
    + remains(last, text[last.span.start..last.span.end])
}

pub spec fn without(text: [u8], found: [Passage]) -> [u8] {
  require are_in_order(found, text.size)

  left_by(text, found, found.size) + text[end_of(found, found.size)..]
}

// The rest of this file is about harms that cutting must never do, whatever the rules above say.

// The texts differ only in what their passages say, and have the same line ends.
spec fn differ_in_private(one: [u8], other: [u8], found: [Passage]) -> Bool {
  one.size == other.size and have_same_lines(one, other) and every at in 0..one.size {
    one[at] == other[at] or any passage in found { passage.span.start <= at < passage.span.end }
  }
}

spec fn have_same_lines(one: [u8], other: [u8]) -> Bool {
  one.size == other.size and every at in 0..one.size {
    one[at] == other[at] or not (is_line_end(one[at]) or is_line_end(other[at]))
  }
}

// What's left doesn't depend on what the passages say.
pub proof fn tells_nothing(one: [u8], other: [u8], found: [Passage], count: Int) {
  require 0 <= count <= found.size, are_in_order(found, one.size)
  require differ_in_private(one, other, found)
  decreases count
  claim left_by(one, found, count) == left_by(other, found, count)
  claim if count == found.size { without(one, found) == without(other, found) }

  stay_in_order(found, one.size)
  if count > 0 {
    span = found[count - 1].span
    tells_nothing(one, other, found, count - 1)
    have_same_line_ends(
      one[span.start..span.end],
      other[span.start..span.end],
      span.end - span.start,
    )
  }
}

proof fn stay_in_order(found: [Passage], end: Int) {
  require are_in_order(found, end)
  decreases found.size
  claim every j in 0..found.size {
    every i in 0..j { found[i].span.end <= found[j].span.start }
  }

  if found.size > 0 { stay_in_order(found[..found.size - 1], end) }
}

proof fn have_same_line_ends(one: [u8], other: [u8], count: Int) {
  require have_same_lines(one, other), 0 <= count <= one.size
  decreases count
  claim line_ends_in(one, count) == line_ends_in(other, count)
  claim first_line_end(one) == first_line_end(other)

  if count > 0 { have_same_line_ends(one, other, count - 1) }
}
