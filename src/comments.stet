// Says what a percent sign hides. In a .bbl, one that's part of an address hides nothing, since
// styles print addresses by more commands than could be listed.
import ./tex { Span }
import ./tex_spec

const word_ends = ascii_set("} \t\r\n")

pub fn is_bbl(path: Str) -> Bool { path.ends_with(".bbl") }

pub type Comments {
  pub readonly text: [u8],
  pub readonly is_bbl: Bool,
  word: Span,  // What was last read ahead, so that a long address is read only once.
}
  claim @word.end <= @text.size
  claim every i in @word.start..@word.end { not tex_spec.ends_word(@text[i]) }
  claim @word.start == @word.end or @word.end == @text.size or tex_spec.ends_word(@text[@word.end])

pub fn Comments.new(text: [u8], is_bbl: Bool) -> Comments {
  Comments { text, is_bbl, word: Span { start: 0, end: 0 } }
}

// Returns where the text ends that's hidden by the percent sign at `at`.
pub fn Comments.end_of(edit self, at: Size) -> Size {
  require at < @text.size
  claim @text == old @text and @is_bbl == old @is_bbl
  claim result == tex_spec.comment_end(@text, at, @is_bbl)

  if @is_bbl and is_hex(@text.get(at + 1)) and is_hex(@text.get(at + 2)) {
    if not @word.start <= at < @word.end {
      @word = Span { start: at, end: at + @text[at..].find_in_or_end(word_ends) }
    }

    if @text.get(@word.end) == '}' { return at + 1 }
  }

  tex.line_end(@text, at + 1)
}

fn is_hex(byte: u8?) -> Bool { byte is some('0'..='9' | 'a'..='f' | 'A'..='F') }
