// Says what a percent sign hides. In a .bbl, one that's part of an address hides nothing, since
// styles print addresses by more commands than could be listed.
import ./tex { Span }
import ./tex_spec

const address_ends = ascii_set("} \t\r\n")

pub type PercentSigns {
  pub readonly text: [u8],
  pub readonly is_bbl: Bool,
  address: Span,  // What was last read ahead as one, so that a long address is read only once.
}
  claim @address.end <= @text.size
  claim every i in @address.start..@address.end { not tex_spec.ends_address(@text[i]) }
  claim @address.start == @address.end
    or @address.end == @text.size
    or tex_spec.ends_address(@text[@address.end])

pub fn PercentSigns.new(text: [u8], is_bbl: Bool) -> PercentSigns {
  PercentSigns { text, is_bbl, address: Span { start: 0, end: 0 } }
}

// Returns where the text ends that's hidden by the percent sign at `at`.
pub fn PercentSigns.hidden_until(edit self, at: Size) -> Size {
  require at < @text.size
  claim @text == old @text and @is_bbl == old @is_bbl
  claim result == tex_spec.comment_end(@text, at, @is_bbl)

  if @is_bbl and is_hex(@text.get(at + 1)) and is_hex(@text.get(at + 2)) {
    if not @address.start <= at < @address.end {
      @address = Span { start: at, end: at + @text[at..].find_in_or_end(address_ends) }
    }

    if @text.get(@address.end) == '}' { return at + 1 }
  }

  tex.line_end(@text, at + 1)
}

fn is_hex(byte: u8?) -> Bool { byte is some('0'..='9' | 'a'..='f' | 'A'..='F') }
