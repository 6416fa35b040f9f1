// Strips comments from a bibliography. Inside a field's value a percent sign is data, as in a URL.
import ./bibtex_spec
import ./percent_signs { PercentSigns }
import ./tex_spec

// Removes what each comment outside a value says, and keeps its percent sign and its line. A value
// counts only if it's closed, so that a stray quote or brace can't hide later comments.
pub fn strip_comments(text: [u8], is_bbl: Bool) -> List<u8> {
  claim result == bibtex_spec.stripped(text, is_bbl)
  claim tex_spec.is_cut_from(text, 0, result) by {
    bibtex_spec.only_cuts_lines(text, is_bbl, 0, 0, '}', false)
  }

  var stripped = List<u8>(), place = Place.between_entries, at = 0, broken_until = 0
  var percent_signs = PercentSigns(text, is_bbl)
  while text.get(at) is some(byte) {
    invariant percent_signs.text == text and percent_signs.is_bbl == is_bbl
    invariant if place is :in_entry(closer) | :before_value(closer) { closer is '}' | ')' }
    invariant stripped + rest(text, is_bbl, at, broken_until, place)
      == bibtex_spec.stripped(text, is_bbl)

    if byte == '%' {
      stripped.push(byte)
      at = percent_signs.hidden_until(at)
      continue
    }

    var end = at + 1
    if place is :before_value(_) and byte is '{' | '"' and at >= broken_until {
      last = value_end(text, at)
      if text.get(last) == closer_of(byte) { end = last + 1 } else { broken_until = last }
    }

    stripped.extend(text[at..end])
    place = place.after(byte)
    at = end
  }

  stripped
}

spec fn rest(text: [u8], is_bbl: Bool, at: Int, broken_until: Int, place: Place) -> [u8] {
  require 0 <= at <= text.size

  match place {
    :between_entries => bibtex_spec.between_entries(text, is_bbl, at, broken_until)
    :before_type => bibtex_spec.in_type(text, is_bbl, at, broken_until, :before, true)
    :in_type(is_plain) => bibtex_spec.in_type(text, is_bbl, at, broken_until, :inside, is_plain)
    :after_type(is_plain) => bibtex_spec.in_type(text, is_bbl, at, broken_until, :after, is_plain)
    :in_entry(closer) => bibtex_spec.in_entry(text, is_bbl, at, broken_until, closer, false)
    :before_value(closer) => bibtex_spec.in_entry(text, is_bbl, at, broken_until, closer, true)
  }
}

fn closer_of(opener: u8) -> u8 {
  match opener {
    '{' => '}'
    '(' => ')'
    else => opener
  }
}

// Returns where BibTeX stops reading the value that opens at `open`. That's at its closing brace or
// quote, or else at a brace that it didn't open or at the end of the text.
fn value_end(text: [u8], open: Size) -> Size {
  proved require open < text.size and text[open] is '{' | '"'
  claim result == bibtex_spec.value_end(text, open, open + 1)

  var depth = 0
  for at in open + 1..text.size {
    invariant depth == bibtex_spec.open_braces(text[open + 1..at])

    if depth == 0 and (text[at] == '}' or text[at] == closer_of(text[open])) { return at }
    if text[at] == '{' { depth += 1 } else if text[at] == '}' { depth -= 1 }
  }

  text.size
}

// An entry is written @type{…} or @type(…). A value follows = or #, or comes first in a @preamble.
// A plain type has only letters. Any other has to be one word, or else a sentence with an e-mail
// address would pass for one.
type Place =
  | between_entries
  | before_type
  | in_type(is_plain: Bool)
  | after_type(is_plain: Bool)
  | in_entry(closer: u8)
  | before_value(closer: u8)

// BibTeX takes any of these in a type, but no digit at its start.
fn is_type_byte(byte: u8) -> Bool {
  byte > ' ' and byte is not '"' | '#' | '%' | '\'' | '(' | ')' | ',' | '=' | '{' | '}'
}

fn Place.after(self, byte: u8) -> Place {
  match self {
    :between_entries | :after_type(_) if byte == '@' => :before_type
    :between_entries => self
    :before_type | :in_type(_) | :after_type(_) if byte is '{' | '(' =>
      :before_value(closer_of(byte))
    :before_type | :after_type(_) if byte.is_space() => self
    :before_type if is_type_byte(byte) and not byte.is_digit() => :in_type(byte.is_letter())
    :in_type(is_plain) if is_type_byte(byte) => :in_type(is_plain and byte.is_letter())
    :in_type(is_plain) if byte.is_space() => :after_type(is_plain)
    :after_type(is_plain) if is_plain and byte.is_letter() => self
    :before_type | :in_type(_) | :after_type(_) => :between_entries
    :in_entry(closer) | :before_value(closer) => match byte {
      '=' | '#' => :before_value(closer)
      _ if byte == closer => :between_entries
      _ if byte.is_space() => self
      else => :in_entry(closer)
    }
  }
}
