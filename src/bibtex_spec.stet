// What stripping a bibliography has to leave, said as a grammar. It's only used by proofs, and
// shares no code with bibtex.stet, which is proved to agree with it.
import ./tex_spec { comment_end }

pub spec fn stripped(text: [u8], is_bbl: Bool) -> [u8] { between_entries(text, is_bbl, 0, 0) }

// Each of these three is what's left of the text from `at` on. A value that wasn't closed was given
// up on at `broken_until`, and nothing before there is a value.
pub spec fn between_entries(text: [u8], is_bbl: Bool, at: Int, broken_until: Int) -> [u8] {
  require 0 <= at <= text.size
  decreases text.size - at

  byte = text.get(at) else return []
  [byte] + match byte {
    '%' => between_entries(text, is_bbl, comment_end(text, at, is_bbl), broken_until)
    '@' => in_type(text, is_bbl, at + 1, broken_until, :before, true)
    else => between_entries(text, is_bbl, at + 1, broken_until)
  }
}

// Where a byte is, from the first word after an @.
pub spec type Stage = before | inside | after

spec fn Stage.past(self, byte: u8) -> Stage {
  match self {
    :before if byte.is_space() => :before
    :before | :inside if not byte.is_space() => :inside
    else => :after
  }
}

// Whether the byte can be the next of a type. Only plain words, which are all letters, can be
// several.
spec fn goes_on_type(byte: u8, stage: Stage, is_plain: Bool) -> Bool {
  is_legal = byte >= 33 and byte is not '"' | '#' | '%' | '\'' | '(' | ')' | ',' | '=' | '{' | '}'
  match stage {
    :before => is_legal and not '0' <= byte <= '9'
    :inside => is_legal
    :after => is_plain and byte.is_letter()
  }
}

pub spec fn in_type(
  text: [u8],
  is_bbl: Bool,
  at: Int,
  broken_until: Int,
  stage: Stage,
  is_plain: Bool,
) -> [u8] {
  require 0 <= at <= text.size
  decreases text.size - at

  byte = text.get(at) else return []
  [byte] + match byte {
    '%' => in_type(text, is_bbl, comment_end(text, at, is_bbl), broken_until, stage, is_plain)
    '{' => in_entry(text, is_bbl, at + 1, broken_until, '}', true)
    '(' => in_entry(text, is_bbl, at + 1, broken_until, ')', true)
    '@' if stage is :after => in_type(text, is_bbl, at + 1, broken_until, :before, true)
    _ if byte.is_space() => in_type(text, is_bbl, at + 1, broken_until, stage.past(byte), is_plain)
    _ if goes_on_type(byte, stage, is_plain) =>
      in_type(text, is_bbl, at + 1, broken_until, stage.past(byte), is_plain and byte.is_letter())
    else => between_entries(text, is_bbl, at + 1, broken_until)
  }
}

pub spec fn in_entry(
  text: [u8],
  is_bbl: Bool,
  at: Int,
  broken_until: Int,
  closer: u8,
  wants_value: Bool,
) -> [u8] {
  require 0 <= at <= text.size
  decreases text.size - at

  byte = text.get(at) else return []
  if wants_value and (byte == '{' or byte == '"') and at >= broken_until {
    last = value_end(text, at, at + 1)
    if text.get(last) == (if byte == '{' { '}' } else { '"' }) {
      return text[at..last + 1] + in_entry(text, is_bbl, last + 1, broken_until, closer, false)
    }

    return [byte] + in_entry(text, is_bbl, at + 1, last, closer, false)
  }

  [byte] + match byte {
    '%' => in_entry(text, is_bbl, comment_end(text, at, is_bbl), broken_until, closer, wants_value)
    '=' | '#' => in_entry(text, is_bbl, at + 1, broken_until, closer, true)
    _ if byte == closer => between_entries(text, is_bbl, at + 1, broken_until)
    else => in_entry(text, is_bbl, at + 1, broken_until, closer, wants_value and byte.is_space())
  }
}

// The first place from `at` on that would close the value, with the braces inside it balanced.
pub spec fn value_end(text: [u8], open: Int, at: Int) -> Int {
  require 0 <= open < at <= text.size
  decreases text.size - at
  claim at <= result <= text.size

  byte = text.get(at) else return at
  is_closer = byte == '}' or (byte == '"' and text[open] == '"')
  if is_closer and open_braces(text[open + 1..at]) == 0 {
    at
  } else {
    value_end(text, open, at + 1)
  }
}

pub spec fn open_braces(text: [u8]) -> Int {
  text.count(byte => byte == '{') - text.count(byte => byte == '}')
}

pub proof fn only_cuts_lines(
  text: [u8],
  is_bbl: Bool,
  at: Int,
  broken_until: Int,
  closer: u8,
  wants_value: Bool,
) {
  require 0 <= at <= text.size
  decreases text.size - at
  claim tex_spec.is_cut_from(text, at, between_entries(text, is_bbl, at, broken_until))
  claim every stage: Stage {
    every is_plain: Bool {
      tex_spec.is_cut_from(text, at, in_type(text, is_bbl, at, broken_until, stage, is_plain))
    }
  }

  claim tex_spec.is_cut_from(
    text,
    at,
    in_entry(text, is_bbl, at, broken_until, closer, wants_value),
  )

  if at < text.size {
    only_cuts_lines(text, is_bbl, comment_end(text, at, is_bbl), broken_until, closer, wants_value)
    only_cuts_lines(text, is_bbl, at + 1, broken_until, '}', true)
    only_cuts_lines(text, is_bbl, at + 1, broken_until, ')', true)
    only_cuts_lines(text, is_bbl, at + 1, broken_until, closer, true)
    only_cuts_lines(text, is_bbl, at + 1, broken_until, closer, false)
    last = value_end(text, at, at + 1)
    only_cuts_lines(text, is_bbl, at + 1, last, closer, false)
    if last < text.size {
      only_cuts_lines(text, is_bbl, last + 1, broken_until, closer, false)
      tex_spec.copying_cuts_nothing(
        text,
        at,
        last + 1,
        in_entry(text, is_bbl, last + 1, broken_until, closer, false),
      )
    }
  }
}
