// What stripping a TeX file has to leave, said a byte at a time. It's only used by proofs, and
// shares no code with tex.stet, which is proved to agree with it.

pub spec fn is_line_end(byte: u8) -> Bool { byte == '\r' or byte == '\n' }

// The first place from `from` on that has `one`, `other` or the end of a line or of the text.
pub spec fn first_of(text: [u8], from: Int, one: u8, other: u8) -> Int {
  require 0 <= from <= text.size
  decreases text.size - from
  claim from <= result <= text.size
  claim result == text.size or is_stop(text[result], one, other)
  claim every i in from..result { not is_stop(text[i], one, other) }

  if from == text.size or is_stop(text[from], one, other) { return from }
  first_of(text, from + 1, one, other)
}

spec fn is_stop(byte: u8, one: u8, other: u8) -> Bool {
  byte == one or byte == other or is_line_end(byte)
}

pub spec fn line_end(text: [u8], from: Int) -> Int {
  require 0 <= from <= text.size

  first_of(text, from, '\r', '\n')
}

pub spec fn ends_address(byte: u8) -> Bool { byte is '}' | ' ' | '\t' or is_line_end(byte) }

spec fn is_digit_at(text: [u8], at: Int) -> Bool {
  text.get(at) is some(byte) and ('0' <= byte <= '9' or 'a' <= byte <= 'f' or 'A' <= byte <= 'F')
}

// Two hexadecimal digits follow the percent sign at `at`, and then a } comes before any blank or
// line end.
pub spec fn is_in_address(text: [u8], at: Int) -> Bool {
  require 0 <= at < text.size

  is_digit_at(text, at + 1) and is_digit_at(text, at + 2) and any close in at..text.size {
    text[close] == '}' and every i in at..close { not ends_address(text[i]) }
  }
}

// Where the text ends that's hidden by the percent sign at `at`.
pub spec fn comment_end(text: [u8], at: Int, is_bbl: Bool) -> Int {
  opaque

  require 0 <= at < text.size
  claim result == line_end(text, at + 1) or (is_bbl and result == at + 1)

  if is_bbl and is_in_address(text, at) { at + 1 } else { line_end(text, at + 1) }
}

// Where the text after `open` is closed, if that's on the same line and `nested` doesn't come
// first.
pub spec fn closed_by(text: [u8], open: Int, closer: u8, nested: u8) -> Int? {
  require 0 <= open < text.size

  stop = first_of(text, open + 1, closer, nested)
  if text.get(stop) == closer { stop + 1 } else { none }
}

pub spec fn after_braces(text: [u8], at: Int) -> Int? {
  if text.get(at) == '{' { closed_by(text, at, '}', '{') } else { none }
}

pub spec fn after_options(text: [u8], at: Int) -> Int {
  after_argument(text, at, '[', ']', false) else at
}

pub spec fn after_delimiters(text: [u8], at: Int) -> Int? {
  delimiter = text.get(at) else return none
  if delimiter.is_space() or delimiter == '}' { return none }
  closed_by(text, at, delimiter, delimiter)
}

spec fn after_bars(text: [u8], at: Int) -> Int? {
  if text.get(at) == '|' { closed_by(text, at, '|', '|') } else { none }
}

pub spec fn after_code(text: [u8], at: Int) -> Int? {
  if text.get(at) == '{' { code_end(text, at + 1, 0) } else { after_delimiters(text, at) }
}

// Where code in braces is closed on its line, if `depth` more braces are open at `at`.
pub spec fn code_end(text: [u8], at: Int, depth: Int) -> Int? {
  require 0 <= at <= text.size
  decreases text.size - at
  claim if result is some(end) { is_within_line(text, at, end) }

  byte = text.get(at) else return none
  inner = depth_after(byte, depth)
  if byte == '}' and depth == 0 { return at + 1 }
  if inner > max_depth or is_line_end(byte) { none } else { code_end(text, at + 1, inner) }
}

const max_depth = 16

spec fn depth_after(byte: u8, depth: Int) -> Int {
  depth + if byte == '{' { 1 } else if byte == '}' { -1 } else { 0 }
}

pub spec fn after_spaces(text: [u8], at: Int) -> Int {
  decreases text.size - at
  claim at <= result <= max(at, text.size) and text.get(result) != ' '
  claim every i in at..result { text.get(i) == ' ' }

  if text.get(at) == ' ' { after_spaces(text, at + 1) } else { at }
}

pub spec fn after_letters(text: [u8], at: Int) -> Int {
  decreases text.size - at
  claim at <= result <= max(at, text.size) and not is_letter_at(text, result)
  claim every i in at..result { is_letter_at(text, i) }

  if is_letter_at(text, at) { after_letters(text, at + 1) } else { at }
}

spec fn is_letter_at(text: [u8], at: Int) -> Bool {
  text.get(at) is some(byte) and ('a' <= byte <= 'z' or 'A' <= byte <= 'Z')
}

// Where the name that follows a backslash ends. It's a run of letters, or one other character.
pub spec fn name_end(text: [u8], start: Int) -> Int {
  if is_letter_at(text, start) { after_letters(text, start) } else { min(start + 1, text.size) }
}

// A UTF-8 byte-order mark is no part of the first line.
pub spec fn text_start(text: [u8]) -> Int {
  if text.get(0) == 0xef and text.get(1) == 0xbb and text.get(2) == 0xbf { 3 } else { 0 }
}

// The first line says that the file is for biblatex.
pub spec fn is_signed(text: [u8]) -> Bool {
  appears_at(text, "% $ biblatex auxiliary file $".bytes, text_start(text))
    and text.get(text_start(text) + 29) is some(byte)
    and is_line_end(byte)
}

// Where that line ends, or the next if it gives the format's version and says nothing else.
pub spec fn signature_end(text: [u8]) -> Int {
  opaque

  claim 0 <= result <= text.size and (result > 0) == is_signed(text)

  if not is_signed(text) { return 0 }
  first_end = text_start(text) + 29
  second = first_end
    + if text[first_end] == '\r' and text.get(first_end + 1) == '\n' { 2 } else { 1 }
  if not appears_at(text, "% $ biblatex bbl format version ".bytes, second) { return first_end }
  number_end = after_number(text, second + 32)
  is_whole =
    appears_at(text, " $".bytes, number_end) and line_end(text, number_end) == number_end + 2
  if is_whole { number_end + 2 } else { first_end }
}

spec fn is_number_at(text: [u8], at: Int) -> Bool { text.get(at) is some('0'..='9' | '.') }

spec fn after_number(text: [u8], at: Int) -> Int {
  decreases text.size - at
  claim at <= result <= max(at, text.size) and not is_number_at(text, result)
  claim every i in at..result { is_number_at(text, i) }

  if is_number_at(text, at) { after_number(text, at + 1) } else { at }
}

// Where a command's argument ends, if it's closed and is printed as it is.
pub spec fn after_inline(text: [u8], name: [u8], at: Int) -> Int? {
  opaque

  require 0 <= at <= text.size
  claim if result is some(end) { is_within_line(text, at, end) }

  start = after_options(text, at)
  if is_signed(text) and (name == "verb" or name == "lverb") and text.get(at) == ' ' {
    line_end(text, at)
  } else if name == "verb" {
    after_delimiters(text, if text.get(at) == '*' { at + 1 } else { at })
  } else if name == "Verb" {
    after_bars(text, after_options(text, if text.get(at) == '*' { at + 1 } else { at }))
  } else if name == "path" and text.get(at) == '|' {
    after_bars(text, at)
  } else if name == "url" and text.get(at) is some('|' | '!' | '+') {
    after_delimiters(text, at)
  } else if name == "url" or name == "nolinkurl" or name == "href" or name == "path" {
    after_braces(text, after_spaces(text, start))
  } else if name == "lstinline" {
    after_code(text, start)
  } else if name == "mintinline" and after_braces(text, start) is some(language_end) {
    after_code(text, language_end)
  } else {
    none
  }
}

// Where the commands end that `name` defines or copies, if it does. They aren't being used.
pub spec fn after_named(text: [u8], name: [u8], at: Int) -> Int {
  opaque

  require 0 <= at <= text.size
  claim is_within_line(text, at, result) and every i in at..result { text[i] != '%' }

  is_definition = name is "def" | "gdef" | "edef" | "xdef" | "newcommand" | "renewcommand"
    | "providecommand" | "DeclareRobustCommand"
  if name == "let" { return after_command(text, after_command(text, at)) }
  if is_definition { after_command(text, at) } else { at }
}

// Where the next command ends, if it's a word that has only spaces, stars or = before it.
pub spec fn after_command(text: [u8], at: Int) -> Int {
  require 0 <= at <= text.size
  claim is_within_line(text, at, result) and every i in at..result { text[i] != '%' }

  start = after_filler(text, at) + 1
  if text.get(start - 1) == '\\' and is_word_at(text, start) { after_word(text, start) } else { at }
}

spec fn is_filler_at(text: [u8], at: Int) -> Bool { text.get(at) is some(' ' | '*' | '=') }

spec fn after_filler(text: [u8], at: Int) -> Int {
  decreases text.size - at
  claim at <= result <= max(at, text.size) and not is_filler_at(text, result)
  claim every i in at..result { is_filler_at(text, i) }

  if is_filler_at(text, at) { after_filler(text, at + 1) } else { at }
}

spec fn is_word_at(text: [u8], at: Int) -> Bool { is_letter_at(text, at) or text.get(at) == '@' }

spec fn after_word(text: [u8], at: Int) -> Int {
  decreases text.size - at
  claim at <= result <= max(at, text.size) and not is_word_at(text, result)
  claim every i in at..result { is_word_at(text, i) }

  if is_word_at(text, at) { after_word(text, at + 1) } else { at }
}

pub spec fn is_within_line(text: [u8], start: Int, end: Int) -> Bool {
  0 <= start <= end <= text.size and every i in start..end { not is_line_end(text[i]) }
}

pub spec fn is_verbatim(verbatim: [Text], name: [u8]) -> Bool {
  any listed in verbatim { name == listed.bytes or name == listed.bytes + ['*'] }
}

// Where the environment's next \end is, or the size of the text if it has none.
pub spec fn environment_end(text: [u8], name: [u8], from: Int) -> Int {
  require 0 <= from <= text.size
  decreases text.size - from
  claim from <= result <= text.size
  claim result == text.size or appears_at(text, end_command(name), result)
  claim every i in from..result { not appears_at(text, end_command(name), i) }

  if from == text.size or appears_at(text, end_command(name), from) { return from }
  environment_end(text, name, from + 1)
}

pub spec fn end_command(name: [u8]) -> [u8] { `\end{`.bytes + name + "}".bytes }

// The first place from `at` on that isn't a blank or a comment. A comment has its line's end.
pub spec fn after_gap(text: [u8], at: Int, crosses_lines: Bool) -> Int {
  require 0 <= at <= text.size
  decreases text.size - at
  claim at <= result <= text.size

  byte = text.get(at) else return at
  if byte == '%' {
    end = line_end(text, at + 1)
    is_pair = text.get(end) == '\r' and text.get(end + 1) == '\n'
    return after_gap(text, min(end + if is_pair { 2 } else { 1 }, text.size), crosses_lines)
  }

  is_blank = byte == ' ' or byte == '\t' or (crosses_lines and is_line_end(byte))
  if is_blank { after_gap(text, at + 1, crosses_lines) } else { at }
}

// Where an argument is closed, if `depth` braces are open inside it at `at`.
pub spec fn argument_end(text: [u8], at: Int, closer: u8, crosses_lines: Bool, depth: Int) -> Int? {
  require 0 <= at <= text.size
  decreases text.size - at
  claim if result is some(end) {
    at < end <= text.size and (crosses_lines or is_within_line(text, at, end))
  }

  byte = text.get(at) else return none
  if not crosses_lines and (byte == '%' or is_line_end(byte)) { return none }
  if depth == 0 and byte == closer { return at + 1 }
  inner = depth_after(byte, depth)
  if not 0 <= inner <= max_depth or (depth == 0 and byte == '[') { return none }
  next = match byte {
    '%' => line_end(text, at + 1)
    '\\' if at + 1 < text.size and not is_line_end(text[at + 1]) => at + 2
    else => at + 1
  }

  argument_end(text, next, closer, crosses_lines, inner)
}

pub spec fn after_argument(
  text: [u8],
  at: Int,
  opener: u8,
  closer: u8,
  crosses_lines: Bool,
) -> Int? {
  if text.get(at) == opener { argument_end(text, at + 1, closer, crosses_lines, 0) } else { none }
}

// Where the options and the language end, after a \begin{name} that ends at `at`.
pub spec fn after_arguments(text: [u8], name: [u8], at: Int) -> Int {
  require 0 <= at <= text.size
  claim at <= result <= text.size

  options_end = after_argument(text, after_gap(text, at, name == "minted"), '[', ']', true) else at
  language = if name == "minted" { after_gap(text, options_end, true) } else { options_end }
  after_argument(text, language, '{', '}', true) else options_end
}

// Where the options, the language and any spaces end, as far as they're on one line.
pub spec fn after_opening(text: [u8], at: Int) -> Int {
  opaque

  options_end = after_options(text, after_spaces(text, at))
  after_spaces(text, after_braces(text, options_end) else options_end)
}

// Where the line ends that has the end of the arguments, or else the first line. `text` stops at
// the environment's \end.
pub spec fn body_start(text: [u8], name: [u8], at: Int) -> Int {
  opaque

  require 0 <= at <= text.size
  claim at <= result <= text.size and (result == text.size or is_line_end(text[result]))

  last = line_end(text, after_arguments(text, name, at))
  if last == text.size { line_end(text, at) } else { last }
}

// Text that's printed as it is.
pub spec data Body { start: Int, end: Int }

// The body of the closed verbatim environment whose \begin ends at `at`, unless a macro is being
// defined. If the environment takes options, its body starts on the line after them.
pub spec fn body_after(text: [u8], verbatim: [Text], at: Int) -> Body? {
  opaque

  require 0 <= at <= text.size
  claim if result is some(body) { at <= body.start <= body.end <= text.size }

  open = after_spaces(text, at)
  after = after_braces(text, open) else return none
  name = text[open + 1..after - 1]
  has_options = name != "verbatim" and name != "verbatim*"
  end = environment_end(text, name, after)
  next = if has_options { after_opening(text, after) } else { after }
  if not is_verbatim(verbatim, name) or text.get(next) == '}' or end == text.size { return none }

  start = body_start(text[..end], name, after)
  Body { start: if has_options and start < end { start } else { at }, end }
}

pub spec fn opens_alltt(text: [u8], at: Int) -> Bool {
  appears_at(text, `{alltt}`.bytes, after_spaces(text, at))
}

// Where the next alltt's \begin is, or the size of the text if there isn't one.
pub spec fn next_alltt(text: [u8], from: Int) -> Int {
  require 0 <= from <= text.size
  decreases text.size - from
  claim from <= result <= text.size

  is_here = appears_at(text, `\begin`.bytes, from) and opens_alltt(text, from + 6)
  if from == text.size or is_here { from } else { next_alltt(text, from + 1) }
}

pub spec data Reading { end: Int, depth: Int, has_stray_brace: Bool }

// Where an alltt's \end is, how many braces are open there, and whether a } has closed nothing.
pub spec fn alltt_reading(
  text: [u8],
  at: Int,
  has_comments: Bool,
  depth: Int,
  has_stray_brace: Bool,
) -> Reading? {
  require 0 <= at <= text.size
  decreases text.size - at
  claim if result is some(reading) {
    at <= reading.end and appears_at(text, `\end{alltt}`.bytes, reading.end)
  }

  byte = text.get(at) else return none
  if appears_at(text, `\end{alltt}`.bytes, at) {
    return Reading { end: at, depth, has_stray_brace }
  }

  name = text[at + 1..name_end(text, at + 1)]
  next = match byte {
    '%' if has_comments => line_end(text, at + 1)
    '\\' =>
      after_inline(text, name, at + 1 + name.size) else after_named(text, name, at + 1 + name.size)
    else => at + 1
  }

  inner = depth_after(byte, depth)
  alltt_reading(text, next, has_comments, max(inner, 0), has_stray_brace or inner < 0)
}

// Where the \end is of the closed alltt whose \begin ends at `at`, unless a macro is being defined.
pub spec fn alltt_end(text: [u8], at: Int) -> Int? {
  opaque

  require 0 <= at <= text.size
  claim if result is some(end) { at <= end and appears_at(text, `\end{alltt}`.bytes, end) }

  own = text[..next_alltt(text, at)]
  printed = alltt_reading(own, at, false, 0, false) else return none
  has_two_bodies =
    alltt_reading(own, at, true, 0, false) is some(code) and code.has_stray_brace and code.depth > 0
  if printed.has_stray_brace or has_two_bodies { none } else { printed.end }
}

// `coming` is the body of an environment that has begun. `is_wrapper` holds from a
// \VerbatimEnvironment to the next \end, where an environment is only being defined. An alltt
// that has begun ends at `printed_until`.
pub spec data Mode { coming: Body?, is_wrapper: Bool, printed_until: Int, is_bbl: Bool }

pub spec fn at_first(is_bbl: Bool) -> Mode {
  Mode { coming: none, is_wrapper: false, printed_until: 0, is_bbl }
}

// The mode after the command `name`, which ends at `at`.
pub spec fn Mode.after(self, text: [u8], verbatim: [Text], name: [u8], at: Int) -> Mode {
  require 0 <= at <= text.size

  may_begin = name == "begin" and @coming is none and not @is_wrapper
  is_alltt = opens_alltt(text, at)
  closing = if may_begin and is_alltt and at >= @printed_until { alltt_end(text, at) } else { none }
  Mode {
    coming: if may_begin and not is_alltt { body_after(text, verbatim, at) } else { @coming },
    is_wrapper: name == "VerbatimEnvironment" or (@is_wrapper and not name.starts_with("end")),
    printed_until: closing else @printed_until,
    is_bbl: @is_bbl,
  }
}

// What's left of the text from `at` on.
pub spec fn stripped_from(text: [u8], verbatim: [Text], at: Int, mode: Mode) -> [u8] {
  require 0 <= at <= text.size
  decreases (text.size - at, if mode.coming is none { 0 } else { 1 })

  if mode.coming is some(body) and body.start <= at <= body.end <= text.size {
    after_body = Mode { ..mode, coming: none }
    return text[at..body.end] + stripped_from(text, verbatim, body.end, after_body)
  }

  if at == text.size { return [] }
  if text[at] == '%' and at >= mode.printed_until {
    return text[at..at + 1]
      + stripped_from(text, verbatim, comment_end(text, at, mode.is_bbl), mode)
  }

  if text[at] != '\\' {
    return text[at..at + 1] + stripped_from(text, verbatim, at + 1, mode)
  }

  end = name_end(text, at + 1)
  name = text[at + 1..end]
  next = after_inline(text, name, end) else after_named(text, name, end)
  next_mode = mode.after(text, verbatim, name, end)
  text[at..next] + stripped_from(text, verbatim, next, next_mode)
}

pub spec fn stripped(text: [u8], verbatim: [Text], is_bbl: Bool) -> [u8] {
  text[..signature_end(text)] + stripped_from(text, verbatim, signature_end(text), at_first(is_bbl))
}

// Text that has no comment or backslash is kept.
pub proof fn prose_is_kept(text: [u8], verbatim: [Text], at: Int, end: Int, mode: Mode) {
  require 0 <= at <= end <= text.size
  require every i in at..end {
    (text[i] != '%' or i < mode.printed_until) and text[i] != '\\'
  }

  require if mode.coming is some(body) { end <= max(at, body.start) }
  decreases end - at
  claim stripped_from(text, verbatim, at, mode)
    == text[at..end] + stripped_from(text, verbatim, end, mode)

  if at < end { prose_is_kept(text, verbatim, at + 1, end, mode) }
}

// The rest of this file is about harms that stripping must never do, whatever the rules above say.

// `left` is `text` with some lines cut short just after a percent sign, and no other change.
pub spec fn is_cut_from(text: [u8], at: Int, left: [u8]) -> Bool {
  require 0 <= at <= text.size
  decreases text.size - at

  if at == text.size { return left.size == 0 }
  left.get(0) == text[at]
    and (is_cut_from(text, at + 1, left[1..])
      or (text[at] == '%' and is_cut_from(text, line_end(text, at + 1), left[1..])))
}

pub proof fn copying_cuts_nothing(text: [u8], at: Int, end: Int, left: [u8]) {
  require 0 <= at <= end <= text.size, is_cut_from(text, end, left)
  decreases end - at
  claim is_cut_from(text, at, text[at..end] + left)

  if at < end { copying_cuts_nothing(text, at + 1, end, left) }
}

pub proof fn only_cuts_lines(text: [u8], verbatim: [Text], at: Int, mode: Mode) {
  require 0 <= at <= text.size
  decreases (text.size - at, if mode.coming is none { 0 } else { 1 })
  claim is_cut_from(text, at, stripped_from(text, verbatim, at, mode))

  if mode.coming is some(body) and body.start <= at <= body.end <= text.size {
    only_cuts_lines(text, verbatim, body.end, Mode { ..mode, coming: none })
  } else if text.get(at) == '%' and at >= mode.printed_until {
    only_cuts_lines(text, verbatim, comment_end(text, at, mode.is_bbl), mode)
  } else if text.get(at) == '\\' {
    end = name_end(text, at + 1)
    name = text[at + 1..end]
    next = after_inline(text, name, end) else after_named(text, name, end)
    next_mode = mode.after(text, verbatim, name, end)
    only_cuts_lines(text, verbatim, next, next_mode)
    copying_cuts_nothing(text, at, next, stripped_from(text, verbatim, next, next_mode))
  } else if at < text.size {
    only_cuts_lines(text, verbatim, at + 1, mode)
  }
}

// The text has no command that prints its argument as it is, and no \end of an alltt or of a
// verbatim environment. Nor is it for biblatex, or a .bbl with a percent sign in an address.
pub spec fn has_no_verbatim(text: [u8], verbatim: [Text], is_bbl: Bool) -> Bool {
  not is_signed(text) and every at in 0..text.size {
    if text[at] == '%' {
      not (is_bbl and is_in_address(text, at))
    } else if text[at] == '\\' {
      not is_inline_command(text[at + 1..name_end(text, at + 1)])
        and not appears_at(text, `\end{alltt}`.bytes, at)
        and every listed in verbatim {
          not appears_at(text, end_command(listed.bytes), at)
            and not appears_at(text, end_command(listed.bytes + ['*']), at)
        }
    }
  }
}

spec fn is_inline_command(name: [u8]) -> Bool {
  name == "verb"
    or name == "Verb"
    or name == "url"
    or name == "nolinkurl"
    or name == "href"
    or name == "path"
    or name == "lstinline"
    or name == "mintinline"
}

// Each percent sign is the last thing on its line, unless it comes straight after a backslash.
pub spec fn has_no_comments(text: [u8]) -> Bool {
  every i in 0..text.size - 1 {
    if text[i] == '%' and text.get(i - 1) != '\\' { is_line_end(text[i + 1]) }
  }
}

pub proof fn leaves_no_comments(text: [u8], verbatim: [Text], at: Int, mode: Mode) {
  require 0 <= at <= text.size,
    mode.coming is none,
    mode.printed_until == 0,
    has_no_verbatim(text, verbatim, mode.is_bbl)
  decreases text.size - at
  claim has_no_comments(stripped_from(text, verbatim, at, mode))
  claim stripped_from(text, verbatim, at, mode).get(0) == text.get(at)

  if text.get(at) == '%' {
    leaves_no_comments(text, verbatim, line_end(text, at + 1), mode)
  } else if text.get(at) == '\\' {
    end = name_end(text, at + 1)
    name = text[at + 1..end]
    next_mode = mode.after(text, verbatim, name, end)
    leaves_no_comments(text, verbatim, after_named(text, name, end), next_mode)
  } else if at < text.size {
    leaves_no_comments(text, verbatim, at + 1, mode)
  }
}
