// Finds the comments and commands in TeX source. It works on bytes, since older papers aren't
// UTF-8.
import ./percent_signs { PercentSigns }
import ./tex_spec { Body, Mode }

pub data Span { start: Size, end: Size } where start <= end

// A comment's span is the text that its percent sign hides, which is none in a .bbl's address. A
// command's is the name after its backslash.
pub type Token = comment(Span) | command(Span)

pub const line_ends = ascii_set("\r\n")
const backslashes = ascii_set(`\`)
const token_starts = ascii_set(`\%`)
pub const marks = ascii_set(`\%{}`)
pub const letters = ascii_set_where(byte => byte.is_letter())
pub const name_bytes = ascii_set_where(byte => byte.is_letter() or byte == '@')
const brace_or_line_end = ascii_set("\{}\r\n")

// Deeper braces count as never closed, so that a text of unclosed ones isn't read over and over.
pub const max_depth = 16

// Passes over text that's printed as it is, where a percent sign or a backslash means nothing. Such
// text counts only if it's closed, so that a stray \verb can't hide the comments that follow it.
pub type Scanner {
  pub readonly text: [u8],
  pub readonly at: Size,
  environments: List<Text>,  // The verbatim environments that may still have an \end.
  listing: Span?,            // The body of one whose options are being read.
  is_wrapper: Bool,          // An environment that wraps a verbatim one is being defined.
  is_stripped: Bool,         // The comments are gone, so every percent sign is text.
  // The last alltt ends here. A percent sign inside it is text, though commands still count.
  pub readonly alltt_until: Size,
  percent_signs: PercentSigns,
  verbatim: ProofOnly<List<Text>>,
}
  claim @at <= @text.size and @percent_signs.text == @text
  claim @alltt_until == 0 or @text.get(@alltt_until) == '\\'
  claim if @listing is some(body) {
    body.start < body.end <= @text.size
      and tex_spec.is_line_end(@text[body.start])
      and @at <= body.start + 1
  }

  // Forgetting the environments that have no \end changes no answer.
  claim every name in @environments { tex_spec.is_verbatim(@verbatim, name.bytes) }
  claim every name in @verbatim {
    is_remembered(@text, @at, @environments, name.bytes)
      and is_remembered(@text, @at, @environments, name.bytes + ['*'])
  }

spec fn is_remembered(text: [u8], at: Int, environments: [Text], name: [u8]) -> Bool {
  (any known in environments { known.bytes == name }) or never_ends(text, at, name)
}

// No \begin{name} from `at` on has an \end.
spec fn never_ends(text: [u8], at: Int, name: [u8]) -> Bool {
  every close in max(at, 0)..text.size {
    if text[close] == '}' { tex_spec.environment_end(text, name, close + 1) == text.size }
  }
}

spec fn Scanner.mode(self) -> Mode {
  coming: Body? = if @listing is some(body) {
    Body { start: body.start, end: body.end }
  } else {
    none
  }

  Mode {
    coming,
    is_wrapper: @is_wrapper,
    printed_until: if @is_stripped { @text.size } else { @alltt_until },
    is_bbl: @percent_signs.is_bbl,
  }
}

// What stripping has to leave of the text that hasn't been read.
spec fn Scanner.rest(self) -> [u8] { tex_spec.stripped_from(@text, @verbatim, @at, @mode()) }

pub fn Scanner.new(text: [u8], verbatim: [Text], is_bbl: Bool) -> Scanner {
  claim result.text == text and result.at == tex_spec.signature_end(text)
  claim text[..result.at] + result.rest() == tex_spec.stripped(text, verbatim, is_bbl)

  environments = verbatim.map(name => "{name}*") + verbatim
  Scanner {
    text,
    at: signature_end(text),
    environments,
    listing: none,
    is_wrapper: false,
    is_stripped: false,
    alltt_until: 0,
    percent_signs: PercentSigns(text, is_bbl),
    verbatim: proof_only(verbatim),
  }
}

// For a text whose comments are gone, so that no percent sign that stripping kept can hide a
// command.
pub fn Scanner.of_stripped(text: [u8], verbatim: [Text]) -> Scanner {
  claim result.text == text

  Scanner { ..Scanner(text, verbatim, false), is_stripped: true }
}

// Where the first line starts, which is after any UTF-8 byte-order mark.
pub fn text_start(text: [u8]) -> Size {
  claim result == tex_spec.text_start(text)

  if text.starts_with([0xef, 0xbb, 0xbf]) { 3 } else { 0 }
}

// A .bbl that's made for biblatex starts with these two comments, and is refused without them.
const signature = "% $ biblatex auxiliary file $"
const version_start = "% $ biblatex bbl format version "
const version_bytes = ascii_set("0123456789.")

fn is_signed(text: [u8]) -> Bool {
  claim result == tex_spec.is_signed(text)

  start = text_start(text)
  text[start..].starts_with(signature) and text.get(start + signature.size) is some('\r' | '\n')
}

// Where the text of those comments ends, or 0 if the file doesn't have them.
fn signature_end(text: [u8]) -> Size {
  claim result == tex_spec.signature_end(text)

  if not is_signed(text) { return 0 }
  first_end = text_start(text) + signature.size
  second = next_line(text, first_end)
  if not text[second..].starts_with(version_start) { return first_end }
  number_end = text.skip(second + version_start.size, version_bytes)
  end = line_end(text, number_end)
  if text[number_end..end] == " $" { end } else { first_end }
}

pub fn Scanner.next(edit self) -> Token? {
  claim @text == old @text and old @at <= @at
  claim match result {
    none => (old self).rest() == @text[old @at..]
    some(:comment(span)) => old @at <= span.start
      and span.end == @at
      and (old self).rest() == @text[old @at..span.start] + @rest()
    some(:command(span)) => old @at < span.start
      and @text[span.start - 1] == '\\'
      and span.end <= @at
      and (old self).rest() == @text[old @at..@at] + @rest()
  }

  var mark = @next_mark(@at)
  if @listing is some(body) and mark >= body.start {
    proof tex_spec.prose_is_kept(@text, @verbatim, @at, max(@at, body.start), @mode())
    mark = @next_mark(body.end)
    @listing = none
    proof tex_spec.prose_is_kept(@text, @verbatim, body.end, mark, @mode())
  } else {
    proof tex_spec.prose_is_kept(@text, @verbatim, @at, mark, @mode())
  }

  prove (old self).rest()
    == @text[@at..mark] + tex_spec.stripped_from(@text, @verbatim, mark, @mode())
  start = mark + 1
  if try @text.get(mark) == '%' {
    @at = @percent_signs.hidden_until(mark)
    return :comment(Span { start, end: @at })
  }

  end = name_end(@text, start)
  @at = end
  name = @text[start..end]
  if name == "begin" {
    if opens_alltt(@text, end) { @begin_alltt() } else if not @is_wrapper { @begin_environment() }
  } else if name == "VerbatimEnvironment" {
    @is_wrapper = true
  } else if name.starts_with("end") {
    @is_wrapper = false
  } else {
    @at = after_use(@text, name, end)
  }

  prove (old self).rest() == @text[old @at..@at] + @rest() by { cases @is_stripped }
  :command(Span { start, end })
}

// Moves on to the next command, comment or brace that's outside alltt and verbatim text, and
// returns where it is. The caller then reads it with `next`, or passes it with `skip_to`.
pub fn Scanner.seek(edit self) -> Size? {
  claim @text == old @text and old @at <= @at
  claim if result is some(mark) { mark == @at and mark < @text.size }

  loop {
    mark = @at + try @text[@at..].find_in(marks)
    if @listing is some(body) and mark >= body.start {
      @skip_to(body.end)
      continue
    }

    @at = mark
    if not @is_printed(mark) { return mark }
    if @text[mark] == '\\' { _ = @next() } else { @at += 1 }
  }
}

// Passes over text without obeying it. If that reaches into a listing, the rest of that goes too.
pub fn Scanner.skip_to(edit self, end: Size) {
  require @at <= end <= @text.size

  if @listing is some(body) and end > body.start {
    @listing = none
    @at = max(end, body.end)
  } else {
    @at = end
  }
}

// Returns whether a percent sign at `at` is only text.
fn Scanner.is_printed(self, at: Size) -> Bool { @is_stripped or at < @alltt_until }

// Returns where the next command or comment starts, or else the end of the text.
fn Scanner.next_mark(self, from: Size) -> Size {
  from + @text[from..].find_in_or_end(if @is_printed(from) { backslashes } else { token_starts })
}

fn Scanner.begin_alltt(edit self) {
  proved require tex_spec.opens_alltt(@text, @at)
  claim @text == old @text and @verbatim == old @verbatim and @at == old @at
  claim @mode() == (old self).mode().after(@text, @verbatim, "begin".bytes, @at)

  if @is_wrapper or @listing is not none or @is_printed(@at) { return }
  @alltt_until = alltt_end(@text, @at) else return
}

pub fn opens_alltt(text: [u8], at: Size) -> Bool {
  require at <= text.size
  claim result == tex_spec.opens_alltt(text, at)

  text[text.skip(at, " ")..].starts_with(`{alltt}`)
}

// Returns where the \end is of the alltt whose \begin ends at `at`. Returns none if it has no \end
// before the next alltt, or if this is a definition that only opens one.
fn alltt_end(text: [u8], at: Size) -> Size? {
  require at <= text.size
  claim result == tex_spec.alltt_end(text, at)

  own = text[..next_alltt(text, at)]
  printed = try read_alltt(own, at, false)
  if printed.has_stray_brace { return none }

  // A definition's comments could hide its closing brace from that reading. Without them, its \end
  // is in the braces of a second body, as in {\begin{alltt}}{\end{alltt}}.
  is_definition =
    read_alltt(own, at, true) is some(code) and code.has_stray_brace and code.depth > 0
  if is_definition { none } else { printed.end }
}

fn next_alltt(text: [u8], from: Size) -> Size {
  require from <= text.size
  claim result == tex_spec.next_alltt(text, from)

  for at in from..text.size {
    if text[at..].starts_with(`\begin`) and opens_alltt(text, at + 6) { return at }
  }

  text.size
}

// `depth` braces are open at the \end. A stray brace is a } before it that closes nothing.
data Reading { end: Size, depth: Int, has_stray_brace: Bool }

// Reads as far as \end{alltt}, and returns none if there isn't one.
fn read_alltt(text: [u8], from: Size, has_comments: Bool) -> Reading? {
  require from <= text.size
  claim match tex_spec.alltt_reading(text, from, has_comments, 0, false) {
    none => result is none
    some(reading) => result is some(found)
      and found.end == reading.end
      and found.depth == reading.depth
      and found.has_stray_brace == reading.has_stray_brace
  }

  var at = from, depth = 0, has_stray_brace = false
  while text.get(at) is some(byte) {
    invariant 0 <= depth <= at <= text.size
    invariant tex_spec.alltt_reading(text, at, has_comments, depth, has_stray_brace)
      == tex_spec.alltt_reading(text, from, has_comments, 0, false)

    if text[at..].starts_with(`\end{alltt}`) { return Reading { end: at, depth, has_stray_brace } }
    at += 1
    match byte {
      '{' => depth += 1
      '}' if depth == 0 => has_stray_brace = true
      '}' => depth -= 1
      '%' if has_comments => at = line_end(text, at)
      '\\' => {
        end = name_end(text, at)
        at = after_use(text, text[at..end], end)
      }
      else => {}
    }
  }

  none
}

// A name is a run of letters, or else one other character, as in \% and \\.
pub fn name_end(text: [u8], start: Size) -> Size {
  require start <= text.size
  claim result == tex_spec.name_end(text, start)

  max(text.skip(start, letters), min(start + 1, text.size))
}

// Passes over whatever comes after a command's name and isn't read as TeX.
fn after_use(text: [u8], command: [u8], at: Size) -> Size {
  inline_verbatim_end(text, command, at) else after_named(text, command, at)
}

fn Scanner.begin_environment(edit self) {
  claim @text == old @text and @verbatim == old @verbatim and old @at <= @at
  claim @is_wrapper == old @is_wrapper
    and @alltt_until == old @alltt_until
    and @is_stripped == old @is_stripped
  claim @percent_signs.is_bbl == old @percent_signs.is_bbl
  claim if old @listing is not none { @at == old @at and @listing == old @listing }
  claim if old @listing is none {
    tex_spec.stripped_from(@text, @verbatim, old @at, Mode {
      ..@mode(),
      coming: tex_spec.body_after(@text, @verbatim, old @at),
    }) == @text[old @at..@at] + @rest()
  }

  if @listing is not none { return }
  open = @text.skip(@at, " ")
  after = group_end(@text, open) else return
  name = @text[open + 1..after - 1]
  known = @environments.find_where(each_name => each_name.bytes == name) else return

  // LaTeX's own environment prints the rest of its first line. The others have options there, which
  // a comment may follow.
  has_options = name != "verbatim" and name != "verbatim*"

  // A closing brace means that this is the body of a macro, as in \def\code{\begin{verbatim}}.
  next = if has_options { after_opening(@text, after) } else { after }
  if @text.get(next) == '}' { return }
  size = @text[after..].find_bytes(concat([`\end{`, name, "}"])) else {
    prove never_ends(@text, @at, name)
    _ = @environments.swap_remove(known)
    return
  }

  end = after + size
  start = if has_options { body_start(@text[..end], name, after) } else { end }
  prove end == tex_spec.environment_end(@text, name, after) and end < @text.size
  prove tex_spec.body_after(@text, @verbatim, @at)
    == Body { start: if start < end { start } else { @at }, end }
  if start < end { @listing = Span { start, end } } else { @at = end }
}

// Passes over [options]{language} and spaces, as far as they're on one line.
fn after_opening(text: [u8], at: Size) -> Size {
  require at <= text.size
  claim result == tex_spec.after_opening(text, at)

  options_end = after_options(text, text.skip(at, " "))
  text.skip(group_end(text, options_end) else options_end, " ")
}

// Returns the end of the line on which a listing's arguments end, or else of its first line. `text`
// stops at the listing's \end, so that no text is read for two listings.
fn body_start(text: [u8], name: [u8], at: Size) -> Size {
  require at <= text.size
  claim result == tex_spec.body_start(text, name, at)

  start = line_end(text, after_arguments(text, name, at))
  if start < text.size { start } else { line_end(text, at) }
}

// Passes over an environment's [options]{language}, either of which may be left out.
fn after_arguments(text: [u8], name: [u8], at: Size) -> Size {
  require at <= text.size
  claim result == tex_spec.after_arguments(text, name, at)

  // Only minted has to have an argument, so only it looks for one on a later line.
  is_minted = name == "minted"
  options_end = argument_end(text, after_gap(text, at, is_minted), '[', ']', true) else at
  language = if is_minted { after_gap(text, options_end, true) } else { options_end }
  argument_end(text, language, '{', '}', true) else options_end
}

// Passes over blanks and comments. A comment hides the end of its line.
fn after_gap(text: [u8], from: Size, crosses_lines: Bool) -> Size {
  require from <= text.size
  claim result == tex_spec.after_gap(text, from, crosses_lines)

  var at = from
  while text.get(at) is some(byte) {
    invariant tex_spec.after_gap(text, at, crosses_lines)
      == tex_spec.after_gap(text, from, crosses_lines)

    if byte == '%' {
      at = next_line(text, at + 1)
    } else if byte is ' ' | '\t' or (crosses_lines and line_ends.has(byte)) {
      at += 1
    } else {
      break
    }
  }

  at
}

// The end of an argument as TeX reads it, with its comments, escapes and inner braces.
fn argument_end(text: [u8], open: Size, opener: u8, closer: u8, crosses_lines: Bool) -> Size? {
  claim result == tex_spec.after_argument(text, open, opener, closer, crosses_lines)

  if text.get(open) != opener { return none }
  var at = open + 1, depth = 0
  while text.get(at) is some(byte) {
    invariant at <= text.size and 0 <= depth <= max_depth
    invariant tex_spec.argument_end(text, at, closer, crosses_lines, depth)
      == tex_spec.argument_end(text, open + 1, closer, crosses_lines, 0)

    at += 1
    match byte {
      '%' | '\r' | '\n' if not crosses_lines => return none
      _ if byte == closer and depth == 0 => return at
      '[' | '}' if depth == 0 => return none
      '{' if depth == max_depth => return none
      '{' => depth += 1
      '}' => depth -= 1
      '%' => at = line_end(text, at)
      '\\' => if text.get(at) is some(next) and not line_ends.has(next) { at += 1 }
      else => {}
    }
  }

  none
}

// Passes over the commands that a definition names and doesn't use, as in \let\old=\input.
fn after_named(text: [u8], command: [u8], at: Size) -> Size {
  require at <= text.size
  claim result == tex_spec.after_named(text, command, at)

  if command == "let" { return after_command(text, after_command(text, at)) }
  if is_definer(command) { after_command(text, at) } else { at }
}

// definitions.stet knows these and a few more.
pub inline fn is_definer(command: [u8]) -> Bool {
  command is "def" | "gdef" | "edef" | "xdef" | "newcommand" | "renewcommand" | "providecommand"
    | "DeclareRobustCommand"
}

fn after_command(text: [u8], at: Size) -> Size {
  require at <= text.size
  claim result == tex_spec.after_command(text, at)

  backslash = text.skip(at, ascii_set(" *="))
  if text.get(backslash) != '\\' { return at }
  end = text.skip(backslash + 1, name_bytes)
  if end > backslash + 1 { end } else { at }
}

// Returns where a command's argument ends, if it's one that is printed as it is.
fn inline_verbatim_end(text: [u8], command: [u8], at: Size) -> Size? {
  require at <= text.size
  claim result == tex_spec.after_inline(text, command, at)

  match command {
    // This is how biblatex is given a field such as a URL.
    "verb" | "lverb" if text.get(at) == ' ' and is_signed(text) => line_end(text, at)
    "verb" => delimited_end(text, if text.get(at) == '*' { at + 1 } else { at })
    "Verb" => {
      bar = after_options(text, if text.get(at) == '*' { at + 1 } else { at })
      if text.get(bar) == '|' { delimited_end(text, bar) } else { none }
    }
    "path" if text.get(at) == '|' => delimited_end(text, at)
    "url" if text.get(at) is some('|' | '!' | '+') => delimited_end(text, at)
    "url" | "nolinkurl" | "href" | "path" =>
      group_end(text, text.skip(after_options(text, at), " "))
    "lstinline" => code_end(text, after_options(text, at))
    "mintinline" => code_end(text, try group_end(text, after_options(text, at)))
    else => none
  }
}

// The end of |…| or {…} on one line. Code may have paired braces inside, and has no escapes.
fn code_end(text: [u8], at: Size) -> Size? {
  claim result == tex_spec.after_code(text, at)

  if text.get(at) != '{' { return delimited_end(text, at) }
  var depth = 0
  for i in at + 1..text.size {
    invariant 0 <= depth <= max_depth

    match text[i] {
      '}' if depth == 0 => return i + 1
      '{' if depth == max_depth => return none
      '{' => depth += 1
      '}' => depth -= 1
      '\r' | '\n' => return none
      else => {}
    }
  }

  none
}

// The end of |…| on one line. A space or a brace after \verb means that it's being defined or
// named.
fn delimited_end(text: [u8], at: Size) -> Size? {
  claim result == tex_spec.after_delimiters(text, at)

  delimiter = try text.get(at)
  if delimiter.is_space() or delimiter == '}' { return none }
  stop = at + 1 + try text[at + 1..].find_where(byte => byte == delimiter or line_ends.has(byte))
  if text[stop] == delimiter { stop + 1 } else { none }
}

// The end of {…} on one line, with no braces inside.
pub fn group_end(text: [u8], at: Size) -> Size? {
  claim result == tex_spec.after_braces(text, at)

  if text.get(at) != '{' { return none }
  stop = at + 1 + try text[at + 1..].find_in(brace_or_line_end)
  if text[stop] == '}' { stop + 1 } else { none }
}

// Passes over [options], if they're on one line.
pub fn after_options(text: [u8], at: Size) -> Size {
  argument_end(text, at, '[', ']', false) else at
}

pub fn line_end(text: [u8], from: Size) -> Size {
  require from <= text.size
  claim result == tex_spec.line_end(text, from)

  from + text[from..].find_in_or_end(line_ends)
}

// Where the line after this one starts, or else the end of the text.
pub fn next_line(text: [u8], from: Size) -> Size {
  end = line_end(text, from)
  if text[end..].starts_with("\r\n") { end + 2 } else { min(end + 1, text.size) }
}

// A line ends with LF, CR LF or CR.
pub fn count_line_ends(text: [u8]) -> Int {
  var count = 0
  for at, byte in text {
    if byte == '\n' or (byte == '\r' and text.get(at + 1) != '\n') { count += 1 }
  }

  count
}

// Removes what each comment says. Its percent sign stays, because that also swallows the end of the
// line, so removing it would print a space or start a paragraph. Lines keep their numbers.
pub fn strip_comments(text: [u8], verbatim: [Text], is_bbl: Bool) -> List<u8> {
  claim result == tex_spec.stripped(text, verbatim, is_bbl)
  claim tex_spec.is_cut_from(text, 0, result) by {
    tex_spec.only_cuts_lines(
      text,
      verbatim,
      tex_spec.signature_end(text),
      tex_spec.at_first(is_bbl),
    )
    tex_spec.copying_cuts_nothing(
      text,
      0,
      tex_spec.signature_end(text),
      tex_spec.stripped_from(
        text,
        verbatim,
        tex_spec.signature_end(text),
        tex_spec.at_first(is_bbl),
      ),
    )
  }

  claim if tex_spec.has_no_verbatim(text, verbatim, is_bbl) {
    tex_spec.has_no_comments(result)
  } by {
    tex_spec.leaves_no_comments(text, verbatim, 0, tex_spec.at_first(is_bbl))
  }

  var scanner = Scanner(text, verbatim, is_bbl), stripped = List<u8>(), copied = 0
  while scanner.next() is some(token) {
    invariant scanner.text == text and copied <= scanner.at
    invariant stripped + text[copied..scanner.at] + scanner.rest()
      == tex_spec.stripped(text, verbatim, is_bbl)

    if token is :comment(comment) {
      stripped.extend(text[copied..comment.start])
      copied = comment.end
    }
  }

  stripped.extend(text[copied..])
  stripped
}
