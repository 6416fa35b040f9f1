// Finds the private passages in TeX source that still has its comments.
import json { Json }
import ./comments
import ./endings { Endings }
import ./insides
import ./lookahead { after_optional, after_space, name_at, spaces }
import ./paper_settings { Settings }
import ./passages_spec { are_in_order }
import ./tex { Span }

pub type Kind = skipped | ending | note
pub Kind is Json

// An unclear passage blocks the paper, and is cut only so that nothing in it is followed.
pub data Passage {
  kind: Kind,
  span: Span,              // The text that goes.
  is_alone: Bool = false,  // It's a note that goes with its whole lines, which its span takes in.
  is_unclear: Bool = false,
  line: Size = 0,
  last_line: Size = 0,
}

// Returns the passages of the TeX file at `path`, in the order of its text.
pub fn find(settings: Settings, path: Str, text: [u8]) -> List<Passage> {
  claim are_in_order(result, text.size)

  if is_package(path) { return [] }
  arguments = insides.arguments_of(settings)
  is_bbl = comments.is_bbl(path)
  var scanner = tex.Scanner(text, settings.verbatim, is_bbl), found = List<Passage>()
  var endings = Endings(text), named: Size? = none
  var joined: Size? = none  // Where a line starts that a comment joins to the last text above.
  while scanner.seek() is some(at) and at < endings.read().size {
    invariant are_in_order(found, min(scanner.at, endings.read().size))

    endings.move_to(at)
    if text[at] == '%' {
      _ = scanner.next()
      joined = joined_by(text, Span { start: at, end: scanner.at }, joined)
      continue
    }

    if text[at] != '\\' {
      if text[at] == '{' { endings.open_brace() } else { endings.close_brace() }
      scanner.skip_to(at + 1)
      continue
    }

    name = name_at(endings.read(), at)
    if named != at {
      if insides.opened_by(settings, arguments, endings.read(), name, endings.is_in_braces())
          is some(opened) {
        var passage = with_blanks(endings.read(), found.last()?.span.end else 0, opened)
        if passage.is_alone and joined == passage.span.start {
          // A command's line end is all that parts two words, so it stays. An environment's
          // doesn't.
          is_command = text[name.start..name.end] != "begin"
          if is_command { passage = opened } else { joined = tex.next_line(text, passage.span.end) }
        }

        found.push(passage)
        scanner.skip_to(passage.span.end)
        continue
      }

      if settings.cut_unprinted { endings.obey(name) }
    }

    // A command that was in the last lookahead starts no other, so no text is read over and over.
    if named is none or named is some(last) and last < at { named = named_by(text, name) }
    _ = scanner.next()
  }

  if endings.finish(is_bbl) is some(ending) { add_ending(edit found, ending) }
  number_lines(text, edit found)
  found
}

// The text after an unclear ending was read too, so the ending takes in the passages found there.
fn add_ending(edit found: List<Passage>, ending: Passage) {
  proved require are_in_order(found, ending.span.end)
  claim are_in_order(found, ending.span.end)

  var start = ending.span.start
  while found.last() is some(last) and last.span.end > start {
    start = min(start, last.span.start)
    _ = found.pop()
  }

  found.push(Passage { ..ending, span: Span { start, end: ending.span.end } })
}

fn is_package(path: Str) -> Bool {
  [".sty", ".cls"].any(extension => path.lower_ascii().ends_with(extension))
}

fn number_lines(text: [u8], edit passages: List<Passage>) {
  claim passages.size == (old passages).size
  claim every at, passage in passages { passage.span == (old passages)[at].span }

  var line = 1, counted = 0
  for edit passage in passages {
    passage.line = line + tex.count_line_ends(text[counted..passage.span.start])
    line = passage.line + tex.count_line_ends(text[passage.span.start..passage.span.end])

    // No line follows a file's last line end.
    is_past_last = passage.kind is :ending and text.last() is some('\r' | '\n')
    passage.last_line = if is_past_last { line - 1 } else { line }
    counted = passage.span.end
  }
}

// Where the command is that the one called `name` defines or assigns, if it does. The scanner
// passes over such a command only in the simplest cases.
fn named_by(text: [u8], name: Span) -> Size? {
  match text[name.start..name.end] {
    "let" => after_optional(text, after_name(text, after_space(text, name.end)), '=')
    "def" | "gdef" | "edef" | "xdef" | "newcommand" | "renewcommand" | "providecommand"
      | "DeclareRobustCommand" | "newcommandx" | "renewcommandx" | "providecommandx"
      | "newrobustcmd" | "renewrobustcmd" | "providerobustcmd" =>
        after_optional(text, name.end, '*')
    other => if other.ends_with("DocumentCommand") { after_space(text, name.end) } else { none }
  }
}

// Passes over what a \let defines: a command, a \csname, a macro's parameter or one character.
fn after_name(text: [u8], at: Size) -> Size {
  if text.get(at) != '\\' { return min(text.skip(at, "#") + 1, text.size) }
  if text[at..].starts_with(`\csname`) {
    return text.size - (text[at..].cut_bytes(`\endcsname`).1?.size else 0)
  }

  max(text.skip(at + 1, tex.name_bytes), name_at(text, at).end)
}

// Widens a note to its whole lines, if it has only blanks beside it. Earlier passages end by
// `from`.
fn with_blanks(text: [u8], from: Size, passage: Passage) -> Passage {
  proved require from <= passage.span.start and passage.span.end <= text.size
  claim from <= result.span.start and passage.span.end <= result.span.end <= text.size

  if passage.kind is not :note { return passage }
  start = before_spaces(text, from, passage.span.start)
  end = text.skip(passage.span.end, spaces)
  is_alone = is_line_edge(text, start - 1) and is_line_edge(text, end)
  if is_alone { Passage { ..passage, span: Span { start, end }, is_alone } } else { passage }
}

// Where the spaces start that end at `at`, going back no further than `from`.
fn before_spaces(text: [u8], from: Size, at: Size) -> Size {
  require from <= at <= text.size
  claim from <= result <= at

  var start = at
  while start > from and spaces.has(text[start - 1]) { start -= 1 }
  start
}

// Returns where the next line starts, if this comment joins it to the last text above. It does if
// that text runs straight into it, or if it's alone on a line that was `joined` already.
fn joined_by(text: [u8], comment: Span, joined: Size?) -> Size? {
  if not is_line_edge(text, comment.end) { return none }  // It's part of a .bbl's address.
  start = before_spaces(text, 0, comment.start)
  is_alone = is_line_edge(text, start - 1) or start == tex.text_start(text)
  does_join = if is_alone { joined == start } else { start == comment.start }
  if does_join { tex.next_line(text, comment.end) } else { none }
}

fn is_line_edge(text: [u8], at: Int) -> Bool { text.get(at) is none | some('\r' | '\n') }
