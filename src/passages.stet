// Finds the private passages in TeX source that still has its comments.
import json { Json }
import ./definitions { Definitions }
import ./endings { Endings }
import ./insides { Openers }
import ./lookahead
import ./note_lines { NoteLines }
import ./paper_settings { Settings }
import ./passages_spec { are_in_order }
import ./paths
import ./tex { Span }

pub type Kind = skipped | ending | note
pub Kind is Json

// An unclear passage blocks the paper, and is cut only so that nothing in it is followed.
pub data Passage {
  kind: Kind,
  span: Span,              // The text that goes.
  is_alone: Bool = false,  // It's a note that goes with its whole lines, which its span takes in.
  is_unclear: Bool = false,
  line: Size = 0,
  last_line: Size = 0,
}

// Returns the passages of the TeX file at `path`, in the order of its text.
pub fn find(settings: Settings, path: Str, text: [u8]) -> List<Passage> {
  claim are_in_order(result, text.size)

  if is_package(path) { return [] }
  (openers, is_bbl) = (Openers(settings), paths.has_bbl_extension(path))
  var scanner = tex.Scanner(text, settings.verbatim, is_bbl), found = List<Passage>()
  var endings = Endings(text), definitions = Definitions(text), note_lines = NoteLines(text)
  while scanner.seek() is some(at) and at < endings.read().size {
    invariant are_in_order(found, min(scanner.at, endings.read().size))

    endings.move_to(at)
    match text[at] {
      '%' => {
        _ = scanner.next()
        note_lines.pass_comment(Span { start: at, end: scanner.at })
      }
      '{' | '}' => {
        if text[at] == '{' { endings.open_brace() } else { endings.close_brace() }
        scanner.skip_to(at + 1)
      }
      else => {
        read = endings.read()
        name = lookahead.name_at(read, at)
        is_used = not definitions.names(at)
        if is_used and openers.passage_at(read, name, endings.is_in_braces()) is some(opened) {
          is_environment = text[name.start..name.end] == "begin"
          untaken = Span { start: found.last()?.span.end else 0, end: read.size }
          passage = note_lines.fit(opened, is_environment, untaken)
          found.push(passage)
          scanner.skip_to(passage.span.end)
        } else {
          if is_used and settings.cut_unprinted { endings.obey(name) }
          definitions.pass_command(name)
          _ = scanner.next()
        }
      }
    }
  }

  if endings.finish(is_bbl) is some(ending) { add_ending(edit found, ending) }
  number_lines(text, edit found)
  found
}

// The text after an unclear ending was read too, so the ending takes in the passages found there.
fn add_ending(edit found: List<Passage>, ending: Passage) {
  proved require are_in_order(found, ending.span.end)
  claim are_in_order(found, ending.span.end)

  var start = ending.span.start
  while found.last() is some(last) and last.span.end > start {
    start = min(start, last.span.start)
    _ = found.pop()
  }

  found.push(Passage { ..ending, span: Span { start, end: ending.span.end } })
}

fn is_package(path: Str) -> Bool {
  [".sty", ".cls"].any(extension => path.lower_ascii().ends_with(extension))
}

fn number_lines(text: [u8], edit passages: List<Passage>) {
  claim passages.size == (old passages).size
  claim every at, passage in passages { passage.span == (old passages)[at].span }

  var line = 1, counted = 0
  for edit passage in passages {
    passage.line = line + tex.count_line_ends(text[counted..passage.span.start])
    line = passage.line + tex.count_line_ends(text[passage.span.start..passage.span.end])

    // No line follows a file's last line end.
    is_past_last = passage.kind is :ending and text.last() is some('\r' | '\n')
    passage.last_line = if is_past_last { line - 1 } else { line }
    counted = passage.span.end
  }
}
