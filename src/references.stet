// Finds where a TeX file names other files. The file's comments have to be stripped first.
import ./arguments
import ./paper_settings { Settings }
import ./tex { Span }

// One path, as it's written. If the argument can't be read, the span has a character that no path
// may have, so the reference is reported and not silently dropped.
pub data Reference { command: Size, span: Span, line: Size }  // `command` indexes the settings'.

pub data TooMany {}

// The references don't overlap, and none goes past `end`.
pub spec fn are_in_order(found: [Reference], end: Int) -> Bool {
  (every reference in found { reference.span.end <= end })
    and every i in 1..found.size { found[i - 1].span.end <= found[i].span.start }
}

// Each reference takes a backslash or a comma, so a text can't have more than this.
pub spec fn most_in(text: [u8]) -> Int { text.count(byte => byte == '\\' or byte == ',') }

// Returns the references in the order of the text. Fails if there are more than `limit`.
pub fn find(text: [u8], settings: Settings, limit: Int) -> List<Reference> {
  claim if succeeds {
    are_in_order(result, text.size) and result.size <= most_in(text)
  }

  claim if succeeds {
    every reference in result { reference.command < settings.commands.size }
  }

  claim if fails { most_in(text) > limit }

  var scanner = tex.Scanner.of_stripped(text, settings.verbatim), found = List<Reference>()
  var read_until = 0, line = 1, counted = 0
  spec var done = 0
  while scanner.next() is some(token) {
    invariant scanner.text == text and 0 <= done <= read_until and done <= text.size
    invariant are_in_order(found, done) and found.size <= most_in(text[..done])

    :command(name) = token else continue
    if name.start <= read_until { continue }
    command = settings.find_command(text[name.start..name.end]) else continue
    argument = arguments.of_reference(text, name, settings) else continue
    read_until = argument.end
    line += tex.count_line_ends(text[counted..name.start])
    counted = name.start
    proof counts_argument(text, done, name.start - 1, argument.start, argument.end)
    spans = paths_in(text, argument, settings.commands[command].takes_list, limit - found.size)
    for at, span in spans {
      invariant are_in_order(found, if at == 0 { done } else { spans[at - 1].end })

      found.push(Reference { command, span, line })
    }

    spec done = argument.end
  }

  found
}

pub fn has_any(text: [u8], settings: Settings) -> Bool {
  // With a limit of 0, the search fails at the first reference, and reads no further.
  _ = find(text, settings, limit: 0) catch TooMany(_) { return true }
  false
}

// A command that's in the text, for those whose arguments aren't rewritten.
pub data Use { name: Span, line: Size }

// Returns each place where one of these commands is, in the order of the text.
pub fn uses_of(text: [u8], settings: Settings, names: [Text]) -> List<Use> {
  // Most texts needn't be scanned.
  if not names.any(name => text.contains("\\{name}")) { return [] }
  var scanner = tex.Scanner.of_stripped(text, settings.verbatim)
  var found = List<Use>()
  var line = 1
  var counted = 0
  while scanner.next() is some(token) {
    :command(name) = token else continue
    if not names.any(wanted => wanted.bytes == text[name.start..name.end]) { continue }
    line += tex.count_line_ends(text[counted..name.start])
    counted = name.start
    found.push(Use { name, line })
  }

  found
}

// Returns each path in an argument, without the blanks around it. A list may have empty places.
// Fails if there are more than `room`.
fn paths_in(text: [u8], argument: Span, takes_list: Bool, room: Int) -> List<Span> {
  proved require argument.end <= text.size
  claim if succeeds {
    result.size <= 1 + commas_in(text[argument.start..argument.end])
      and are_within(result, argument.start, argument.end)
  }

  claim if fails { 1 + commas_in(text[argument.start..argument.end]) > room }

  var found = List<Span>(), start = argument.start
  while start <= argument.end {
    invariant argument.start <= start
      and are_within(found, argument.start, min(start, argument.end))
    invariant if start <= argument.end {
      found.size <= commas_in(text[argument.start..start])
    } else {
      found.size <= 1 + commas_in(text[argument.start..argument.end])
    }

    rest = text[start..argument.end]
    part = if takes_list { rest.cut(',').0 } else { rest }
    path_start = start + part.skip(0, arguments.blanks_and_percents)
    path = Span {
      start: path_start,
      end: path_start + part.trim_chars(arguments.blanks_and_percents).size,
    }

    if path.start < path.end or not takes_list {
      if found.size >= room { fail TooMany {} }
      found.push(path)
    }

    start += part.size + 1
  }

  found
}

spec fn commas_in(text: [u8]) -> Int { text.count(byte => byte == ',') }

spec fn are_within(spans: [Span], start: Int, end: Int) -> Bool {
  (every span in spans { start <= span.start and span.end <= end })
    and every i in 1..spans.size { spans[i - 1].end <= spans[i].start }
}

proof fn counts_argument(text: [u8], done: Int, backslash: Int, start: Int, end: Int) {
  require 0 <= done <= backslash <= start <= end <= text.size,
    backslash < end,
    text[backslash] == '\\'
  claim most_in(text[..done]) + 1 + commas_in(text[start..end]) <= most_in(text[..end])
  claim most_in(text[..end]) <= most_in(text)
}
