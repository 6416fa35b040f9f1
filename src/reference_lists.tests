// Gathers generated reference lists. The models share no code with the program.
import ./helpers { flattened, with_notes }

// What's submitted of the file at `path`, which the main file names by `command`.
fn submitted(command: Str, path: Str, text: Str) -> Text {
  flattened([("main.tex", "{command}\{{path}}"), (path, text), ("a/b.tex", "")], with_notes)[1].1
}

table Piece  | text: Str {
  percent    | "%"
  code       | "%3C"
  small_code | "%af"
  digit      | "9"
  capital    | "F"
  no_digit   | "g"
  open       | `{`
  close      | "}"
  space      | " "
  tab        | "\t"
  newline    | "\n"
  return_key | "\r"
}

fn is_address(after_percent: Str) -> Bool {
  word = after_percent.split_in(ascii_set(" \t\r\n")).first() else ""
  word.has('}')
    and word.size > 2
    and word.bytes[..2].all(byte => "0123456789abcdefABCDEF".has(byte))
}

test "a percent sign is text just where it's in a .bbl, before two digits and then a brace" (
  pieces: List<Piece>,
) {
  text = pieces.map(piece => piece.text).join("")
  for (path, is_bbl) in [("a/refs.bbl", true), ("a.bbl/refs.tex", false), ("a/refsbbl", false)] {
    var expected = List<u8>(), is_comment = false
    for at, byte in text.bytes {
      if byte == '\n' or byte == '\r' { is_comment = false }
      if is_comment { continue }
      expected.push(byte)
      is_comment = byte == '%' and not (is_bbl and is_address(text[at + 1..]))
    }

    expect submitted(`\input`, path, text).bytes == expected
    expect submitted(`\addbibresource`, path, text).bytes == expected
  }
}

// What a style writes before an address.
table Opening | text: Str {
  doi         | `\doi{`
  burl        | `\burl{`
  eprint      | `\Eprint {`
  next_line   | "\\href\n  \{"
  url         | `\url{`
  nested      | `\bibinfo{doi}{`
}

table Step | text: Str {
  host     | "https://a.org/"
  code     | "%3C"
  small    | "%7e"
  word     | "knots"
}

// What may follow an address, even on its line.
table Other | original: Str         | submitted: Str {
  word      | ". Knots"             | ". Knots"
  newline   | "\n."                 | "\n."
  comment   | "% secret}\n."        | "%\n."
  dated     | "%20 secret}\n."      | "%\n."
  note      | `\todo{secret}`       | `{}`
  skipped   | `\iffalse secret\fi.` | `\iffalse\fi.`
  reference | `\input{a/b}`         | `\input{b.tex}`
}

type Part = address(Opening, List<Step>) | other(Other)

test "any .bbl keeps its addresses, and what follows them is read as usual" (
  parts: List<Part>,
  scraps: Step?,
) {
  var original = "a", expected = "a"
  for part in parts {
    match part {
      :address(opening, steps) => {
        address = "{opening.text}{steps.map(step => step.text).join("")}}"
        original.add(address)
        expected.add(address)
      }
      :other(other) => {
        original.add(other.original)
        expected.add(other.submitted)
      }
    }
  }

  if scraps is some(step) {
    original.add("\\endinput\n{step.text}} secret")
    expected.add("\\endinput\n")
  }

  expect submitted(`\input`, "refs.bbl", original) == expected
}

test "a long address is read just a few times" {
  text = "{"%20".repeat(1_000_000)}}"
  expect submitted(each(`\input`, `\addbibresource`), "refs.bbl", "{text}% secret") == "{text}%"
}

test "inside a passage, any percent sign hides the rest of its line, as it does from TeX" {
  expect submitted(`\input`, "refs.bbl", "a\\todo\{b%20}\nsecret}") == "a%\n\{}"
}
