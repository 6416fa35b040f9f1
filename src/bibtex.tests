fn stripped(text: Str) -> Text { strip_comments(text, is_bbl: false).utf8_lossy() }

test "comments between entries and between fields are stripped" {
  expect stripped("% dull \{ \"\n@book\{a, % wrong }\n year = 1} % unread\n")
    == "%\n@book\{a, %\n year = 1} %\n"
}

test "a percent sign in a value stays" {
  entry = each(
    `@misc{a, url = {http://a/b%20c}}`,
    `@misc{a, url = "http://a/b%20c"}`,
    `@misc (a, title = "1) {"} 5\% off", url = {a{b}%20})`,
  )

  expect stripped("{entry} % secret") == "{entry} %"
}

test "a percent sign in a value stays if the entry's type has more than letters" {
  entry = "@web_page\{k,\n  title = \{The 5\\% rule},\n  url = \{https://a.org/a%20b},\n}\n"
  expect stripped(entry) == entry
}

test "a stray quote or brace between entries hides no comment" {
  expect stripped("ann@example.org's \" \{\n% secret") == "ann@example.org's \" \{\n%"
}

test "a mistyped entry hides no later comment, and spoils no later value" {
  entry = each(
    `@misc{a, author = "M\"uller"}`,
    `@misc{a, title = "Knots}`,
    `@misc{a, title = {On {K}nots, year = 1}`,
    `@misc{a, title = Knots"}`,
    `@comment{`,
    `Write to ann@home`,
  )

  expect stripped("{entry}\n@misc\{b, % secret\n url = \"a%20b\"} % secret")
    == "{entry}\n@misc\{b, %\n url = \"a%20b\"} %"
}

test "a value that's never closed hides no comment" {
  opening = each(`@misc{a, title = {{{`, `@misc(a, title = "`)
  expect stripped("{opening} % secret\n@misc(b) % secret") == "{opening} %\n@misc(b) %"
}

test "values that are never closed are read just once" {
  text = "@a(" + each("=\{", "=\"\{").repeat(200_000)
  expect stripped("{text}% secret") == "{text}%"
}

// A generated bibliography is built from parts that are known to be values or comments, so nothing
// has to parse it to say what should be left.
table Filler | text: Str {
  word       | "a"
  percent    | "%20"
  newline    | "\n"
  at_sign    | "@misc("
  equals     | " = "
  bracket    | ")"
  quoted     | `{"%}`
  nested     | `{{%}a}`
  backslash  | `\`
}

type Gap = nothing | space | comment(words: List<Filler>, last: Stray, is_crlf: Bool)

table Stray | text: Str {
  open      | `{`
  close     | "}"
  quote     | `"`
  entry     | `@misc{a, b = {`
}

data Value { gap: Gap, is_quoted: Bool, parts: List<Filler> }
data Field { gap: Gap, first: Value, joined: Value?, end_gap: Gap }
data Entry { stray: Stray?, gap: Gap, is_round: Bool, preamble: Value?, fields: List<Field> }

type Written { original: Text = "", expected: Text = "" }

fn Written.keep(edit self, text: Str) {
  @original.add(text)
  @expected.add(text)
}

fn Written.add_gap(edit self, gap: Gap) {
  match gap {
    :nothing => {}
    :space => @keep(" \n")
    :comment(words, last, is_crlf) => {
      @keep("%")
      for word in words {
        if word is not :newline { @original.add(word.text) }
      }

      @original.add(last.text)
      @keep(if is_crlf { "\r\n" } else { "\n" })
    }
  }
}

fn Written.add_value(edit self, value: Value) {
  inside = value.parts.map(part => part.text).join("")
  @add_gap(value.gap)
  @keep(if value.is_quoted { "\"{inside}\"" } else { "\{{inside}}" })
}

fn Written.add_entry(edit self, entry: Entry) {
  if entry.stray is some(stray) and stray is not :entry { @keep("note = {stray.text}") }
  @add_gap(entry.gap)
  @keep(if entry.preamble is none { "@misc " } else { "@preamble" })
  @keep(if entry.is_round { "(" } else { `{` })
  if entry.preamble is some(value) { @add_value(value) } else { @keep("ann@home") }
  for field in entry.fields {
    @keep(",")
    @add_gap(field.gap)
    @keep("title =")
    @add_value(field.first)
    if field.joined is some(value) {
      @keep(" # jan #")
      @add_value(value)
    }

    @add_gap(field.end_gap)
  }

  @keep(if entry.is_round { ")" } else { "}" })
}

test "any bibliography loses every comment, and nothing else" (entries: List<Entry>, end: Gap) {
  var written = Written {}
  for entry in entries { written.add_entry(entry) }
  written.add_gap(end)
  expect stripped(written.original) == written.expected
}

// BibTeX takes any bytes for a type but these and control characters. It can't start with a digit.
const not_in_types = " \"#%'(),=\{}"

test "an entry keeps its values under any type that BibTeX accepts" (drawn: List<u8>, gap: Gap) {
  usable = drawn.filter(byte => byte > ' ' and not not_in_types.bytes.has(byte))
  first = usable.find_where(byte => not byte.is_digit()) else usable.size
  var written = Written {}
  written.add_gap(gap)
  for body in [`{k, url = {a%20b}}`, `(k, url = "a%20b")`] {
    (start, kind) = (written.original + "@", usable[first..])
    expect strip_comments(concat([start, kind, written.original, body, "% secret"]), is_bbl: false)
      == concat([written.expected, "@", kind, written.expected, body, "%"])
  }
}

test "each byte is part of a type just if BibTeX takes it for one" {
  byte = u8(each(0..256))
  if byte.is_space() or byte is '%' | '{' | '(' { return }
  (before, after) = each(("@", "a"), ("@ a", ""), ("@a_", "1 "), ("@a@", "-"))
  is_type =
    byte > ' ' and not not_in_types.bytes.has(byte) and not (before == "@" and byte.is_digit())
  start = concat([before, [byte], after, `{k, url = {a%`])
  expect strip_comments(concat([start, "20b}}"]), is_bbl: false)
    == concat([start, if is_type { "20b}}" } else { "" }])
}

test "words after an e-mail address open no entry" {
  text = "ann@example.org" + each(" ", "\n") + `says {x = {a %`
  expect stripped("{text} secret}}") == text
}
