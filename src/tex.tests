fn stripped(text: Str) -> Text {
  strip_comments(text, ["verbatim", "lstlisting", "minted"], is_bbl: false).utf8_lossy()
}

test "a comment loses its words, and keeps its percent sign and its line" {
  expect stripped("a % wrong?\n%% ask Bo\nb%c") == "a %\n%\nb%"
}

test "a comment ends at any kind of line end" {
  end = each("\n", "\r\n", "\r")
  expect stripped("a%x{end}b%y\\{end}c") == "a%{end}b%{end}c"
}

test "a percent sign is escaped by an odd number of backslashes" {
  expect stripped(`5\% of \\% x`) == `5\% of \\%`
  expect stripped(`\\\% of \\\\% x`) == `\\\% of \\\\%`
}

test "a percent sign that's printed as it is stays, and a comment after it goes" {
  printed = each(
    `\verb|5% a|`,
    `\verb*+%\+`,
    `\verb%a%`,
    `\url{http://a/b%20c}`,
    `\href {http://a/b%20c}{link}`,
    `\lstinline[style=c]!a % b!`,
    `\lstinline{a % b}`,
    `\mintinline{c}{a % b}`,
    `\mintinline{c}{if (n % 2) {a;}}`,
    `\lstinline[language={[ISO]C++}]|n % 2|`,
    `\url|http://a/b%20c|`,
    "\\begin\{verbatim}% a\n% b\n\\end\{verbatim}",
    "\\begin \{verbatim*}\n% b \\end\{verbatim} % c\n\\end\{verbatim*}",
    "\\begin\{lstlisting}[language=C]\na % b\n\\end\{lstlisting}",
    `\begin{lstlisting}a % b\end{lstlisting}`,
  )

  expect stripped("{printed} % secret") == "{printed} %"
}

test "a comment on a listing's first line is stripped" {
  expect stripped("\\begin\{lstlisting}[a] % secret\n% b\n\\end\{lstlisting}")
    == "\\begin\{lstlisting}[a] %\n% b\n\\end\{lstlisting}"
}

test "a comment is stripped from a listing's options that take several lines" {
  (name, before, after) = each(
    ("lstlisting", "[language=C,\n", "numbers=left]"),
    ("lstlisting", "%\n[language=C,", "]"),
    ("minted", "\n[\nframe=lines, ", "]\n\{python}"),
  )

  listing = "{after}\na % b\n\\end\{{name}}"
  expect stripped("\\begin\{{name}}{before}% caption=secret]\n{listing}")
    == "\\begin\{{name}}{before}%\n{listing}"
}

test "verbatim text that isn't closed hides no comment" {
  opening =
    each(`\verb|a`, `\url{a`, `\begin{verbatim}`, `\begin{lstlisting}`, `\let\v\verb`, `{\verb}`)
  expect stripped("{opening} % secret\n| } % secret") == "{opening} %\n| } %"
}

test "a macro that opens verbatim text hides no comment where it's defined" {
  definition = `\def\code{\begin{verbatim}}`
  expect stripped("{definition} % secret\n\\end\{verbatim}") == "{definition} %\n\\end\{verbatim}"
}

test "a macro that opens a listing with options or a language hides no comment" {
  opening = each(`\begin{minted}[fontsize=\small]`, `\begin{minted}{c}`, `\begin{minted}[a]{c}`)
  definition = `\newenvironment{code}{\VerbatimEnvironment` + opening + "}"
  expect stripped("{definition}\n% secret\n\{\\end\{minted}}")
    == "{definition}\n%\n\{\\end\{minted}}"
}

test "a macro that opens a listing hides no comment if it closes after a space, or on a later line" {
  (opening, closing) = each(
    (
      "\\newenvironment\{code}\{%\n\\VerbatimEnvironment\n\\begin\{minted}\{c}%\n}\{",
      `\end{minted}}`,
    ),
    (`\newcommand{\code}{\begin{lstlisting}[language=C] }`, `\begin{lstlisting}a\end{lstlisting}`),
  )

  expect stripped("{opening}\n% secret\n{closing}") == "{opening}\n%\n{closing}"
}

test "a verbatim command that's being defined or copied hides no comment" {
  definition = each(`\let\code\lstinline`, `\def\verb@font{\tt} `)
  expect stripped("{definition}%% secret, says bo@home") == "{definition}%"
}

test "a comment can't open verbatim text" {
  expect stripped("% \\begin\{verbatim}\n% secret\n% \\end\{verbatim}") == "%\n%\n%"
}

test "text that isn't UTF-8 is kept" {
  expect strip_comments([0xe9, '%', 0xe9, '\n', '\\'], [], is_bbl: false) == [0xe9, '%', '\n', '\\']
}

table Piece     | text: Str {
  percent       | "%"
  backslash     | `\`
  newline       | "\n"
  return_key    | "\r"
  word          | "a"
  space         | " "
  bar           | "|"
  open          | `{`
  close         | "}"
  open_bracket  | "["
  close_bracket | "]"
  verb          | `\verb`
  url           | `\url`
  inline_code   | `\lstinline`
  begin_plain   | `\begin{verbatim}`
  end_plain     | `\end{verbatim}`
  begin_listing | `\begin{lstlisting}`
  end_listing   | `\end{lstlisting}`
}

test "stripping only cuts lines short at a percent sign, and leaves nothing to strip" (
  pieces: List<Piece>,
) {
  text = pieces.map(piece => piece.text).join("")
  once = stripped(text)
  (before, after) = (text.split_in(line_ends), once.split_in(line_ends))
  expect before.size == after.size
  for i, line in after {
    expect line == before[i] or (before[i].starts_with(line) and line.ends_with("%"))
  }

  expect stripped(once) == once
}

test "without verbatim text, it agrees with a plain version" (pieces: List<Piece>) {
  text = pieces.filter(piece => piece.text.size == 1).map(piece => piece.text).join("")
  var expected = List<u8>(), is_escaped = false, is_comment = false
  for byte in text.bytes {
    if byte == '\n' or byte == '\r' { is_comment = false }
    if is_comment { continue }
    expected.push(byte)
    is_comment = byte == '%' and not is_escaped
    is_escaped = byte == '\\' and not is_escaped
  }

  expect stripped(text).bytes == expected
}

// A generated document is built from parts that are known to be verbatim text or comments, so
// nothing has to scan it to say what should be left.
table Prose | text: Str {
  word      | "a "
  newline   | "\n"
  escaped   | `\%`
  new_row   | `\\`
  math      | `$|x|$`
  group     | `{\bf[a]}`
  theorem   | `\begin{theorem}`
  mention   | `\let\v\verb `
  longer    | `\verbose `
  drawing   | `\path (a) |- (b);`
}

table Inline  | open: Str              | close: Str {
  verb        | `\verb|`               | "|"
  starred     | `\verb*+`              | "+"
  url         | `\url{`                | "}"
  no_link     | `\nolinkurl {`         | "}"
  href        | `\href[page=2]{`       | `}{link}`
  path        | `\path{`               | "}"
  code        | `\lstinline[style=c]!` | "!"
  braced      | `\lstinline{`          | "}"
  minted      | `\mintinline[a]{c}|`   | "|"
  barred_url  | `\url|`                | "|"
  plus_url    | `\url+`                | "+"
  fancy       | `\Verb|`               | "|"
  set_fancy   | `\Verb*[a={b]}]|`      | "|"
  barred_path | `\path|`               | "|"
}

// Code in braces may have more braces inside, and so may the options before it.
type Code = printed(Printed) | braced(List<Printed>) | twice_braced(List<Printed>)

fn printed_text(parts: [Printed]) -> Text { parts.map(part => part.text).join("") }

fn Code.text(self) -> Text {
  match self {
    :printed(part) => part.text
    :braced(parts) => "\{{printed_text(parts)}}"
    :twice_braced(parts) => "\{[\{{printed_text(parts)}}}"
  }
}

table Environment | title: Str   | options: Str {
  plain           | "verbatim"   | ""
  starred         | "verbatim*"  | ""
  listing         | "lstlisting" | "[language=C]"
  bare_listing    | "lstlisting" | ""
  minted          | "minted"     | `[linenos]{c}`
}

table Printed | text: Str {
  word        | "a "
  percent     | "%"
  backslash   | `\`
  verb        | `\verb`
}

table Definer | text: Str {
  def         | `\def`
  global      | `\gdef `
  renewed     | `\renewcommand*`
  replaced    | `\let`
  copied      | `\let\old`
  assigned    | `\let \@old = `
}

table Named | text: Str {
  verb      | `\verb`
  private   | `\verb@font`
  code      | `\lstinline`
  wrapper   | `\VerbatimEnvironment`
}

// What TeX passes over before an argument, and what it takes as part of a listing's options.
type Gap = space | newline | comment(List<Piece>)
type Option = gap(Gap) | setting(Setting)

table Setting | text: Str {
  plain       | "numbers=left,"
  dialect     | `language={[ISO]C},`
  escaped     | `caption=5\% \] \{,`
  nested      | `caption={a {b]} \\},`
}

// What an alltt may have. Its braces are paired on each line.
type Typed = word(TypedWord) | group(List<TypedWord>)

table TypedWord | text: Str {
  word          | "a "
  percent       | "%1"
  escaped       | `\} \{ \\end{alltt}`
  code          | `\verb|}\end{alltt}|`
  command       | `\textbf{5%}`
}

fn Typed.text(self) -> Text {
  match self {
    :word(typed) => typed.text
    :group(words) => "\{{words.map(typed => typed.text).join("")}}"
  }
}

// The two halves of a definition whose first opens alltt, and whose second closes it.
table Halves  | opening: Str           | between: Str {
  environment | `\newenvironment{gp}{` | `}{`
  macros      | `\def\gp{\small`       | `}\def\endgp{`
}

// What a comment in such a definition may say.
table Remark | text: Str {
  open       | `{`
  close      | "}"
  backslash  | `\`
  ending     | `\end{alltt}`
}

type Part =
  | prose(Prose)
  | comment(List<Piece>)
  | inline_text(Inline, List<Printed>)
  | inline_code(is_minted: Bool, options: List<Setting>, code: List<Code>)
  | unclosed(Inline, comment: List<Piece>)
  | block(Environment, has_comment: Bool, body: List<Piece>)
  | spread_block(is_minted: Bool, gap: List<Gap>, options: List<Option>, body: List<Piece>)
  | named(Definer, Named, comment: List<Piece>)
  | macro(Environment, has_space: Bool)
  | wrapper(Environment, gap: List<Gap>, is_centered: Bool)
  | alltt(lines: List<List<Typed>>)
  | alltt_macro(Halves, first: List<Remark>, second: List<Remark>)

type Written { original: Text = "", expected: Text = "" }

fn Written.keep(edit self, text: Str) {
  @original.add(text)
  @expected.add(text)
}

fn Written.add_comment(edit self, words: [Piece]) {
  @keep("%")
  @original.add("secret")
  for word in words {
    if word is not :newline | :return_key { @original.add(word.text) }
  }

  @keep("\n")
}

fn Written.add_gap(edit self, gap: Gap) {
  match gap {
    :space => @keep(" ")
    :newline => @keep("\r\n")
    :comment(words) => @add_comment(words.filter(word => word is not :end_listing))
  }
}

fn Written.add_body(edit self, title: Str, body: [Piece]) {
  end = "\\end\{{title}}"
  @keep(body.map(piece => piece.text).filter(text => text != end).join("") + end)
}

fn Written.add_part(edit self, part: Part) {
  match part {
    :prose(prose) => @keep(prose.text)
    :comment(words) => @add_comment(words)
    :inline_text(kind, inside) => @keep(kind.open + printed_text(inside) + kind.close)
    :inline_code(is_minted, options, code) => {
      settings = "[{options.map(setting => setting.text).join("")}]"
      @keep(if is_minted { "\\mintinline{settings}\{c}" } else { "\\lstinline{settings}" })
      @keep("\{{code.map(piece => piece.text()).join("")}}")
    }
    :unclosed(kind, words) => {
      @keep(kind.open)
      @add_comment(words.filter(word => not word.text.has(kind.close[0])))
    }
    :block(kind, has_comment, body) => {
      @keep("\\begin\{{kind.title}}{kind.options} ")
      if has_comment and kind is not :plain | :starred { @add_comment([]) } else { @keep("\n") }

      // A comment hides the end of its line, so TeX would take a bracket after it for options.
      if has_comment and kind is :bare_listing { @keep("a") }
      @add_body(kind.title, body)
    }
    :spread_block(is_minted, gap, options, body) => {
      title = if is_minted { "minted" } else { "lstlisting" }
      @keep("\\begin\{{title}}")
      for blank in gap {
        if is_minted or blank is not :newline { @add_gap(blank) }
      }

      @keep("[")
      for option in options {
        match option {
          :gap(blank) => @add_gap(blank)
          :setting(setting) => @keep(setting.text)
        }
      }

      @keep("]")
      if is_minted {
        for blank in gap { @add_gap(blank) }
        @keep(`{c}`)
      }

      @add_comment([])
      @add_body(title, body)
    }
    :named(definer, command, words) => {
      @keep(definer.text + command.text)
      @add_comment(words)
    }
    :macro(kind, has_space) => {
      @keep("\\def\\code\{\\begin\{{kind.title}}{kind.options}")
      @keep(if has_space and kind is not :plain | :starred { " }" } else { "}" })
    }
    :wrapper(kind, gap, is_centered) => {
      center = if is_centered { `\begin{center}` } else { "" }
      opening = "{center}\\begin\{{kind.title}}{kind.options}"
      for text in [`\newenvironment{code}{`, `\VerbatimEnvironment`, opening, "}", `{`] {
        @keep(text)
        for blank in gap { @add_gap(blank) }
      }

      @keep("\\end\{{kind.title}}}")
    }
    :alltt(lines) => {
      typed = lines.map(line => line.map(item => item.text()).join(""))
      @keep(`\begin{alltt}` + typed.join("\n") + `\end{alltt}`)
    }
    :alltt_macro(halves, first, second) => {
      for (text, remarks) in [
        (halves.opening + `\begin{alltt}`, first),
        (copy halves.between, second),
      ] {
        @keep("{text}%")
        @original.add("secret {remarks.map(remark => remark.text).join(" ")}")
        @keep("\n")
      }

      @keep(`\end{alltt}}`)
    }
  }
}

test "any document loses every comment, and keeps all of its verbatim text" (parts: List<Part>) {
  var written = Written {}
  for part in parts { written.add_part(part) }
  expect stripped(written.original) == written.expected
}

test "alltt keeps a group that opens after a percent sign, and closes on a later line" {
  text =
    each("\\begin\{alltt}\nif (n % 2) \{\n}\n\\end\{alltt}", "\{\\begin \{alltt}%1\\end\{alltt}\n}")
  expect stripped("{text}% secret\n{text}") == "{text}%\n{text}"
}

test "an alltt that isn't closed hides no comment, even if a later one is" {
  later = each(
    "",
    `\end {alltt}`,
    `\\end{alltt}`,
    `\begin{alltt}%1\end{alltt}`,
    `\begin {alltt}%1\end{alltt}`,
  )
  expect stripped("\\begin\{alltt}% secret\n{later}") == "\\begin\{alltt}%\n{later}"
}

test "Verb and path keep only what's between bars on one line" {
  opening = each(
    `\Verb+`,
    `\Verb |`,
    `\path+`,
    `\path |- (a);`,
    `\path[draw]|`,
    "\\Verb|\n",
    `\let\p\path|`,
  )
  expect stripped("{opening}% secret |+") == "{opening}%"
}

test "alltt has the same rule if it's listed as verbatim" {
  text = "\\def\\a\{\\begin\{alltt}\\tt}\n% secret\n\\begin\{alltt}%1\n\\end\{alltt}"
  expect strip_comments(text, ["alltt"], is_bbl: false).utf8_lossy() == text.replace(" secret", "")
}

test "no text is read for more than one alltt" {
  opening = each(`\begin {alltt}`, `\begin{alltt}%\end{alltt}`, `\verb\a\\begin{alltt}`, `\Verb[{`)
  text = opening.repeat(200_000)
  expect stripped("{text}% secret") == "{text}%"
}

test "arguments that are never closed are read just a few times" {
  opening = each(`\lstinline{`, `\lstinline[{`, `\mintinline{c}{`, `\begin{minted}[{`)
  text = opening.repeat(100_000)
  expect stripped("{text}% secret") == "{text}%"
}

// Each opening is in what the one before would take for a comment among its options.
test "a listing's options aren't read again for each listing" {
  opening =
    each(`\begin{minted}[\verb|%|`, "\\verb|%|\\begin\{minted}[\n", `\begin{minted}[%\end{minted}`)
  text = opening.repeat(200_000) + each("\n]}", "\n]}\n\\end\{minted}", "\n\\end\{minted}]")
  expect stripped(text) == text
}

const first_line = "% $ biblatex auxiliary file $"
const second_line = "% $ biblatex bbl format version 3.2 $"

test "a file for biblatex keeps its signature and its verbatim fields, and loses its comments" {
  text = [
    first_line,
    second_line,
    "% secret",
    `\field{title}{Knots}% secret`,
    `\verb{url}% secret`,
    `\verb http://a/b%20c`,
    `\endverb % secret`,
    `\lverb a%20b`,
  ].join(each("\n", "\r\n", "\r"))

  expect stripped(text) == text.replace(" secret", "")
}

test "no other words are kept with the signature" {
  second = each("% secret", "{second_line} secret", second_line.replace("3.2", "3.2 secret"))
  expect stripped("{first_line}\n{second}\n{second_line}") == "{first_line}\n%\n%"
}

test "a file is for biblatex only if its first line is just the signature" {
  (start, left) = each(("{first_line} secret", "%"), ("\n{first_line}", "\n%"), ("", ""))
  expect stripped("{start}\n{second_line}\n\\verb a% secret") == "{left}\n%\n\\verb a%"
}

table Heading | text: Str {
  nothing     | ""
  first       | "% $ biblatex auxiliary file $"
  second      | "% $ biblatex bbl format version 3.2 $"
  comment     | "% secret"
  field       | `\verb a%20b`
  list        | `\lverb a%20b`
}

test "a file that starts with a UTF-8 mark is stripped as it would be without it" (
  headings: List<Heading>,
  parts: List<Part>,
) {
  var written = Written {}
  for part in parts { written.add_part(part) }
  for line_end in ["\n", "\r\n", "\r"] {
    for start in ["", "{first_line}{line_end}", "{first_line}{line_end}{second_line}{line_end}"] {
      text = start + headings.map(heading => "{heading.text}{line_end}").join("") + written.original
      expect stripped("\u{feff}{text}") == "\u{feff}{stripped(text)}"
    }
  }
}
