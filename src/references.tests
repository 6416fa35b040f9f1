import ./helpers { LineEnd }

fn written(source: Str) -> List<Text> {
  text = tex.strip_comments(source, Settings {}.verbatim, is_bbl: false)
  find(text, Settings {}, 100).map(found => text[found.span.start..found.span.end].utf8_lossy())
}

test "the configured commands are found, with their lines" {
  text = "\\input\{a}\\section\{b}\n\n\\includegraphics\{c/d}\\inputenc\{e}"
  expect written(text) == ["a", "c/d"]
  expect find(text, Settings {}, 100).map(found => found.line) == [1, 3]
  expect find(text, Settings { commands: [] }, 100).is_empty()
}

test "a reference has its line, however the lines end" (lines: List<(Bool, LineEnd)>) {
  var text = "", expected = List<Int>()
  for at, (has_reference, end) in lines {
    text.add(if has_reference { `\input{a}` } else { "%" })
    text.add(end.text)
    if has_reference { expected.push(at + 1) }
  }

  expect find(text, Settings {}, lines.size).map(found => Int(found.line)) == expected
}

test "a star, options, blanks and comments may come before the path" {
  expect written(
    each(
      `\includegraphics*[width=.5\textwidth]{a b}`,
      `\includegraphics [0,0] [alt={[0,1]}, x=\]] { a b }`,
      "\\includegraphics% why ]\n [x=1, % y]\n]%\n  \{% \{old}\n a b% c\n}",
    )
  ) == ["a b"]
}

test "only a list is split at commas" {
  expect written("\\usepackage\{a, b/c,% d,\n e,}\\input\{f,g}\\includeonly\{}")
    == ["a", "b/c", "e", "f,g"]
}

test "comments, verbatim text and escaped backslashes hold no references" {
  expect written(
    each(
      `% \input{a}`,
      `\\% \input{a}`,
      `\verb|\input{a}|`,
      `\begin{verbatim}\input{a}\end{verbatim}`,
      `\\input{a}`,
    )
  ).is_empty()

  expect written(`5\% \\\input{a}`) == ["a"]
}

test "a command that's being defined or mentioned isn't a reference" {
  expect written(
    each(
      `\renewcommand{\input}[1]{a}`,
      `\renewcommand*\input[1]{a}`,
      `\def\bibliography{a}`,
      "\\let\\old\\input\nText",
      `\let\old\input \def\a{b}`,
      "\\let\\old=\\includegraphics\n\{\\bf a}",
      `\input@path{{a/}}`,
    )
  ).is_empty()

  expect written(`\def\a{\input{b}}\newcommand{\c}{\input{d}}`) == ["b", "d"]
}

test "whatever follows a copied command, only the real references are found" {
  copying = each(`\let\old`, `\let \@old = `, `\global\let\old@a=`)
  commands = Settings {}.commands
  name = commands[each(0..commands.size)].name
  after = each("", " a", `{a}`, "[a]", "%\n\{a}", `\relax`)
  expect written("{copying}\\{name}{after}\\input\{b}") == ["b"]
}

test "plain TeX's input needs no braces" {
  expect written("\\input a/b c\n\{\\input d}\\input e\\input f%") == ["a/b", "d", "e", "f"]
}

test "a use is found whatever blanks come before its path" {
  (opening, argument, path) = each(
    (`\input`, " a/b", "a/b"),
    (`\input`, `\name`, `\name`),
    (`\include`, `{a/b}`, "a/b"),
    (`\includegraphics*[a]`, `{a/b}`, "a/b"),
    (`\includegraphics[a]`, `\name`, `\name`),
    (`\includepdf[a][b]`, "#1", "#1"),
  )

  gap = each("", " ", "\t") + each("", "\n", "\r\n", "\r", "% a\n", "%\n% a\n") + each("", " ")
  expect written("\{{opening}{gap}{argument}}") == [path]
}

// What may come between a command and its path.
table Between | text: Str {
  options     | `[a={]>}]`
  overlay     | "<2->"
  action      | `<beamer:1,\n| alert@+>`
  expanded    | `\expandafter[\opts]`
  thrice      | "\\expandafter\\expandafter %\n\\expandafter[\\opts]"
  space       | " "
  comment     | "% \{b}\n"
}

test "any command's path is found, whatever overlays and options come before it" (
  star: Bool,
  between: List<Between>,
  is_expanded: Bool,
) {
  middle = concat([
    if star { "*" } else { "" },
    between.map(it => it.text).join(""),
    if is_expanded { `\expandafter` } else { "" },
  ]).utf8_lossy()

  for command in Settings {}.commands {
    opening = "\\expandafter\\{command.name}{middle}"
    expect written("{opening}\{a/b}{opening}\{\\name}") == ["a/b", `\name`]
  }
}

test "a star may come after an overlay, or be expanded past" {
  expect written(
    each(`\includegraphics<2>*[a]{b}`, `\includegraphics\expandafter*\expandafter[\a]{b}`)
  ) == ["b"]
}

test "a macro after an overlay is a path, as it is after options" {
  expect written(`\includegraphics<2>\name\include<2>#1 \input<2> a/b`) == [`\name`, "#1", "a/b"]
  expect written(`\includegraphics<\input{a}>{b}`) == [`\includegraphics<`, "a"]
}

test "a command is still only mentioned if no path follows, or if it's being defined" {
  expect written(
    each(
      "\\include<2\n>\{a}",
      "\\include<2%>\n\{a}",
      `\include<2> a`,
      `\include[2]*{a}`,
      `\include\expandafter\name{a}`,
      `\include\expandafters{a}`,
      `\expandafter\def\expandafter\bibliography\expandafter{\old}`,
      `\expandafter\renewcommand\expandafter\expandafter\expandafter\include\expandafter{\old}`,
    )
  ).is_empty()
}

test "overlays that are never closed, and runs of \\expandafter, are read just a few times" {
  expect written(each(`\include<`, `\include\expandafter`).repeat(300_000)).is_empty()
  expect written(`\expandafter`.repeat(100_000) + `\include` + `\expandafter[]`.repeat(100_000))
    .is_empty()
}

test "an argument that can't be read is still a reference" {
  expect written(`\input{\folder/a}\input{#1}\input\name`) == [`\folder/a`, "#1", `\name`]
  expect written(`\includegraphics{{a.b}.pdf}`) == [`{`]
  expect written(`\input{a`) == [`{`]
  expect written(`\includegraphics[a{b}`) == [`\includegraphics[`]
  expect written(`\includegraphics[\input{a}]{b}`) == [`\includegraphics[`, "a"]
}

test "the search stops at its limit" {
  expect find(`\usepackage{a,b}\input{c}`, Settings {}, 3).size == 3
  expect find(`\usepackage{a,b}\input{c}`, Settings {}, 2) fails TooMany {}
}

const pieces = [
  `\input`,
  `\usepackage`,
  `\def`,
  `\`,
  `{`,
  "}",
  "[",
  "]",
  "*",
  ",",
  " ",
  "%",
  "\n",
  "a",
]

type Piece = Int where 0 <= it < 14

test "references are in order, and never overlap" (chosen: List<Piece>) {
  text = tex.strip_comments(chosen.map(piece => pieces[piece]).join(""), [], is_bbl: false)
  var end = 0
  for found in find(text, Settings {}, text.size) {
    expect end <= found.span.start and found.span.end <= text.size
    end = found.span.end
  }
}
