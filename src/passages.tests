import ./cutting
import ./helpers { with_notes }

fn left_of(text: Str, settings: Settings = with_notes) -> Text {
  cutting.cut(text, find(settings, "main.tex", text)).utf8_lossy()
}

// Each passage's kind and lines, or just the first line of one that's unclear.
fn listed(text: Str, settings: Settings = with_notes) -> List<Text> {
  find(settings, "main.tex", text).map(it => {
    if it.is_unclear { "unclear {it.line}" } else { "{it.kind.name} {it.line}-{it.last_line}" }
  })
}

test "skipped text ends at its own else or fi" {
  inside = each(
    "",
    " a ",
    ` \ifx\a\b \ifnum1=1 \else \fi \else \iffalse \fi \fi `,
    ` \if@twoside \fi \fill \elsewhere \\fi \% `,
    ` $p \iff q$ \ifthenelse{a}{b}{c} \@ifnextchar `,
    ` \let\a\iffalse \fi `,
    ` \verb| \begin{verbatim} \begin{alltt} } { {`,
  )

  end = each(`\else`, `\fi`)
  after = `| \end{verbatim}\end{alltt}\fi`
  expect left_of("a\\iffalse{inside}{end}{after}") == "a\\iffalse{end}{after}"
  expect listed("a\\iffalse{inside}{end}{after}") == ["skipped 1-1"]
}

test "each line end in skipped text stays, after a percent sign" {
  end = each("\n", "\r\n", "\r")
  text = "a{end}\\iffalse b\\{end}{end}% \\fi{end}c\\fi{end}\\iffalse\\fi"
  expect left_of(text) == "a{end}\\iffalse%{end}%{end}%{end}\\fi{end}\\iffalse\\fi"
  expect listed(text) == ["skipped 2-5", "skipped 6-6"]
}

test "an iffalse that let assigns opens nothing, and the next one does" {
  assignment = each(
    `\let\ifdraft\iffalse`,
    `\global\let \if@draft = \iffalse`,
    "\\let\t\\if@draft% why\n  =\r\n\\iffalse",
    `\expandafter\let\csname if#1\endcsname\iffalse`,
    `\expandafter\let\csname if\name\endcsname = \iffalse`,
    `\let~\iffalse`,
    `\let\?\iffalse`,
    `\let##1\iffalse`,
    `\let\a=b`,
    `\let\a\let`,
  )

  expect left_of("{assignment} \\iffalse a\\fi") == "{assignment} \\iffalse\\fi"
}

test "nothing opens skipped text in a comment, alltt or verbatim text" {
  printed = each(
    "% \\iffalse\n",
    `\\iffalse `,
    `\verb|\iffalse|`,
    `\url{\iffalse}`,
    `\begin{verbatim}\iffalse\end{verbatim}`,
    "\\begin\{lstlisting}[a]\n\\iffalse\n\\end\{lstlisting}",
    `\begin{alltt}% \iffalse\end{alltt}`,
  )

  expect left_of("{printed}\\iffalse a\\fi") == "{printed}\\iffalse\\fi"
}

test "skipped text that never ends is unclear, and takes the rest of its file" {
  text = "a\n\\iffalse{each("", ` \ifdraft b\fi`, ` % \fi`)}\n\\iffalse"
  expect listed(text) == ["unclear 2"] and left_of(text) == "a\n\\iffalse%\n"
}

test "inside braces, the braces of skipped text have to pair up" {
  expect listed(`{\iffalse{a}\}\fi}`) == ["skipped 1-1"]
  expect listed("\{\\iffalse{each(`{`, "}", `}{`, "\{%}\n")}\\fi}") == ["unclear 1"]

  // These braces open nothing.
  before = each(`{}`, "}", `\{`, "%\{\n", `\verb|{|`, `\iffalse{\fi`, `\begin{alltt}{\end{alltt}`)
  expect find(Settings {}, "a", "{before}\\iffalse}\\fi").all(passage => not passage.is_unclear)
}

test "a file stops at the end of its ending's line" {
  (line, left) = each(
    (`a\end{document} b \iffalse`, `a\end{document}`),
    (`\end {document}% b`, `\end {document}`),
    (`a\endinput b % c`, `a\endinput b % c`),
    (`\endinput\endinput b \end{document} c`, `\endinput\endinput b \end{document}`),
  )

  end = each("\n", "\r\n", "\r")
  text = "a{end}{line}{end}\\iffalse mine\\fi{end}\\endinput{each("", end)}"
  expect left_of(text) == "a{end}{left}{end}" and listed(text) == ["ending 2-4"]
}

test "an ending on a file's last line needs no line end" {
  expect left_of(`\end{document}a`) == `\end{document}`
  expect listed(`\end{document}a`) == ["ending 1-1"]
}

test "an ending doesn't count if only blanks and comments would go" {
  ending = each(`\end{document}`, `\end{document} % a`, `\endinput a`)
  expect listed(ending + each("", "\n", "\r\n \t\n% mine\n")).is_empty()
  expect listed("{ending}\n% mine\n\\%") == ["ending 1-3"]
}

test "an ending that TeX may not obey doesn't count, and a later one does" {
  (before, after) = each(
    (`\def\a{`, "}"),
    (`\let\a`, ""),
    ("\\let\\a=\n", ""),
    (`\ifx\a\b`, `\fi`),
    (`\ifx\a\b`, `\ifx\c\d\endinput\else\fi\else b\fi`),
    (`\begin{filecontents}{a}`, `\end{filecontents*}\endinput\end{filecontents}`),
    (`\begin{filecontents*}[force]{a}`, "\{a%20b}\n%\\end\{filecontents*}"),
    ("%", ""),
    (`\verb|`, "|"),
    (`\begin{verbatim}`, `\end{verbatim}`),
    (`\begin{alltt}`, `\end{alltt}`),
  )

  text = "{before}{each(`\endinput`, `\end{document}`)} {after}\nprinted\n"
  expect listed(text).is_empty()
  expect left_of("{text}\\endinput\nmine") == "{text}\\endinput\n"
}

test "an ending counts if each later else and fi has a conditional of its own" {
  later = each(`\ifx\a\b\else\fi`, `a % \fi`, `\ifdraft`, `\fill}`)
  expect listed("\\endinput\n{later}") == ["ending 1-2"]
  expect listed("\\endinput\n{each(`\iff\fi`, `\ifx\fi\else`, `\verb|\fi|`)}").is_empty()
}

test "an ending is unclear if it would count but for a brace that's never closed" {
  before = each(`{\small`, `{{`, `{a}}{{b}`, `{\def\a{\endinput}`, `{\ifx\a\b\endinput\fi`)
  ending = each(`\end{document}`, `\endinput`, `\endinput\end{document} a`)
  after = each(
    "mine",
    `{a} \} % }`,
    `\verb|}|\begin{verbatim} }\end{verbatim}`,
    `\begin{filecontents}{a}}}\end{filecontents}`,
    "\\begin\{filecontents}\{a}\n%\\end\{filecontents}",
    `\todo{a}\iffalse`,
    "\{\\end\{document}\na",
  )

  text = "{before}\n{ending}\n{after}\n"
  expect listed(text) == ["unclear 2"]
  expect listed(text, Settings { cut_unprinted: false }).is_empty()
}

test "an ending isn't unclear if its brace is closed, or if it wouldn't count anyway" {
  (before, after) = each(
    (`{`, "\nprinted\n}"),
    (`{\def\a{`, "}\nprinted"),
    (`\def\a{`, "}\n\{printed"),
    (`{`, ""),
    (`{`, " % mine\n\n% mine"),
    (`{`, "\nprinted\\fi"),
    (`{\let\a`, "\nprinted"),
    (`{\begin{filecontents}{a}`, "\n\\end\{filecontents}"),
    (`\{`, ""),
  )

  expect listed(before + each(`\end{document}`, `\endinput`) + after).is_empty()
}

test "an unclear ending leaves the passages before it, and takes one that runs past its line" {
  text = "\\todo\{a}\n\{\\endinput\\todo\{b} c\\todo\{d\ne}\nmine"
  expect listed(text) == ["note 1-1", "note 2-2", "unclear 2"]
  expect left_of(text) == "%\n\{\\endinput\{} c\n"
}

test "a filecontents that isn't closed hides no ending" {
  expect listed(`\def\a{\begin{filecontents}}\end{document}a`) == ["ending 1-1"]
}

test "a passage on the line of an endinput has to end there" {
  text = "\\endinput\\iffalse a\\fi b\nc"
  expect left_of(text) == "\\endinput\\iffalse\\fi b\n"
  expect listed(text) == ["skipped 1-1", "ending 1-2"]
  expect listed("\\endinput\\iffalse a\n\\fi") == ["unclear 1", "ending 1-2"]
}

test "the line of an endinput may end in a backslash" {
  expect left_of("\\endinput\\\na") == "\\endinput\\\n"
}

test "a note goes with its star, its options and its arguments, and no more" {
  note = each(
    `\todo{}`,
    `\todo{a {b} \} \\}`,
    `\todo * [a={]}, \]] [b] {c]}`,
    `\todo{\verb|}`,
    `\todo{\todo{a} \iffalse \begin{comment} \end{document}}`,
    `\todo` + `{`.repeat(40) + "}".repeat(40),
    `\says{a} {b}`,
    `\begin{comment}\end{comment}`,
    `\begin {comment} } \begin{verbatim} \\end{comment} \end{comments} \end {comment}`,
  )

  after = `{a}[b]|\end{verbatim}`
  expect left_of("\\alpha{note}{after}") == "\\alpha\{}{after}"
  expect listed("\\alpha{note}{after}") == ["note 1-1"]
}

test "a note leaves a percent sign if it's alone on its lines, and otherwise braces" {
  (before, after, first, last) = each(
    ("", "", "", "%"),
    (" \t", "\t ", "", "%"),
    ("a ", " ", "a ", `{} `),
    (" ", " a", " ", `{} a`),
    ("", "% a", "", `{}% a`),
  )

  (opening, closing) = each(
    (`\todo{a`, "b}"),
    (`\todo{% }`, "}"),
    (`\says{a}% b`, ` {c}`),
    (`\todo `, `[a]{b}`),
    (`\begin{comment}% \end{comment}`, `\end{comment}`),
  )

  end = each("\n", "\r\n", "\r")
  (above, below) = each(("", ""), ("a{end}", "{end}b"))
  text = "{above}{before}{opening}{end}{closing}{after}{below}"
  expect left_of(text) == "{above}{first}%{end}{last}{below}"
  expect listed(text) == if above == "" { ["note 1-2"] } else { ["note 2-3"] }
}

test "a command leaves braces if its line end is all that parts two words" {
  text = "Every knot%\n\\todo\{tame?}\nis trivial.\n\\todo\{false}\nSo there.\n"
  expect left_of(text) == "Every knot%\n\{}\nis trivial.\n%\nSo there.\n"
  expect listed(text) == ["note 2-2", "note 4-4"]
}

test "a command on its own lines leaves braces just if the last text above runs into a comment" {
  (above, is_joined) = each(
    ("a% b ", true),
    (`a\\%`, true),
    (`\alpha%|  % b|%`, true),
    (`\todo{a}%`, true),
    (`a%|\begin{comment}|b|\end{comment}`, true),
    ("a %|%", false),
    ("a\t%", false),
    (`a\%`, false),
    (`\url{a%20b}`, false),
    ("a%| |%", false),
    ("a%|b", false),
    (`a%|\todo{b}`, false),
    (`a|\begin{comment}|b%|\end{comment}`, false),
    ("%", false),
    ("\u{feff}%", false),
  )

  end = each("\n", "\r\n", "\r")
  start = "{above}|".replace("|", end)
  expect left_of("{start} \\todo\{a{end}b} {end}c")
    == left_of(start) + if is_joined { " %{end}\{} {end}c" } else { "%{end}%{end}c" }
  expect left_of("{start} \\begin\{comment}\\end\{comment} {end}c") == "{left_of(start)}%{end}c"
}

test "a percent sign in a .bbl's address joins no lines" {
  text = "\\doi\{a%20b}\n\\todo\{c}"
  expect find(with_notes, "a.bbl", text)[0].is_alone
    and not find(with_notes, "a.tex", text)[0].is_alone
}

test "a note isn't alone beside another" { expect left_of(` \todo{a} \todo{b}`) == ` {} {}` }

test "a command that's defined, only mentioned or printed is no note" {
  expect listed(
    each(
      `\newcommand\todo[1]{a}`,
      `\newcommand{\todo}[1]{a}`,
      "\\renewcommand*%\n\t\\todo[1]\{a}",
      `\NewDocumentCommand \todo {m} {a}`,
      `\newrobustcmd*\todo[1]{a}`,
      `\def\todo{a}`,
      `\let\old\todo {a}`,
      `\todo a{b}\todo*\todos{a}\\todo{a}\todo`,
      "\\todo\n \n\{a}",
      `\begin{comment*}a\end{comment*}\end{comment}`,
      `\verb|\todo{a}| % \todo{a}`,
      `\begin{alltt}\todo{a}\begin{comment}\end{comment}\end{alltt}`,
    )
  ).is_empty()
}

test "a private environment is a note even if it's verbatim too" {
  title = each("aside", "alltt")
  settings = Settings { private_environments: [title], verbatim: ["aside"] }
  expect left_of("\\begin\{{title}}a\\end\{{title}}\\iffalse b\\fi", settings) == `{}\iffalse\fi`
}

test "a note is cut from a listing's options, and the listing stays whole" {
  rest = "}]\n\\todo\{b} \{\n\\end\{lstlisting}\\end\{document}"
  expect left_of(`\begin{lstlisting}[caption={\todo{a}` + rest + "c")
    == `\begin{lstlisting}[caption={{}` + rest
}

test "notes are cut from unprinted text that's kept" {
  settings = Settings { ..with_notes, cut_unprinted: false }
  expect left_of(`\iffalse\todo{a}\fi\end{document}\todo{b}`, settings)
    == `\iffalse{}\fi\end{document}{}`
}

test "a note is unclear if it never ends, lacks an argument, crosses a brace or begins again" {
  note = each(
    `\todo{a`,
    `\todo{a % }`,
    `\todo[a{b}`,
    `\todo[a] b`,
    `\says{a}`,
    `\says{a}[b]{c}`,
    "\\says\{a}\n\n\{b}",
    `{\todo[a}{]{b}}`,
    `\begin{comment}`,
    `\begin{comment}\begin{comment}\end{comment}\end{comment}`,
    `\newenvironment{a}{\begin{comment}}{\end{comment}}`,
  )

  expect listed("a\n{note}\nb") == ["unclear 2"]
}

test "a package or a class has no passages, and unprinted text stays if its setting is off" {
  text = each(`\iffalse a\fi`, `\end{document}a`, "\\endinput\na")
  expect find(Settings {}, each("a.sty", "b/a.CLS"), text).is_empty()
  expect find(Settings {}, each("a.sty.tex", "sty", "a.tikz"), text).size == 1
  expect listed(text, Settings { cut_unprinted: false }).is_empty()
}

test "no text is read ahead over and over" {
  (piece, count) = each(
    (`\let\csname`, 0),
    ("\\let\t\\verb%a%", 0),
    (`\iffalse`, 1),
    (`\endinput`, 0),
    (`\endinput\fi`, 0),
    (`{\endinput`, 0),
    (`{\end{document}}`, 0),
    (`\end{document}\ifx\fi`, 0),
    (`\begin{filecontents}`, 0),
    (`\begin{comment}`, 1),
    (`\begin{`, 0),
    (`\todo{`, 1),
    (`\todo[`, 1),
  )

  expect listed(piece.repeat(200_000) + `\else`).size == count
}

test "the text after each ending that's in braces isn't read over and over" {
  expect listed(each(`{\endinput`, `{\end{document}`).repeat(200_000) + "\na") == ["unclear 1"]
}

const pieces: List<Text> = concat([
  `\iffalse,\ifx,\else,\fi,\let,\csname,\endcsname,\def,\endinput,\todo,\says,\begin,\end,\verb,`,
  `{document},{comment},{filecontents},{lstlisting},{alltt},\,{,},[,],*,%,#,`,
  " ,\n,\r",
])
  .utf8_lossy()
  .split(',')
  .map(piece => copy piece)

type Piece = Int where 0 <= it < 30

test "in any text, lines keep their numbers, and those outside passages are unchanged" (
  chosen: List<Piece>,
) {
  text = chosen.map(piece => pieces[piece]).join("")
  found = find(with_notes, "main.tex", text)
  (before, after) = (lines_of(text), lines_of(left_of(text)))
  ending = found.first_where(passage => passage.kind is :ending)
  expect after.size
    == if ending is some(last) { min(last.line + 1, before.size) } else { before.size }
  for at, line in after {
    is_touched = found.any(passage => passage.line <= at + 1 <= passage.last_line)
    expect is_touched or line == before[at]
  }
}

// The last is whatever follows the last line end, even if that's nothing.
fn lines_of(text: Str) -> List<Text> {
  text.replace("\r\n", "\n").replace("\r", "\n").split('\n').map(line => copy line)
}
