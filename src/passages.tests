fn left_of(text: Str, settings: Settings = Settings {}) -> Text {
  cut(text, find(settings, "main.tex", text)).utf8_lossy()
}

// Each passage's kind and lines, or just the first line of one that's unclear.
fn listed(text: Str, settings: Settings = Settings {}) -> List<Text> {
  find(settings, "main.tex", text).map(it => {
    if it.is_unclear { "unclear {it.line}" } else { "{it.kind.name} {it.line}-{it.last_line}" }
  })
}

test "skipped text ends at its own else or fi" {
  inside = each(
    "",
    " a ",
    ` \ifx\a\b \ifnum1=1 \else \fi \else \iffalse \fi \fi `,
    ` \if@twoside \fi \fill \elsewhere \\fi \% `,
    ` $p \iff q$ \ifthenelse{a}{b}{c} \@ifnextchar `,
    ` \let\a\iffalse \fi `,
    ` \verb| \begin{verbatim} \begin{alltt} } { {`,
  )

  end = each(`\else`, `\fi`)
  after = `| \end{verbatim}\end{alltt}\fi`
  expect left_of("a\\iffalse{inside}{end}{after}") == "a\\iffalse{end}{after}"
  expect listed("a\\iffalse{inside}{end}{after}") == ["skipped 1-1"]
}

test "each line end in skipped text stays, after a percent sign" {
  end = each("\n", "\r\n", "\r")
  text = "a{end}\\iffalse b\\{end}{end}% \\fi{end}c\\fi{end}\\iffalse\\fi"
  expect left_of(text) == "a{end}\\iffalse%{end}%{end}%{end}\\fi{end}\\iffalse\\fi"
  expect listed(text) == ["skipped 2-5", "skipped 6-6"]
}

test "an iffalse that let assigns opens nothing, and the next one does" {
  assignment = each(
    `\let\ifdraft\iffalse`,
    `\global\let \if@draft = \iffalse`,
    "\\let\t\\if@draft% why\n  =\r\n\\iffalse",
    `\expandafter\let\csname if#1\endcsname\iffalse`,
    `\expandafter\let\csname if\name\endcsname = \iffalse`,
    `\let~\iffalse`,
    `\let\?\iffalse`,
    `\let##1\iffalse`,
    `\let\a=b`,
    `\let\a\let`,
  )

  expect left_of("{assignment} \\iffalse a\\fi") == "{assignment} \\iffalse\\fi"
}

test "nothing opens skipped text in a comment, alltt or verbatim text" {
  printed = each(
    "% \\iffalse\n",
    `\\iffalse `,
    `\verb|\iffalse|`,
    `\url{\iffalse}`,
    `\begin{verbatim}\iffalse\end{verbatim}`,
    "\\begin\{lstlisting}[a]\n\\iffalse\n\\end\{lstlisting}",
    `\begin{alltt}% \iffalse\end{alltt}`,
  )

  expect left_of("{printed}\\iffalse a\\fi") == "{printed}\\iffalse\\fi"
}

test "skipped text that never ends is unclear, and takes the rest of its file" {
  text = "a\n\\iffalse{each("", ` \ifdraft b\fi`, ` % \fi`)}\n\\iffalse"
  expect listed(text) == ["unclear 2"] and left_of(text) == "a\n\\iffalse%\n"
}

test "inside braces, the braces of skipped text have to pair up" {
  expect listed(`{\iffalse{a}\}\fi}`) == ["skipped 1-1"]
  expect listed("\{\\iffalse{each(`{`, "}", `}{`, "\{%}\n")}\\fi}") == ["unclear 1"]

  // These braces open nothing.
  before = each(`{}`, "}", `\{`, "%\{\n", `\verb|{|`, `\iffalse{\fi`, `\begin{alltt}{\end{alltt}`)
  expect find(Settings {}, "a", "{before}\\iffalse}\\fi").all(passage => not passage.is_unclear)
}

test "a file stops at the end of its ending's line" {
  (line, left) = each(
    (`a\end{document} b \iffalse`, `a\end{document}`),
    (`\end {document}% b`, `\end {document}`),
    (`a\endinput b % c`, `a\endinput b % c`),
    (`\endinput\endinput b \end{document} c`, `\endinput\endinput b \end{document}`),
  )

  end = each("\n", "\r\n", "\r")
  text = "a{end}{line}{end}\\iffalse mine\\fi{end}\\endinput{each("", end)}"
  expect left_of(text) == "a{end}{left}{end}" and listed(text) == ["ending 2-4"]
}

test "an ending on a file's last line needs no line end" {
  expect left_of(`\end{document}a`) == `\end{document}`
  expect listed(`\end{document}a`) == ["ending 1-1"]
}

test "an ending doesn't count if only blanks and comments would go" {
  ending = each(`\end{document}`, `\end{document} % a`, `\endinput a`)
  expect listed(ending + each("", "\n", "\r\n \t\n% mine\n")).is_empty()
  expect listed("{ending}\n% mine\n\\%") == ["ending 1-3"]
}

test "an ending that TeX may not obey doesn't count, and a later one does" {
  (before, after) = each(
    (`\def\a{`, "}"),
    (`\let\a`, ""),
    ("\\let\\a=\n", ""),
    (`\ifx\a\b`, `\fi`),
    (`\ifx\a\b`, `\ifx\c\d\endinput\else\fi\else b\fi`),
    (`\begin{filecontents}{a}`, `\end{filecontents*}\endinput\end{filecontents}`),
    (`\begin{filecontents*}[force]{a}`, "\{a%20b}\n%\\end\{filecontents*}"),
    ("%", ""),
    (`\verb|`, "|"),
    (`\begin{verbatim}`, `\end{verbatim}`),
    (`\begin{alltt}`, `\end{alltt}`),
  )

  text = "{before}{each(`\endinput`, `\end{document}`)} {after}\nprinted\n"
  expect listed(text).is_empty()
  expect left_of("{text}\\endinput\nmine") == "{text}\\endinput\n"
}

test "an ending counts if each later else and fi has a conditional of its own" {
  later = each(`\ifx\a\b\else\fi`, `a % \fi`, `\ifdraft`, `\fill}`)
  expect listed("\\endinput\n{later}") == ["ending 1-2"]
  expect listed("\\endinput\n{each(`\iff\fi`, `\ifx\fi\else`, `\verb|\fi|`)}").is_empty()
}

test "a filecontents that isn't closed hides no ending" {
  expect listed(`\def\a{\begin{filecontents}}\end{document}a`) == ["ending 1-1"]
}

test "a passage on the line of an endinput has to end there" {
  text = "\\endinput\\iffalse a\\fi b\nc"
  expect left_of(text) == "\\endinput\\iffalse\\fi b\n"
  expect listed(text) == ["skipped 1-1", "ending 1-2"]
  expect listed("\\endinput\\iffalse a\n\\fi") == ["unclear 1", "ending 1-2"]
}

test "a package or a class has no passages, and unprinted text stays if its setting is off" {
  text = each(`\iffalse a\fi`, `\end{document}a`, "\\endinput\na")
  expect find(Settings {}, each("a.sty", "b/a.CLS"), text).is_empty()
  expect find(Settings {}, each("a.sty.tex", "sty", "a.tikz"), text).size == 1
  expect listed(text, Settings { cut_unprinted: false }).is_empty()
}

test "no text is read ahead over and over" {
  (piece, count) = each(
    (`\let\csname`, 0),
    ("\\let\t\\verb%a%", 0),
    (`\iffalse`, 1),
    (`\endinput`, 0),
    (`\endinput\fi`, 0),
    (`\end{document}\ifx\fi`, 0),
    (`\begin{filecontents}`, 0),
  )

  expect listed(piece.repeat(200_000) + `\else`).size == count
}
