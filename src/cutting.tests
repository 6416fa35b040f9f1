// Gathers papers that have private passages, to see what's left of them.
import ./gather
import ./helpers { flattened, lines, reported, sources_of, with_notes }
import ./paper_settings { Settings }
import ./problems { Problem }

test "skipped text is cut, and a file that only it names isn't submitted" {
  main = lines([
    `a \iffalse old \input{gone} % \fi`,
    `\ifx\p\q $p \iff q$ \else \input{old} \fi`,
    `\else b\fi`,
  ])

  files = [("main.tex", main[..]), ("old.tex", "")]
  expect flattened(files) == [("main.tex", lines([`a \iffalse%`, "%", `\else b\fi`]))]
  expect reported(files, Settings { cut_unprinted: false }) == ["missing main.tex:1 gone"]
}

test "what follows an ending is cut, in each file" {
  main = lines([`\input{n}`, `\end{document} mine`, `\includegraphics{gone}`])
  kept = lines([`\ifdefined\N\endinput\fi`, `\def\N{1}\endinput\relax`])
  expect flattened([("main.tex", main), ("n.tex", kept + "mine\n")])
    == [("main.tex", lines([`\input{n.tex}`, `\end{document}`])), ("n.tex", kept)]
}

test "private commands are cut" {
  definition = `\newcommand\todo[1]{\marginpar{#1}}`
  main = lines([
    definition,
    `$\alpha\todo{a {b} \}}x$ \says{Ann}{one`,
    `two} y`,
    `  \todo[inline]{\input{gone}}`,
    "z",
  ])

  expect flattened([("main.tex", main)], with_notes)
    == [("main.tex", lines([definition, `$\alpha{}x$ %`, `{} y`, "%", "z"]))]
}

test "nothing in a comment environment is obeyed" {
  listing = lines([`\begin{verbatim}`, `\iffalse \end{document}`, `\end{verbatim}`])
  main = lines([
    `\begin{comment}`,
    `\graphicspath{{old/}}\import{ch/}{one}\begin{verbatim} }`,
    `\end{comment}`,
    `\includegraphics{k} % mine`,
  ])

  expect flattened([("main.tex", main + listing), ("k.png", "figure"), ("old/k.pdf", "figure")])
    == [
      ("main.tex", lines(["%", "%", "%", `\includegraphics{k.png} %`]) + listing),
      ("k.png", "copy of k.png"),
    ]
}

test "passages are cut from a drawing, but not from a listing or a bibliography" {
  text = `\todo{a}`
  main = `\includegraphics{k.tikz}\verbatiminput{a.tex}\bibliography{b}`
  files = [("main.tex", main), ("k.tikz", text), ("a.tex", text), ("b.bib", text)]
  expect flattened(files, with_notes)[1..]
    == [("k.tikz", "%"), ("a.tex", "copy of a.tex"), ("b.bib", text)]
}

test "a paper that only seems to have passages is submitted whole" {
  main = lines([
    `\let\ifdraft=\iffalse \usepackage{j}`,
    `\newcommand{\finish}{\end{document}}`,
    "text",
    `\end{document}`,
    "% mine",
  ])

  package = lines([`\iffalse{\fi}\endinput`, "more"])
  expect flattened([("main.tex", main), ("j.sty", package)])
    == [("main.tex", main.replace("% mine", "%")), ("j.sty", package)]
}

test "passages are listed even if there are too many lists or references" {
  (text, expected): (Text, List<Text>) = each(
    (List.filled_by(101, i => "\\graphicspath\{\{f{i}}}").join(""), ["main.tex", "a.tex"]),
    (`\usepackage{b}`.repeat(20_000), ["main.tex"]),
  )

  files = [("main.tex", `\input{a}\todo{b}`), ("a.tex", "\\todo\{c}{text}"[..])]
  gathered = gather.gather(with_notes, sources_of(files))
  expect gathered.verdict == :blocked([Problem { kind: :too_many_references, file: "main.tex" }])
  expect gathered.private.flat_map(file => file.passages.map(_ => file.path)) == expected
}
