import ./helpers { flattened, lines, reported, sources_of }

test "a paper is flattened, with its clashes renamed and its comments stripped" {
  files = [
    (
      "paper/knots.tex",
      `\usepackage{amsmath, ../shared/notation}\include{one/text}\input two/text % Weak!`,
    ),
    ("paper/one/text.tex", `\includegraphics[scale=2]{one/plot}\bibliography{../shared/refs}`),
    ("paper/two/text.tex", `5\% \includegraphics{ plot.pdf }`),
    ("paper/one/plot.pdf", "figure"),
    ("paper/two/plot.pdf", "figure"),
    ("paper/referee.tex", "Not for the journal"),
    ("shared/notation.sty", `\def\K{K} % Bo's idea`),
    ("shared/refs.bib", `@misc{a, url = {a%20b}} % Unread`),
  ]

  expect flattened(files, Settings { main: "paper/knots.tex" }) == [
    ("knots.tex", `\usepackage{amsmath, notation}\include{text}\input text-2.tex %`),
    ("notation.sty", `\def\K{K} %`),
    ("text.tex", `\includegraphics[scale=2]{plot.pdf}\bibliography{refs}`),
    ("text-2.tex", `5\% \includegraphics{ plot-2.pdf }`),
    ("plot.pdf", "copy of paper/one/plot.pdf"),
    ("refs.bib", `@misc{a, url = {a%20b}} %`),
    ("plot-2.pdf", "copy of paper/two/plot.pdf"),
  ]
}

test "a figure isn't mistaken for one of another type from another folder" {
  files = [
    ("main.tex", `\includegraphics{a/plot}\includegraphics{b/plot}`),
    ("a/plot.png", "figure"),
    ("b/plot.pdf", "figure"),
  ]

  expect flattened(files)[0].1 == `\includegraphics{plot.png}\includegraphics{plot.pdf}`
}

test "what's left to the journal is listed once" {
  sources = sources_of([("main.tex", `\documentclass{amsart}\usepackage{tikz,tikz}`)])
  expect gather(Settings {}, sources).verdict is :ready(flat)
    and flat.left_alone == ["amsart", "tikz"]
}

test "a missing file, a circle or too many references blocks the paper" {
  expect reported([]) == ["missing main.tex:0 "]
  expect reported([("main.tex", `\input{a}\input{main}`)])
    == ["missing main.tex:1 a", "circular main.tex:0 "]
  expect reported([("main.tex", `\usepackage{a}`.repeat(20_001))])
    == ["too_many_references main.tex:0 "]
}

test "a path without braces isn't silently left out" {
  expect flattened([("main.tex", "\\input\n  a/b"), ("a/b.tex", "")])
    == [("main.tex", "\\input\n  b.tex"), ("b.tex", "")]
  expect reported([("main.tex", `\includegraphics[width=1cm]\knot`)])
    == [`unreadable main.tex:1 \knot`]
}

test "a figure isn't left out for having an overlay, or options that a macro expands" {
  main = lines([
    `\includegraphics<2>[width=3cm]{figs/a}`,
    `\expandafter\includegraphics\expandafter[\opts]{figs/b}`,
  ])

  expect flattened([("main.tex", main), ("figs/a.pdf", "figure"), ("figs/b.pdf", "figure")]) == [
    ("main.tex", main.replace("figs/a", "a.pdf").replace("figs/b", "b.pdf")),
    ("a.pdf", "copy of figs/a.pdf"),
    ("b.pdf", "copy of figs/b.pdf"),
  ]

  expect reported([("main.tex", main)])
    == ["missing main.tex:1 figs/a", "missing main.tex:2 figs/b"]
}

test "the main file can't be a figure" {
  expect reported([("main.tex", "figure")]) == ["not_text main.tex:0 "]
}

test "a paper is blocked if a new name would change how it's read" {
  expect reported([("main.tex", `\verb.\input{a}`), ("a.tex", "")])
    == ["not_rewritable main.tex:0 "]
}

test "problems are listed by file and line" {
  main = "\\input\{main}\\input\{a}\\input\{b}\n\\graphicspath\{\{#1}}\n\\input\{c}"
  expect reported([("main.tex", main), ("a.tex", `\graphicspath{{#2}}`)]) == [
    "missing main.tex:1 b",
    "unreadable main.tex:2 #1",
    "missing main.tex:3 c",
    "unreadable a.tex:1 #2",
    "circular main.tex:0 ",
  ]
}

test "on one line, folders are reported first, then imports, passages and references" {
  main = lines([`\input{gone}\import{a/}{b}\graphicspath{{\f}}\iffalse`])
  expect reported([("main.tex", main)]) == [
    `unreadable main.tex:1 \f`,
    "unreadable main.tex:1 a/",
    "unclear main.tex:1 ",
    "missing main.tex:1 gone",
  ]
}

test "a package that the paper has in other capitals isn't silently left out" {
  files = [("main.tex", `\usepackage{amsmath,Notation}`), ("shared/notation.sty", "")]
  expect reported(files) == ["missing main.tex:1 Notation"]
  expect flattened(files, Settings { external: ["Notation"] })
    == [("main.tex", `\usepackage{amsmath,Notation}`)]
}

test "a figure that's drawn in TeX loses its comments, and brings the files that it inputs" {
  files = [
    ("main.tex", `\includegraphics{figs/k.tikz}`),
    ("figs/k.tikz", `\input{sh/n} % mine`),
    ("sh/n.tex", "n"),
  ]

  expect flattened(files)
    == [("main.tex", `\includegraphics{k.tikz}`), ("k.tikz", `\input{n.tex} %`), ("n.tex", "n")]
}
