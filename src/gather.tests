import ./helpers { sources_of }

// Each flat file's name and text, or else the path that it's copied from.
fn flattened(files: [(Str, Str)], settings: Settings = Settings {}) -> List<(Text, Text)> {
  :ready(flat) = gather(settings, sources_of(files)) else panic("the paper is blocked")
  flat.files.map(file => (file.name, file.text?.utf8_lossy() else "copy of {file.source}"))
}

fn blocked_by(files: [(Str, Str)]) -> List<walk.ProblemKind> {
  :blocked(problems) = gather(Settings {}, sources_of(files)) else return []
  problems.map(problem => problem.kind)
}

test "a paper is flattened, with its clashes renamed and its comments stripped" {
  files = [
    (
      "paper/knots.tex",
      `\usepackage{amsmath, ../shared/notation}\include{one/text}\input two/text % Weak!`,
    ),
    ("paper/one/text.tex", `\includegraphics[scale=2]{one/plot}\bibliography{../shared/refs}`),
    ("paper/two/text.tex", `5\% \includegraphics{ plot.pdf }`),
    ("paper/one/plot.pdf", "figure"),
    ("paper/two/plot.pdf", "figure"),
    ("paper/referee.tex", "Not for the journal"),
    ("shared/notation.sty", `\def\K{K} % Bo's idea`),
    ("shared/refs.bib", `@misc{a, url = {a%20b}} % Unread`),
  ]

  expect flattened(files, Settings { main: "paper/knots.tex" }) == [
    ("knots.tex", `\usepackage{amsmath, notation}\include{text}\input text-2.tex %`),
    ("notation.sty", `\def\K{K} %`),
    ("text.tex", `\includegraphics[scale=2]{plot.pdf}\bibliography{refs}`),
    ("text-2.tex", `5\% \includegraphics{ plot-2.pdf }`),
    ("plot.pdf", "copy of paper/one/plot.pdf"),
    ("refs.bib", `@misc{a, url = {a%20b}} %`),
    ("plot-2.pdf", "copy of paper/two/plot.pdf"),
  ]
}

test "a figure isn't mistaken for one of another type from another folder" {
  files = [
    ("main.tex", `\includegraphics{a/plot}\includegraphics{b/plot}`),
    ("a/plot.png", "figure"),
    ("b/plot.pdf", "figure"),
  ]

  expect flattened(files)[0].1 == `\includegraphics{plot.png}\includegraphics{plot.pdf}`
}

test "a file of ours doesn't take the place of one that the journal supplies" {
  files = [("main.tex", `\input{xy}\input{ours/xy}`), ("ours/xy.tex", "")]
  expect flattened(files, Settings { external: ["xy"] })
    == [("main.tex", `\input{xy}\input{xy-2.tex}`), ("xy-2.tex", "")]
}

test "what's left to the journal is listed once" {
  sources = sources_of([("main.tex", `\documentclass{amsart}\usepackage{tikz,tikz}`)])
  expect gather(Settings {}, sources) is :ready(flat) and flat.left_alone == ["amsart", "tikz"]
}

test "a missing file, a circle or too many references blocks the paper" {
  expect blocked_by([]) == [:missing]
  expect blocked_by([("main.tex", `\input{a}\input{main}`)]) == [:missing, :circular]
  expect blocked_by([("main.tex", `\usepackage{a}`.repeat(20_001))]) == [:too_many_references]
}

test "a paper is blocked if a new name would change how it's read" {
  expect blocked_by([("main.tex", `\verb.\input{a}`), ("a.tex", "")]) == [:not_rewritable]
}
