import ./helpers { sources_of }
import ./paper_settings { Command }

fn reached(files: [(Str, Str)]) -> List<Text> {
  reach(Settings {}, sources_of(files)).map(file => file.path)
}

fn problems_in(files: [(Str, Str)]) -> List<Problem> {
  problems(Settings {}, reach(Settings {}, sources_of(files)))
}

test "just the files that the main file leads to are reached, once each" {
  files = [
    ("unused.tex", `\input{nowhere}\input{unused}`),
    ("main.tex", `\input{text/a}\input{text/b} % \input{unused}`),
    ("text/a.tex", `\input{notation}\includegraphics{knot}`),
    ("text/b.tex", `\input{text/../notation.tex}`),
    ("notation.tex", ""),
    ("knot.pdf", "figure"),
  ]

  expect reached(files) == ["main.tex", "text/a.tex", "text/b.tex", "notation.tex", "knot.pdf"]
  expect problems_in(files).is_empty()
}

test "a listing's or a bibliography's commands aren't followed" {
  files = [
    ("main.tex", `\lstinputlisting{demo.tex}\bibliography{refs}`),
    ("demo.tex", `\input{a}`),
    ("refs.bib", `\input{a}`),
    ("a.tex", ""),
  ]

  expect reached(files) == ["main.tex", "demo.tex", "refs.bib"]
}

test "every reference that can't be followed is reported, with its place" {
  expect problems_in([("main.tex", "\\input\{a}\n\\input\{b}"), ("a.tex", "%\n\n\\input\{\\c}")])
    == [
      Problem { kind: :missing, file: "main.tex", line: 2, written: "b" },
      Problem { kind: :unreadable, file: "a.tex", line: 3, written: `\c` },
    ]
}

test "a problem has the right line in a file from an old Mac" {
  expect problems_in([("main.tex", "a\rb\r\\input\{c}")])[0].line == 3
}

test "a circle is reported with its files" {
  files = [("main.tex", `\input{a}`), ("a.tex", `\input{b/b}`), ("b/b.tex", `\include{./a}`)]
  expect problems_in(files)
    == [Problem { kind: :circular, file: "a.tex", circle: ["a.tex", "b/b.tex"] }]
  expect problems_in([("main.tex", `\input{main}`)]).map(problem => problem.kind) == [:circular]
}

test "a figure can't be read as text" {
  found = problems_in([("main.tex", `\input{a.pdf}`), ("a.pdf", "figure")])
  expect found.map(problem => problem.kind) == [:not_text]
}

test "a file can't be both stripped and printed with its comments" {
  main = each(`\input{a}\verbatiminput{a.tex}`, `\verbatiminput{a.tex}\input{a}`)
  expect problems_in([("main.tex", main), ("a.tex", "% a")]).map(problem => problem.kind)
    == [:used_two_ways]
}

test "a drawing is TeX only to includegraphics, however its name is found" {
  graphics = Command { name: "includegraphics", format: :raw, extensions: [".tikz"] }
  settings = Settings { commands: [graphics, Command { name: "includepdf", format: :raw }] }
  (main, path, format) = each(
    (`\includegraphics{k}`, "k.tikz", Format.tex),
    (`\includegraphics{k.TikZ}`, "k.TikZ", Format.tex),
    (`\includegraphics{k.tikz.txt}`, "k.tikz.txt", Format.raw),
    (`\includepdf{k.tikz}`, "k.tikz", Format.raw),
  )

  expect reach(settings, sources_of([("main.tex", main), (path, "% a")]))[1].format == format
}

test "the limit on references is for all the files together" {
  half = `\usepackage{` + "x,".repeat(9_999) + `}\input{a}`
  expect reached([("main.tex", half), ("a.tex", half)]).size == 2
  expect reached([("main.tex", half), ("a.tex", half + `\input{a}`)]) fails references.TooMany {}
}
