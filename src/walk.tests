import ./helpers { reported, sources_of }
import ./paper_settings { Command }
import ./reading { ReadAs }
import ./references

fn reached(files: [(Str, Str)]) -> List<Text> {
  reach(Settings {}, sources_of(files)).map(file => file.path)
}

test "just the files that the main file leads to are reached, once each" {
  files = [
    ("unused.tex", `\input{nowhere}\input{unused}`),
    ("main.tex", `\input{text/a}\input{text/b} % \input{unused}`),
    ("text/a.tex", `\input{notation}\includegraphics{knot}`),
    ("text/b.tex", `\input{text/../notation.tex}`),
    ("notation.tex", ""),
    ("knot.pdf", "figure"),
  ]

  expect reached(files) == ["main.tex", "text/a.tex", "text/b.tex", "notation.tex", "knot.pdf"]
  expect reported(files).is_empty()
}

test "a listing's or a bibliography's commands aren't followed" {
  files = [
    ("main.tex", `\lstinputlisting{demo.tex}\bibliography{refs}`),
    ("demo.tex", `\input{a}`),
    ("refs.bib", `\input{a}`),
    ("a.tex", ""),
  ]

  expect reached(files) == ["main.tex", "demo.tex", "refs.bib"]
}

test "a drawing is TeX only to includegraphics, however its name is found" {
  graphics = Command { name: "includegraphics", format: :raw, extensions: [".tikz"] }
  settings = Settings { commands: [graphics, Command { name: "includepdf", format: :raw }] }
  (main, path, read_as) = each(
    (`\includegraphics{k}`, "k.tikz", ReadAs.tex),
    (`\includegraphics{k.TikZ}`, "k.TikZ", ReadAs.tex),
    (`\includegraphics{k.tikz.txt}`, "k.tikz.txt", ReadAs.raw),
    (`\includepdf{k.tikz}`, "k.tikz", ReadAs.raw),
  )

  expect reach(settings, sources_of([("main.tex", main), (path, "% a")]))[1].read_as == read_as
}

test "the limit on references is for all the files together" {
  half = `\usepackage{` + "x,".repeat(9_999) + `}\input{a}`
  expect reached([("main.tex", half), ("a.tex", half)]).size == 2
  expect reached([("main.tex", half), ("a.tex", half + `\input{a}`)]) fails references.TooMany {}
}
