import ./helpers { sources_of }

fn problems_in(files: [(Str, Str)]) -> List<Problem> {
  in_files(Settings {}, walk.reach(Settings {}, sources_of(files)))
}

test "every reference that can't be followed is reported, with its place" {
  expect problems_in([("main.tex", "\\input\{a}\n\\input\{b}"), ("a.tex", "%\n\n\\input\{\\c}")])
    == [
      Problem { kind: :missing, file: "main.tex", line: 2, written: "b" },
      Problem { kind: :unreadable, file: "a.tex", line: 3, written: `\c` },
    ]
}

test "a problem has the right line in a file from an old Mac" {
  expect problems_in([("main.tex", "a\rb\r\\input\{c}")])[0].line == 3
}

test "a circle is reported with its files" {
  files = [("main.tex", `\input{a}`), ("a.tex", `\input{b/b}`), ("b/b.tex", `\include{./a}`)]
  expect problems_in(files)
    == [Problem { kind: :circular, file: "a.tex", circle: ["a.tex", "b/b.tex"] }]
  expect problems_in([("main.tex", `\input{main}`)]).map(problem => problem.kind) == [:circular]
}

test "a figure can't be read as text" {
  found = problems_in([("main.tex", `\input{a.pdf}`), ("a.pdf", "figure")])
  expect found.map(problem => problem.kind) == [:not_text]
}

test "a file can't be both stripped and printed with its comments" {
  main = each(`\input{a}\verbatiminput{a.tex}`, `\verbatiminput{a.tex}\input{a}`)
  expect problems_in([("main.tex", main), ("a.tex", "% a")]).map(problem => problem.kind)
    == [:used_two_ways]
}
