// Gathers papers that print text, or whole files, inside alltt.
import ./gather
import ./helpers { flattened, lines, reported, sources_of, with_notes, with_refs }

fn printing(path: Str) -> Text { "\\begin\{alltt}\\input\{{path}}\\end\{alltt}" }

test "a percent sign that alltt, Verb or path prints is submitted with the rest of its line" {
  main = [
    `\newenvironment{gp}{\begin{alltt}\small}% mine`,
    `{\end{alltt}}`,
    `\begin{alltt}`,
    `%1 = 691`,
    `\end{alltt} \Verb|a%b| \path|c%d| % mine`,
  ].join("\n")

  expect flattened([("main.tex", main)]) == [("main.tex", main.replace("% mine", "%"))]
}

test "a reference in alltt is followed, even after a percent sign" {
  files = [("main.tex", `\begin{alltt}%1 \input{a/b}\end{alltt}% \input{c}`), ("a/b.tex", "")]
  expect flattened(files)
    == [("main.tex", `\begin{alltt}%1 \input{b.tex}\end{alltt}%`), ("b.tex", "")]
}

test "a file that's input inside alltt keeps its text, and can't be input outside it too" {
  main = lines([`\begin{alltt}\input{runs/gp.txt}\end{alltt} % mine`])
  output = lines(["? 1000 % 7", "%1 = 6"])
  expect flattened([("main.tex", main), ("runs/gp.txt", output)])
    == [("main.tex", lines([`\begin{alltt}\input{gp.txt}\end{alltt} %`])), ("gp.txt", output)]
  expect reported([("main.tex", main + lines([`\input{runs/gp.txt}`])), ("runs/gp.txt", output)])
    == ["used_two_ways main.tex:2 runs/gp.txt"]
}

test "a file in alltt keeps its notes and lists no passage, even if it's numbered" {
  output = lines([`\todo{a} % b`])
  files = [("main.tex", lines([printing("runs/main.out")])[..]), ("runs/main.out", output[..])]
  expect flattened(files, with_notes)
    == [("main.tex", lines([printing("main-2.out")])), ("main-2.out", output)]
  expect gather.gather(with_notes, sources_of(files)).private.all(file => file.passages.is_empty())
}

test "a file in alltt is checked as text there is, and the files that it names keep their formats" {
  output = `%\graphicspath{{a/}}\includegraphics{k}\bibliography{b}`
  files = [
    ("main.tex", printing("out")[..]),
    ("out", output),
    ("a/k.pdf", "figure"),
    ("b.bib", "% mine"),
    ("main.bbl", "% mine"),
  ]

  expect flattened(files)[1..] == [
    ("out", output.replace(`{k}`, `{k.pdf}`)),
    ("k.pdf", "copy of a/k.pdf"),
    ("b.bib", "%"),
    ("main.bbl", "%"),
  ]

  expect reported([files[0], ("out", "%\\input\{gone}\n%\\import\{a}\{b}")])
    == ["missing out:1 gone", "unreadable out:2 a"]
}

test "the .bbl is read outside alltt, so it can't be printed there too" {
  main = `\bibliography{refs}` + printing("main.bbl")
  expect reported([("main.tex", main), ("main.bbl", "% mine")], with_refs)
    == ["used_two_ways main.bbl:0 "]
}

test "a file that ends its alltt is blocked, if what follows may be private" {
  (output, is_blocked) = each(
    (`\end{alltt} % mine`, true),
    (`\end {alltt}\iffalse mine\fi`, true),
    (`\begin{alltt}\end{alltt}\end{alltt}\input{a}`, true),
    (`%1 \end{alltt} a \begin{alltt}`, false),
    (`\begin{alltt}\end{alltt} %1`, false),
    (`\verb|\end{alltt}| \end{itemize} } %1`, false),
  )

  expect reported([("main.tex", printing("out")), ("out", output), ("a.tex", "")])
    == if is_blocked { ["used_two_ways main.tex:1 out"] } else { [] }
}

test "a file loses its comments if the alltt that names it loses its own" {
  files = [("main.tex", "\\begin\{alltt}% }\n\\input\{a}\\end\{alltt}"), ("a.tex", "% mine")]
  expect flattened(files)[1] == ("a.tex", "%")
}
