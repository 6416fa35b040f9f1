import ./helpers { lines, reported }

test "an unclear passage is reported among the other problems, and nothing in it is" {
  main =
    lines([`\input{a}\input{b}`, `\def\hide{\iffalse} \input{c} \def\unhide{\fi}`, `\input{d}`])

  expect reported([("main.tex", main), ("a.tex", `\iffalse\import{e}{f}`)])
    == ["missing main.tex:1 b", "unclear main.tex:2 ", "missing main.tex:3 d", "unclear a.tex:1 "]
}

test "nothing after an unclear ending is followed" {
  files = [("main.tex", `\input{a}`), ("a.tex", "\{\n\\endinput\n\\input\{gone}\\iffalse")]
  expect reported(files) == ["unclear a.tex:2 "]
}

test "a comment environment of the paper's own is unclear while that's private" {
  (text, is_defined) = each(
    (`\newtheorem{comment}[theorem]{Comment}`, true),
    (`\newtheorem* {comment}{Comment}`, true),
    ("\\newenvironment%\n\{comment}\{a}\{b}", true),
    (`\newtheorem{comments}[comment]{comment}`, false),
    (`% \newtheorem{comment}{Comment}`, false),
    (`\verb|\newtheorem{comment}|`, false),
  )

  path = each("a.tex", "a.sty", "a.cls")
  files = [("main.tex", "\\input\{{path}}"[..]), (path, "\n{text}"[..])]
  expect reported(files) == if is_defined { ["unclear {path}:2 "] } else { [] }
  expect reported(files, Settings { private_environments: ["aside"] }).is_empty()
}

test "a definition of comment doesn't count in a passage, or in a file that isn't gathered as TeX" {
  text = `\newtheorem{comment}{Comment}`
  main = "\\iffalse{text}\\fi" + `\bibliography{a}\verbatiminput{b}`
  expect reported([("main.tex", main), ("a.bib", text), ("b", text), ("c.tex", text)]).is_empty()
}

test "a text of unclear passages has a bounded report" {
  expect reported([("main.tex", `{\iffalse{\fi`.repeat(30_000))]).size == max_reported
}
