// Gathers papers that have a compiled reference list.
import ./gather
import ./helpers {
  bbl, bib, flattened, lines, origins, reported, sources_of, with_notes, with_refs,
}

test "the .bbl that's submitted is the main file's, whichever file has the bibliography" {
  files = [
    ("paper/knots.v2.tex", "\\input\{end}\n"),
    ("paper/end.tex", "\\addbibresource\{refs.bib}\n"),
    ("paper/refs.bib", bib),
    ("paper/knots.v2.bbl", bbl),
    ("paper/knots.bbl", bbl),
    ("paper/end.bbl", bbl),
    ("knots.v2.bbl", bbl),
  ]

  expect origins(files, Settings { main: "paper/knots.v2.tex" }) == [
    "knots.v2.tex from paper/knots.v2.tex",
    "end.tex from paper/end.tex",
    "refs.bib from paper/refs.bib",
    "knots.v2.bbl from paper/knots.v2.bbl",
  ]
}

test "a paper isn't blocked for having no .bbl" {
  files: List<(Str, Str)> = [("main.tex", "\\bibliography\{bib/refs}\n"), ("bib/refs.bib", bib)]
  others: List<(Str, Str)> = each([], [("Main.bbl", bbl)], [("bib/main.bbl", bbl)])
  expect flattened(files + others) == [("main.tex", "\\bibliography\{refs}\n"), ("refs.bib", bib)]
}

test "a paper without a bibliography has no .bbl submitted" {
  main = each(
    "No references.\n",
    `% \bibliography{refs}`,
    `\iffalse\bibliography{refs}\fi`,
    `\bibliographystyle{plain}\bibliography{}`,
  )

  expect origins([("main.tex", main), ("refs.bib", bib), ("main.bbl", bbl)])
    == ["main.tex from main.tex"]
}

test "a bibliography leads to the .bbl even if it's external, or has a command of its own" {
  own = paper_settings.Command { name: "references", format: :bibtex }
  settings = Settings { commands: Settings {}.commands + [own], external: ["refs"] }
  main = each("\\bibliography\{refs}\n", `\references{refs}`)
  expect flattened([("main.tex", main), ("main.bbl", bbl)], settings)
    == [("main.tex", main), ("main.bbl", bbl)]
}

test "the .bbl is TeX, so it loses what's private and brings the files that it names" {
  files = [
    ("main.tex", `\bibliography{refs}`),
    ("main.bbl", `\graphicspath{{a/}}\input{a/b}\includegraphics{k}\todo{\input{c}} % mine`),
    ("a/b.tex", "b"),
    ("a/k.pdf", "figure"),
  ]

  expect flattened(files, with_refs)[1..] == [
    ("main.bbl", `\graphicspath{{a/}}\input{b.tex}\includegraphics{k.pdf}{} %`),
    ("b.tex", "b"),
    ("k.pdf", "copy of a/k.pdf"),
  ]
}

test "Biber's .bbl can still be read once it's gathered" {
  text = lines([
    "% $ biblatex auxiliary file $",
    "% $ biblatex bbl format version 3.2 $",
    "% mine",
    `\@ifundefined{ver@biblatex.sty}{\aftergroup\endinput}{}`,
    `\verb{file}`,
    `\verb C:\input\a%20b.pdf`,
    `\endverb`,
    `\endinput`,
    "",
  ])

  expect flattened([("main.tex", `\addbibresource{refs}`), ("main.bbl", text)], with_refs)[1].1
    == text.replace(" mine", "")
}

test "Biber's .bbl can still be read if it starts with a UTF-8 mark" {
  text = "\u{feff}" + lines([
    "% $ biblatex auxiliary file $",
    "% $ biblatex bbl format version 3.2 $",
    "% mine",
    `\verb http://a.org/b%20c`,
  ])

  files = [("main.tex", "\\bibliography\{refs}\n"), ("refs.bib", bib), ("main.bbl", text[..])]
  expect flattened(files)[2] == ("main.bbl", text.replace(" mine", ""))
}

test "the .bbl keeps the percent signs of its addresses, and the main file doesn't" {
  text = lines([
    `\doi{10.1/a%3Cb%3E}. % ask Bob`,
    `\href`,
    `  {https://a.org/%28x%29} {Knots}`,
    "%added by hand}",
  ])

  files = [("main.tex", "\\bibliography\{refs}a%3Cb}\n"), ("refs.bib", bib), ("main.bbl", text[..])]
  expect flattened(files) == [
    ("main.tex", "\\bibliography\{refs}a%\n"),
    ("refs.bib", bib),
    ("main.bbl", text.replace(" ask Bob", "").replace("added by hand}", "")),
  ]
}

test "addresses aren't kept in a file that a .bbl inputs, or in one named .BBL" {
  files = [
    ("main.tex", lines([`\input{a/refs.BBL}\input{b/list.bbl}`])[..]),
    ("a/refs.BBL", "\\doi\{a%3Cb}\n"),
    ("b/list.bbl", "\\doi\{a%3Cb}\\input\{b/more}\n"),
    ("b/more.tex", "\\doi\{a%3Cb}\n"),
  ]

  expect flattened(files) == [
    ("main.tex", lines([`\input{refs.BBL}\input{list.bbl}`])),
    ("refs.BBL", lines([`\doi{a%`])),
    ("list.bbl", lines([`\doi{a%3Cb}\input{more.tex}`])),
    ("more.tex", lines([`\doi{a%`])),
  ]
}

test "in a .bbl, a comment joins a note to the line above, and an address doesn't" {
  text = lines(["knot%", `\todo{a}`, `\doi{a%3Cb}`, `\todo{b}`, "end"])
  files = [("main.tex", "\\bibliography\{refs}\n"), ("refs.bib", bib), ("main.bbl", text[..])]
  expect flattened(files, with_notes)[2]
    == ("main.bbl", lines(["knot%", `{}`, `\doi{a%3Cb}`, "%", "end"]))
}

test "the .bbl is there once, in the format of a command that names it" {
  (command, text) = each((`\input`, "a %"), (`\verbatiminput`, "copy of main.bbl"))
  files = [
    ("main.tex", `\bibliography{refs}\input{a}`),
    ("a.tex", "{command}\{./main.bbl}"[..]),
    ("main.bbl", "a % b"),
  ]

  expect flattened(files, with_refs)[1..] == [("a.tex", "{command}\{main.bbl}"), ("main.bbl", text)]
  expect origins([("main.bbl", `\bibliography{refs}`)], Settings { ..with_refs, main: "main.bbl" })
    == ["main.bbl from main.bbl"]
}

test "the .bbl is where TeX looks for it, whatever is renamed" {
  files = [
    ("main.tex", `\input{old/main.bbl}\bibliography{refs}\input{../main}`),
    ("old/main.bbl", "old"),
    ("main.bbl", "new"),
  ]

  expect origins(files, Settings { external: ["refs", "../main"] })
    == ["main-2.tex from main.tex", "main-3.bbl from old/main.bbl", "main-2.bbl from main.bbl"]
  expect flattened(
    [("main.tex", `\input{old/main.bbl}\bibliography{refs}`), files[1], files[2]],
    with_refs,
  )
    == [
      ("main.tex", `\input{main-2.bbl}\bibliography{refs}`),
      ("main-2.bbl", "old"),
      ("main.bbl", "new"),
    ]
  expect origins([("main", `\bibliography{refs}`), files[2]], Settings {
    ..with_refs,
    main: "main",
  }) == ["main from main", "main.bbl from main.bbl"]
}

test "a .bbl that the journal's TeX couldn't read blocks the paper" {
  (more, text, problem) = each(
    ("", `\input{gone}`, "missing main.bbl:1 gone"),
    ("", `\iffalse`, "unclear main.bbl:1 "),
    ("", `\input{main}`, "circular main.tex:0 "),
    ("", `\bibliography{refs}`, "circular main.bbl:0 "),
    (`\verbatiminput{main.bbl}`, `\input{a}`, "used_two_ways main.bbl:0 "),
  )

  files = [("main.tex", "\\bibliography\{refs}{more}"[..]), ("main.bbl", text), ("a.tex", "")]
  expect reported(files, with_refs) == [problem]
}

test "a .bbl in UTF-16 blocks the paper, since its comments couldn't be stripped" {
  var sources = sources_of([("main.tex", `\bibliography{refs}`)])
  sources["main.bbl"] = :text([0xff, 0xfe, '%', 0, 'a', 0])
  expect gather.gather(with_refs, sources).verdict
    == :blocked([Problem { kind: :not_text, file: "main.bbl" }])
}
