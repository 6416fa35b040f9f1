import ./helpers { flattened, reported, sources_of }

fn declared(text: Str) -> Declared {
  of_paper(Settings {}, sources_of([
    ("main.tex", text),
    ("a/x.pdf", "figure"),
    ("b/c/x.pdf", "figure"),
  ]))
}

test "a list has each folder that the paper has once, and a repeated list counts once" {
  list = `\graphicspath{{b}{gone/},{a/}{b/c/..}{main.tex}{~/a/}}`
  expect declared(list + list + `\graphicspath{}`).lists == [["b", "a"], []]
}

test "a folder without braces of its own leads nowhere, as in TeX" {
  expect declared(`\graphicspath{a/}`) == Declared { lists: [[]] }
}

test "a list that's only mentioned or printed doesn't count" {
  expect declared(
    each(
      `\renewcommand{\graphicspath}[1]{a}`,
      `\let\old\graphicspath{{a/}}`,
      `\ifx\graphicspath\undefined`,
      `\ifdefined \graphicspath \else`,
      `\verb|\graphicspath{{a/}}|`,
      `\graphicspaths{{a/}}`,
    )
  ) == Declared {}
}

test "a folder that can't be read is reported on its command's line" {
  (list, written) = each(
    ("\{\{a/}\n\{\\root/b/}}", `\root/b/`),
    (`{{\subfix{a/}}{a/}}`, `\subfix{a/}`),
    (`{{a/}\more}`, `\more`),
    (`{{#1}}`, "#1"),
    (`{{"a/"}}`, `"a/"`),
    (`\folders`, `\folders`),
    (`{{a/}`, `{`),
  )

  expect declared("\n\\graphicspath{list}").unreadable
    == [Problem { kind: :unreadable, file: "main.tex", line: 2, written }]
}

test "a text of unclosed lists is read just a few times, and has a bounded report" {
  expect declared(`\graphicspath{`.repeat(100_000)).unreadable.size == max_reported
}

test "the figure that graphicspath leads to is submitted, and not an old one" {
  (preamble, submitted, figure, source) = each(
    (`\graphicspath{{gone/}{figs}}`, `\graphicspath{{gone/}{figs}}`, "knot.pdf", "figs/knot.pdf"),
    (`%\graphicspath{{gone/}{figs}}`, "%", "knot.png", "knot.png"),
  )

  files = [
    ("main.tex", `\input{sec/one}\input{pre}`),
    ("pre.tex", preamble),
    ("sec/one.tex", `\includegraphics{knot}`),
    ("figs/knot.pdf", "figure"),
    ("sec/knot.pdf", "figure"),
    ("knot.png", "figure"),
  ]

  expect flattened(files) == [
    ("main.tex", `\input{one.tex}\input{pre.tex}`),
    ("one.tex", "\\includegraphics\{{figure}}"),
    ("pre.tex", submitted),
    (figure, "copy of {source}"),
  ]
}

test "a folder that a macro makes is unreadable, unless it's external" {
  files = [("main.tex", `\graphicspath{{\figs/}{b/}}\includegraphics{y}`), ("b/y.pdf", "figure")]
  expect reported(files) == [`unreadable main.tex:1 \figs/`]
  expect flattened(files, Settings { external: [`\figs/`] }) == [
    ("main.tex", `\graphicspath{{\figs/}{b/}}\includegraphics{y.pdf}`),
    ("y.pdf", "copy of b/y.pdf"),
  ]
}

test "a paper can have 100 different lists of folders, even if it has none of the folders" {
  lists = List.filled_by(100, i => "\\graphicspath\{\{f{i + 1}/}}\n").join("").repeat(2)
  expect reported([("main.tex", lists)]).is_empty()
  expect reported([("main.tex", lists + "\\graphicspath\{ \{./f1}%\n}")]).is_empty()

  one_more = each(`{{f101/}}`, `{{f1/}{f2/}}`, `{{C:/f1/}}`, `{{\f}}`, `{}`)
  files = [("main.tex", lists + `\input{a}\input{gone}`), ("a.tex", `\graphicspath` + one_more)]
  expect reported(files.map(((path, text)) => (path, text[..])))
    == ["too_many_references main.tex:0 "]
}

test "a list is reported even if another problem keeps its file from being gathered" {
  files = [
    ("main.tex", `\includegraphics{a.tex}\input{a}`),
    ("a.tex", `\input{b}`),
    ("b.tex", `\graphicspath{{#1}}`),
  ]

  expect reported(files) == ["used_two_ways main.tex:1 a", "unreadable b.tex:1 #1"]
}
