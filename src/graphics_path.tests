import ./helpers { sources_of }

fn declared(text: Str) -> Declared {
  of_paper(Settings {}, sources_of([
    ("main.tex", text),
    ("a/x.pdf", "figure"),
    ("b/c/x.pdf", "figure"),
  ]))
}

test "a list has each folder that the paper has once, and a repeated list counts once" {
  list = `\graphicspath{{b}{gone/},{a/}{b/c/..}{main.tex}{~/a/}}`
  expect declared(list + list + `\graphicspath{}`).lists == [["b", "a"], []]
}

test "a folder without braces of its own leads nowhere, as in TeX" {
  expect declared(`\graphicspath{a/}`) == Declared { lists: [[]] }
}

test "a list that's only mentioned or printed doesn't count" {
  expect declared(
    each(
      `\renewcommand{\graphicspath}[1]{a}`,
      `\let\old\graphicspath{{a/}}`,
      `\ifx\graphicspath\undefined`,
      `\ifdefined \graphicspath \else`,
      `\verb|\graphicspath{{a/}}|`,
      `\graphicspaths{{a/}}`,
    )
  ) == Declared {}
}

test "a folder that can't be read is reported on its command's line" {
  (list, written) = each(
    ("\{\{a/}\n\{\\root/b/}}", `\root/b/`),
    (`{{\subfix{a/}}{a/}}`, `\subfix{a/}`),
    (`{{a/}\more}`, `\more`),
    (`{{#1}}`, "#1"),
    (`{{"a/"}}`, `"a/"`),
    (`\folders`, `\folders`),
    (`{{a/}`, `{`),
  )

  expect declared("\n\\graphicspath{list}").unreadable
    == [Problem { kind: :unreadable, file: "main.tex", line: 2, written }]
}

test "a text of unclosed lists is read just a few times, and has a bounded report" {
  expect declared(`\graphicspath{`.repeat(100_000)).unreadable.size == walk.max_references
}
