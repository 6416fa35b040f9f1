test "files that don't clash keep their names" {
  expect assign(["paper/main.tex", "refs/main.bib", "a/knot.pdf", "b/knot.png"], [])
    == ["main.tex", "main.bib", "knot.pdf", "knot.png"]
}

test "later files of the same name are numbered" {
  expect assign(["a/knot.pdf", "b/knot.pdf", "c/knot.pdf"], [])
    == ["knot.pdf", "knot-2.pdf", "knot-3.pdf"]
}

test "a numbered name doesn't displace a file that already has it" {
  expect assign(["a/knot.pdf", "b/knot.pdf", "knot-2.pdf"], [])
    == ["knot.pdf", "knot-3.pdf", "knot-2.pdf"]
}

test "names clash if they differ only in case, or in how an accent is typed" {
  expect assign(["knot.pdf", "Knot.PDF"], []) == ["knot.pdf", "Knot-2.PDF"]
  expect assign(["\u{e9}.tex", "e\u{301}.tex"], []) == ["\u{e9}.tex", "e\u{301}-2.tex"]
}

test "a name clashes with itself plus an extension" {
  expect assign(["a/macros", "b/macros.tex"], []) == ["macros", "macros-2.tex"]
  expect assign(["b/macros.tex", "a/macros"], []) == ["macros.tex", "macros-2"]
}

test "a reserved name is given to no file" {
  expect assign(["ours/amsmath.sty"], ["amsmath.sty"]) == ["amsmath-2.sty"]
}

test "the longest names are still usable once they're numbered" {
  name = each("é".repeat(98) + ".tex", "a." + "b ".repeat(98) + "bb")
  expect assign(["a/{name}", "b/{name}"], []).all(flat => paths.is_name(flat))
}
