test "files that don't clash keep their names" {
  expect assign(["paper/main.tex", "refs/main.bib", "a/knot.pdf", "b/knot.png"], [])
    == ["main.tex", "main.bib", "knot.pdf", "knot.png"]
}

test "later files of the same name are numbered" {
  expect assign(["a/knot.pdf", "b/knot.pdf", "c/knot.pdf"], [])
    == ["knot.pdf", "knot-2.pdf", "knot-3.pdf"]
}

test "a numbered name doesn't displace a file that already has it" {
  expect assign(["a/knot.pdf", "b/knot.pdf", "knot-2.pdf"], [])
    == ["knot.pdf", "knot-3.pdf", "knot-2.pdf"]
}

test "names clash if they differ only in case, or in how an accent is typed" {
  expect assign(["knot.pdf", "Knot.PDF"], []) == ["knot.pdf", "Knot-2.PDF"]
  expect assign(["\u{e9}.tex", "e\u{301}.tex"], []) == ["\u{e9}.tex", "e\u{301}-2.tex"]
}

test "a name clashes with itself plus an extension" {
  expect assign(["a/macros", "b/macros.tex"], []) == ["macros", "macros-2.tex"]
  expect assign(["b/macros.tex", "a/macros"], []) == ["macros.tex", "macros-2"]
}

test "a reserved name is given to no file" {
  expect assign(["ours/amsmath.sty"], ["amsmath.sty"]) == ["amsmath-2.sty"]
}

test "the longest names are still usable once they're numbered" {
  name = each("é".repeat(98) + ".tex", "a." + "b ".repeat(98) + "bb")
  expect assign(["a/{name}", "b/{name}"], []).all(flat => paths.is_name(flat))
}

test "a .bbl is named after the main file, and an earlier file makes way for it" {
  other = each("old/main.bbl", "Main.BBL", "main.bbl.tex")
  expect assign_with_bbl(["p/main.tex", other, "p/main.bbl", "a/main.tex"], 2, [], false)
    == ["main.tex", numbered(paths.name_of(other), 2), "main.bbl", "main-2.tex"]
}

test "the main file and its .bbl are numbered together" {
  reserved: List<Text> = [each("main.tex", "MAIN.bbl", "main"), "main-2.bbl"]
  expect assign_with_bbl(["main.tex", "main-3.tex", "main.bbl"], 2, reserved, false)
    == ["main-4.tex", "main-3.tex", "main-4.bbl"]
}

test "the main file gets another extension only if it could be taken for its .bbl" {
  (own, tries_bbl, name) = each(
    ("main", false, "main"),
    ("main", true, "main.tex"),
    ("main.ltx", true, "main.ltx"),
    ("main.BBL", false, "main.tex"),
  )

  expect assign_with_bbl([own, "main.bbl"], 1, [], tries_bbl) == [name, "main.bbl"]
}

test "the longest main files get usable names for both" {
  own = each("é".repeat(98), "é".repeat(98) + ".BBL", "a.bbl{" ".repeat(190)}b")
  bbl = paths.with_bbl_extension(own)
  reserved: List<Text> = if each(true, false) { [own] } else { [] }
  names = assign_with_bbl([own, bbl], 1, reserved, each(true, false))
  expect names.all(name => paths.is_name(name)) and names[0] != names[1]
}
