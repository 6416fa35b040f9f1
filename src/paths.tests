test "ordinary paths are usable" {
  expect is_path(each("main.tex", "figures/trefoil knot.v2.pdf", "Poincaré/a_b,c", ".latexmkrc"))
}

test "a file has only one spelling of its path" {
  expect not is_path(each("", "/a", "a/", "a//b", "./a", "a/../b", "..", " a", "a /b"))
}

test "a path can't have what TeX or a file system would misread" {
  expect not is_path(each(`a\b`, "50%.tex", `a{b}`, "#1", "a:b", "a\nb", "a\tb", "a\u{202e}b"))
}

test "names and paths have a largest size" {
  expect is_path("a".repeat(200)) and not is_path("a".repeat(201))
  expect is_path("a/".repeat(499) + "bb") and not is_path("a/".repeat(500) + "b")
}

test "a path splits into its folder, its name and its extension" {
  expect folder_of("a/b/c.tex") == "a/b" and name_of("a/b/c.tex") == "c.tex"
  expect folder_of("c.tex") == "" and name_of("c.tex") == "c.tex"
  expect split_extension("knot.v2.pdf") == ("knot.v2", ".pdf")
  expect split_extension("macros") == ("macros", "")
}

test "a .bbl has its main file's path, but for the last extension" {
  expect with_bbl_extension("paper/knots.v2.tex") == "paper/knots.v2.bbl"
  expect with_bbl_extension("v1.2/knots") == "v1.2/knots.bbl"
}

test "a relative path is followed from a folder" {
  expect resolve("", "a.tex") == "a.tex"
  expect resolve("paper", "./text//a.tex") == "paper/text/a.tex"
  expect resolve("paper/text", "../../shared/a.tex") == "shared/a.tex"
}

test "a relative path can't leave the paper" {
  expect resolve("paper", each("/etc/passwd", "../../a.tex", "../../paper/a.tex")) is none
}
