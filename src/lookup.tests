fn usual(name: Str) -> Command {
  Settings {}.commands.first_where(command => command.name == name) else panic("no such command")
}

// Looks up a path that's written in paper/text/intro.tex.
fn meaning(files: [Text], command: Command, written: Str) -> Outcome {
  settings = Settings { main: "paper/main.tex", external: ["xy", "#1"] }
  Listing(files).look_up(settings, command, "paper/text/intro.tex", written)
}

test "the main file's folder comes first, then the command's, and then the file's own" {
  command = Command { ..usual("input"), folders: ["shared"] }
  files: List<Text> = ["paper/a.tex", "shared/a.tex", "paper/text/a.tex", "a.tex"]
  first = each(0..3)
  expect meaning(files[first..], command, "a") == :file(files[first])
  expect meaning(files[3..], command, "a") == :missing
  expect meaning(files, command, "../shared/./a") == :file("shared/a.tex")
}

test "extensions are tried in order, unless one is written" {
  files: List<Text> = [
    "paper/a.png", "paper/a.pdf", "paper/a.png.pdf", "paper/b", "paper/b.tex", "paper/c.pgf",
  ]
  expect meaning(files, usual("includegraphics"), "a") == :file("paper/a.pdf")
  expect meaning(files, usual("includegraphics"), "a.png") == :file("paper/a.png")
  expect meaning(files, usual("input"), "b") == :file("paper/b.tex")
  expect meaning(files, usual("input"), "c.pgf") == :file("paper/c.pgf")
  expect meaning(files, usual("include"), "c.pgf") == :missing
}

test "a figure's first extension is tried in each of its folders before the next is" {
  command = Command { ..usual("includegraphics"), folders: ["figures"] }
  expect meaning(["paper/knot.png", "figures/knot.pdf"], command, "knot")
    == :file("figures/knot.pdf")
}

test "of any two files that a path could mean, the one that TeX would open is taken" {
  // Each list is in TeX's order, and ends with the file's own folder, where TeX doesn't look.
  (name, order) = each(
    ("input", "paper/a.tex paper/a x/a.tex x/a y/a.tex paper/text/a.tex"),
    ("includegraphics", "paper/a.pdf x/a.pdf y/a.pdf paper/a.png y/a.png x/a.eps paper/text/a.pdf"),
  )

  files = order.words().map(path => copy path)
  first = each(0..files.size)
  both = [files[each(first..files.size)], files[first]]
  expect meaning(both, Command { ..usual(name), folders: ["x", "y"] }, "a") == :file(files[first])
}

test "a path outside the paper, or to a folder, is missing" {
  written = each("/a", "../../../a", "", ".", "a.tex/", "a.tex/b/..", "A")
  expect meaning(["a.tex", "paper/a.tex"], usual("input"), written) == :missing
}

test "a package that the paper doesn't have is left to the journal" {
  expect meaning([], usual("usepackage"), "amsmath") == :left_alone
  expect meaning(["paper/ours.sty"], usual("usepackage"), "ours") == :file("paper/ours.sty")
  expect meaning([], usual("usepackage"), "shared/ours") == :missing
  expect meaning(["shared/ours.sty"], usual("usepackage"), "ours") == :missing
}

test "nothing is left to the journal that the paper has anywhere, in any capitals" {
  (name, extension) = each(
    ("usepackage", ".sty"),
    ("RequirePackage", ".STY"),
    ("documentclass", ".cls"),
    ("LoadClass", ".Cls"),
    ("bibliographystyle", ".bst"),
  )

  file = each("", "paper/", "paper/text/", "old/") + each("étale", "ÉTALE") + extension
  expect meaning([file], usual(name), "Étale") == :missing
  expect meaning([file], usual(name), "Etale") == :left_alone
}

test "a path that a macro makes is unreadable" {
  expect meaning([], usual(each("input", "usepackage")), each(`\name`, "a/#1")) == :unreadable
}

test "an external path is left alone, unless the paper has it" {
  expect meaning([], usual("input"), each("xy", "#1")) == :left_alone
  expect meaning(["paper/xy.tex"], usual("input"), "xy") == :file("paper/xy.tex")
}

test "a flat name is written with its extension, unless TeX would add it again" {
  expect spelling(usual("includegraphics"), "a.png") == "a.png"
  expect spelling(usual("usepackage"), "a-2.sty") == "a-2"
  name = each("a.tex.tex", ".tex", "a .tex")
  expect spelling(usual("include"), name) == name
}
