// Gathers papers whose files would take a name that the journal's TeX supplies, reads or writes.
import ./helpers { bbl, bib, flattened, lines, origins }
import ./paper_settings { Settings }

test "a file of ours doesn't take the place of one that the journal supplies" {
  files = [("main.tex", `\input{xy}\input{ours/xy}`), ("ours/xy.tex", "")]
  expect flattened(files, Settings { external: ["xy"] })
    == [("main.tex", `\input{xy}\input{xy-2.tex}`), ("xy-2.tex", "")]
}

test "a file doesn't take the name of one that the journal's TeX writes" {
  main = lines([`\includegraphics{figures/knots}\verbatiminput{runs/knots.log}\input{knots.toc}`])
  files = [
    ("knots.tex", main[..]),
    ("figures/knots.pdf", "figure"),
    ("runs/knots.log", "log"),
    ("knots.toc", "toc"),
  ]

  expect flattened(files, Settings { main: "knots.tex" }) == [
    (
      "knots.tex",
      lines([`\includegraphics{knots-2.pdf}\verbatiminput{knots-2.log}\input{knots.toc}`]),
    ),
    ("knots-2.pdf", "copy of figures/knots.pdf"),
    ("knots-2.log", "copy of runs/knots.log"),
    ("knots.toc", "toc"),
  ]
}

test "an old .bbl doesn't become the reference list of a paper that has none" {
  main = lines([`\input{old/main.bbl}\bibliography{refs}`])
  expect flattened([("main.tex", main), ("old/main.bbl", bbl), ("refs.bib", bib)]) == [
    ("main.tex", lines([`\input{main-2.bbl}\bibliography{refs}`])),
    ("main-2.bbl", bbl),
    ("refs.bib", bib),
  ]
}

test "a file is numbered just if the journal's TeX uses its name, and the author's didn't" {
  used = ["pdf", "dvi", "ps", "aux", "log", "out", "toc", "bbl", "blg"]
  extension = (used[..] + ["png", "v1.pdf", "pdf.txt"])[each(0..12)]
  (main, stem) = each(("p/main.tex", "main"), ("p/Knots.v2.ltx", "KNOTS.v2"))
  for (folder, route) in [("p/", ""), ("p/a/", "a/"), ("", "../")] {
    for spelled in [copy extension, extension.upper_ascii()] {
      path = "{folder}{stem}.{spelled}"
      files = [(main, "\\verbatiminput\{{route}{stem}.{spelled}}"[..]), (path[..], "")]
      is_numbered = used.has(extension) and folder != "p/"
      expect (origins(files, Settings { main })[1] == "{stem}.{spelled} from {path}") != is_numbered
    }
  }
}

test "a file that the author's TeX already used is numbered only if it clashes" {
  main = lines([`\input{main.toc}\input{Main.toc}`])
  expect flattened([("main.tex", main), ("main.toc", "a\n"), ("Main.toc", "b\n")]) == [
    ("main.tex", lines([`\input{main.toc}\input{Main-2.toc}`])),
    ("main.toc", "a\n"),
    ("Main-2.toc", "b\n"),
  ]
}

test "the names that the journal's TeX uses follow the main file's, if that gets a number" {
  (bibliography, more) = each(("", ""), (`\bibliography{refs}`, " main-2.bbl"))
  main = `\input{../main.tex}\includepdf{a/main}\includepdf{b/main}\includepdf{main-2}`
  files = [
    ("main.tex", "{main}{bibliography}"[..]),
    ("a/main.pdf", "figure"),
    ("b/main.pdf", "figure"),
    ("main-2.pdf", "figure"),
    ("main.bbl", ""),
  ]

  flat = flattened(files, Settings { external: ["refs", "../main.tex"] })
  expect flat.map(file => file.0).join(" ") == "main-2.tex main.pdf main-3.pdf main-2-2.pdf{more}"
}
