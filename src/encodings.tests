// Gathers papers that have a file in UTF-16.
import ./gather { FlatFile }
import ./helpers { sources_of }
import ./paper_settings { Settings }
import ./problems { Problem }

test "a file in UTF-16 isn't read as TeX, but can be printed" {
  var sources = sources_of([("main.tex", `\input{a}`)])
  sources["a.tex"] = :text([0xff, 0xfe, '%', 0, 'a', 0, '\n', 0])
  expect gather.gather(Settings {}, sources).verdict
    == :blocked([Problem { kind: :not_text, file: "main.tex", line: 1, written: "a" }])

  sources["main.tex"] = :text(copy `\lstinputlisting{a.tex}`.bytes)
  expect gather.gather(Settings {}, sources).verdict is :ready(flat)
    and flat.files[1] == FlatFile { name: "a.tex", source: "a.tex", text: none }
}

test "just a byte-order mark of UTF-16 blocks a file, wherever it's read as text" {
  (start, is_blocked): (List<u8>, Bool) = each(
    ([0xff, 0xfe], true),
    ([0xfe, 0xff, 0, 'a'], true),
    ([0xef, 0xbb, 0xbf], false),
    ([0xff], false),
    (['a', 0xff, 0xfe], false),
  )

  (main, path) = each(
    ("", "main.tex"),
    (`\include{a}`, "a.tex"),
    (`\usepackage{a}`, "a.sty"),
    (`\bibliography{a}`, "a.bib"),
    (`\includegraphics{a.tikz}`, "a.tikz"),
  )

  var sources = sources_of([("main.tex", main)])
  sources[path] = :text(start)
  match gather.gather(Settings {}, sources).verdict {
    :blocked(problems) => expect is_blocked and problems.map(problem => problem.kind) == [:not_text]
    :ready(_) => expect not is_blocked
  }
}
