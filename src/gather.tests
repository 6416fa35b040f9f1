import ./helpers {
  bbl, bib, flattened, lines, origins, reported, sources_of, with_notes, with_refs,
}

test "a paper is flattened, with its clashes renamed and its comments stripped" {
  files = [
    (
      "paper/knots.tex",
      `\usepackage{amsmath, ../shared/notation}\include{one/text}\input two/text % Weak!`,
    ),
    ("paper/one/text.tex", `\includegraphics[scale=2]{one/plot}\bibliography{../shared/refs}`),
    ("paper/two/text.tex", `5\% \includegraphics{ plot.pdf }`),
    ("paper/one/plot.pdf", "figure"),
    ("paper/two/plot.pdf", "figure"),
    ("paper/referee.tex", "Not for the journal"),
    ("shared/notation.sty", `\def\K{K} % Bo's idea`),
    ("shared/refs.bib", `@misc{a, url = {a%20b}} % Unread`),
  ]

  expect flattened(files, Settings { main: "paper/knots.tex" }) == [
    ("knots.tex", `\usepackage{amsmath, notation}\include{text}\input text-2.tex %`),
    ("notation.sty", `\def\K{K} %`),
    ("text.tex", `\includegraphics[scale=2]{plot.pdf}\bibliography{refs}`),
    ("text-2.tex", `5\% \includegraphics{ plot-2.pdf }`),
    ("plot.pdf", "copy of paper/one/plot.pdf"),
    ("refs.bib", `@misc{a, url = {a%20b}} %`),
    ("plot-2.pdf", "copy of paper/two/plot.pdf"),
  ]
}

test "a figure isn't mistaken for one of another type from another folder" {
  files = [
    ("main.tex", `\includegraphics{a/plot}\includegraphics{b/plot}`),
    ("a/plot.png", "figure"),
    ("b/plot.pdf", "figure"),
  ]

  expect flattened(files)[0].1 == `\includegraphics{plot.png}\includegraphics{plot.pdf}`
}

test "what's left to the journal is listed once" {
  sources = sources_of([("main.tex", `\documentclass{amsart}\usepackage{tikz,tikz}`)])
  expect gather(Settings {}, sources).verdict is :ready(flat)
    and flat.left_alone == ["amsart", "tikz"]
}

test "a missing file, a circle or too many references blocks the paper" {
  expect reported([]) == ["missing main.tex:0 "]
  expect reported([("main.tex", `\input{a}\input{main}`)])
    == ["missing main.tex:1 a", "circular main.tex:0 "]
  expect reported([("main.tex", `\usepackage{a}`.repeat(20_001))])
    == ["too_many_references main.tex:0 "]
}

test "a path without braces isn't silently left out" {
  expect flattened([("main.tex", "\\input\n  a/b"), ("a/b.tex", "")])
    == [("main.tex", "\\input\n  b.tex"), ("b.tex", "")]
  expect reported([("main.tex", `\includegraphics[width=1cm]\knot`)])
    == [`unreadable main.tex:1 \knot`]
}

test "nor is a figure that has an overlay, or whose options a macro expands" {
  main = lines([
    `\includegraphics<2>[width=3cm]{figs/a}`,
    `\expandafter\includegraphics\expandafter[\opts]{figs/b}`,
  ])

  expect flattened([("main.tex", main), ("figs/a.pdf", "figure"), ("figs/b.pdf", "figure")]) == [
    ("main.tex", main.replace("figs/a", "a.pdf").replace("figs/b", "b.pdf")),
    ("a.pdf", "copy of figs/a.pdf"),
    ("b.pdf", "copy of figs/b.pdf"),
  ]

  expect reported([("main.tex", main)])
    == ["missing main.tex:1 figs/a", "missing main.tex:2 figs/b"]
}

test "the main file can't be a figure" {
  expect reported([("main.tex", "figure")]) == ["not_text main.tex:0 "]
}

test "a paper is blocked if a new name would change how it's read" {
  expect reported([("main.tex", `\verb.\input{a}`), ("a.tex", "")])
    == ["not_rewritable main.tex:0 "]
}

test "problems are listed by file and line" {
  main = "\\input\{main}\\input\{a}\\input\{b}\n\\graphicspath\{\{#1}}\n\\input\{c}"
  expect reported([("main.tex", main), ("a.tex", `\graphicspath{{#2}}`)]) == [
    "missing main.tex:1 b",
    "unreadable main.tex:2 #1",
    "missing main.tex:3 c",
    "unreadable a.tex:1 #2",
    "circular main.tex:0 ",
  ]
}

test "a package that the paper has in other capitals isn't silently left out" {
  files = [("main.tex", `\usepackage{amsmath,Notation}`), ("shared/notation.sty", "")]
  expect reported(files) == ["missing main.tex:1 Notation"]
  expect flattened(files, Settings { external: ["Notation"] })
    == [("main.tex", `\usepackage{amsmath,Notation}`)]
}

test "a figure that's drawn in TeX loses its comments, and brings the files that it inputs" {
  files = [
    ("main.tex", `\includegraphics{figs/k.tikz}`),
    ("figs/k.tikz", `\input{sh/n} % mine`),
    ("sh/n.tex", "n"),
  ]

  expect flattened(files)
    == [("main.tex", `\includegraphics{k.tikz}`), ("k.tikz", `\input{n.tex} %`), ("n.tex", "n")]
}

test "a file in UTF-16 isn't read as TeX, but can be printed" {
  var sources = sources_of([("main.tex", `\input{a}`)])
  sources["a.tex"] = :text([0xff, 0xfe, '%', 0, 'a', 0, '\n', 0])
  expect gather(Settings {}, sources).verdict
    == :blocked([Problem { kind: :not_text, file: "main.tex", line: 1, written: "a" }])

  sources["main.tex"] = :text(copy `\lstinputlisting{a.tex}`.bytes)
  expect gather(Settings {}, sources).verdict is :ready(flat)
    and flat.files[1] == FlatFile { name: "a.tex", source: "a.tex", text: none }
}

test "just a byte-order mark of UTF-16 blocks a file, wherever it's read as text" {
  (start, is_blocked): (List<u8>, Bool) = each(
    ([0xff, 0xfe], true),
    ([0xfe, 0xff, 0, 'a'], true),
    ([0xef, 0xbb, 0xbf], false),
    ([0xff], false),
    (['a', 0xff, 0xfe], false),
  )

  (main, path) = each(
    ("", "main.tex"),
    (`\include{a}`, "a.tex"),
    (`\usepackage{a}`, "a.sty"),
    (`\bibliography{a}`, "a.bib"),
    (`\includegraphics{a.tikz}`, "a.tikz"),
  )

  var sources = sources_of([("main.tex", main)])
  sources[path] = :text(start)
  match gather(Settings {}, sources).verdict {
    :blocked(problems) => expect is_blocked and problems.map(problem => problem.kind) == [:not_text]
    :ready(_) => expect not is_blocked
  }
}

// The files of a generated paper. Their names clash in each way that naming.stet knows.
const places = [
  "main.tex", "a/main.tex", "a/x.tex", "b/x.tex", "b/X.tex", "c/x", "c/x-2.tex", "a/b/x.tex",
]

type Place = Int where 0 <= it < 8
type Style = exact | without_extension | roundabout | commented_out
data Mention { from: Place, to: Place, style: Style }

fn Mention.line(self) -> Text {
  path = places[@to]
  match @style {
    :exact => "\\input\{{path}}"
    :without_extension => "\\input\{{path.trim_suffix(".tex")}} % secret"
    :roundabout => "\\input% secret\n\{./c/../{path}}"
    :commented_out => "%secret \\input\{{path}}"
  }
}

// Each file begins with its own path, so a reader can tell where a reference has led.
fn paper_with(mentions: [Mention], absent: Place?) -> Sources {
  var sources = Sources()
  for place, path in places {
    lines = mentions.filter(mention => mention.from == place).map(mention => mention.line())
    if absent != place {
      sources[path] = :text(concat([path, "\n", lines.join("\n")]))
    }
  }

  sources
}

// The model works from the mentions, and never sees the paper's text.
fn targets(mentions: [Mention], from: Int) -> List<Int> {
  mentions
    .filter(mention => mention.from == from and mention.style is not :commented_out)
    .map(mention => Int(mention.to))
}

fn beyond(mentions: [Mention], from: Int) -> Set<Int> {
  var found = Set.of(targets(mentions, from))
  for _ in places {
    for place in found.keys() { found.extend(targets(mentions, place)) }
  }

  found
}

// A path that isn't found from the main file's folder is tried from its own file's.
fn Mention.as_found(self, absent: Place?) -> Mention {
  if absent != @to { return self }
  nearby = "{places[@from].cut_last('/').0}/{places[@to]}"
  Mention { ..self, to: places.find(nearby) else @to }
}

fn expect_model(as_written: [Mention], absent: Place?) {
  mentions = as_written.map(mention => mention.as_found(absent))
  reachable = beyond(mentions, 0).union(Set.of([0])).keys()
  is_blocked = reachable.any(place => absent == place or beyond(mentions, place).has(place))
  :ready(flat) = gather(Settings {}, paper_with(as_written, absent)).verdict else {
    expect is_blocked
    return
  }

  expect not is_blocked
  expect flat.files.map(file => file.source).sorted()
    == reachable.map(place => copy places[place]).sorted()
  folder = Map.of(flat.files, file => (file.name, file.text?.utf8_lossy() else ""))
  expect Set.of(folder.keys().map(name => name.lower_ascii())).size == flat.files.size
  for name, text in folder {
    expect not name.has('/') and not text.contains("secret")

    // This opens each path as TeX would in the flat folder.
    opened = text.split('{').list()[1..].map(part => {
      written = part.cut('}').0
      target =
        folder.get("{written}.tex") else folder.get(written) else panic("a path leads nowhere")
      copy target.lines()[0]
    })

    from = places.find(text.lines()[0]) else panic("a file lost its first line")
    expect opened == targets(mentions, from).map(place => copy places[place])
  }
}

test "any paper is gathered or blocked as a model says" (mentions: List<Mention>, absent: Place?) {
  expect_model(mentions, absent)
}

// Most of the papers above have a circle, so these only mention later files.
test "a paper without a circle is gathered as a model says" (mentions: List<Mention>) {
  expect_model(mentions.filter(mention => mention.from < mention.to), none)
}

test "a path that's absent from the main file's folder may be found from its own" {
  expect_model(
    [Mention { from: 0, to: 1, style: :exact }, Mention { from: 1, to: 3, style: :exact }],
    3,
  )
}
