// Gathers generated papers that have one figure, and compares the file that's submitted with a
// model's. The model never scans any text, and shares no code with the program.
import ./gather
import ./paper_settings { Command, Settings }
import ./source_files { Sources }

// The main file is in paper/, and the figure is named in paper/sec/one.tex or one.tikz.
table Place | path: Str {
  top       | ""
  paper     | "paper/"
  section   | "paper/sec/"
  figs      | "paper/figs/"
  inner     | "paper/figs/sec/"
  art       | "art/"
  library   | "library/"
}

// A folder as it's listed, and where that is.
table Folder | text: Str          | path: Str {
  figs       | `{figs/}`          | "paper/figs/"
  no_slash   | `{./figs}`         | "paper/figs/"
  spread     | "\{%\n figs/sec }" | "paper/figs/sec/"
  art        | `{../art/}`        | "art/"
  top        | `{..}`             | ""
  empty      | `{}`               | "paper/"
  section    | `{sec/}`           | "paper/sec/"
  gone       | `{gone/}`          | "paper/gone/"
  cut_short  | `{fig}`            | "paper/fig/"
  absolute   | `{/art/}`          | "/art/"
  windows    | `{C:/art/}`        | "C:/art/"
}

table Host   | path: Str           | before: Str | is_obeyed: Bool {
  main_file  | "paper/main.tex"    | ""          | true
  section    | "paper/sec/one.tex" | ""          | true
  later      | "paper/sec/two.tex" | ""          | true
  package    | "art/ours.sty"      | ""          | true
  drawing    | "paper/k.tikz"      | ""          | false
  in_drawing | "paper/axes.tex"    | ""          | false
  shared     | "paper/colors.tex"  | ""          | true
  comment    | "paper/main.tex"    | "%"         | false
  defined    | "paper/main.tex"    | `\def`      | false
  listing    | "paper/demo.tex"    | ""          | false
  unused     | "paper/unused.tex"  | ""          | false
}

table Gap | text: Str {
  nothing | ""
  comma   | ", "
  comment | "% \{../art/}\n  "
}

table Extension | text: Str {
  pdf           | ".pdf"
  png           | ".png"
  eps           | ".eps"
}

table Written | route: Str | extension: Str {
  bare        | ""         | ""
  exact       | ""         | ".png"
  below       | "sec/"     | ""
  beside      | "../figs/" | ""
}

type Folders = List<Folder> where it.size <= 3
data Declared { host: Host, folders: Folders, gap: Gap }
type Lists = List<Declared> where it.size <= 3
type Figures = List<(Place, Extension)> where it.size <= 8

// With `has_library`, every command has library/ in its `folders`.
data Paper { lists: Lists, figures: Figures, has_library: Bool, is_in_drawing: Bool }

fn Paper.sources(self, reference: Str) -> Sources {
  var texts = Map.of(Host.all, host => (copy host.path, copy ""))
  texts["paper/main.tex"] =
    `\input{sec/one}\input{sec/two}\usepackage{../art/ours}\verbatiminput{demo.tex}`
  texts["paper/main.tex"].add(`\includegraphics{k.tikz}\includegraphics{sec/one.tikz}`)
  texts["paper/k.tikz"] = `\input{axes}\input{colors}`
  texts["paper/sec/two.tex"] = `\input{colors}`
  texts["paper/sec/one.tikz"] = ""
  texts[if @is_in_drawing { "paper/sec/one.tikz" } else { "paper/sec/one.tex" }] = reference
  for list in @lists {
    folders = list.folders.map(folder => folder.text).join(list.gap.text)
    texts[list.host.path].add("{list.host.before}\\graphicspath \{{folders}}\n")
  }

  var sources = Sources()
  for path, text in texts { sources[path] = :text(copy text.bytes) }
  for (place, extension) in @figures { sources["{place.path}x{extension.text}"] = :figure }
  sources
}

// The file that `route` and `name` lead to from the folder `start`.
fn open(files: [Text], start: Str, route: Str, name: Str) -> Text? {
  if not files.any(path => path.starts_with(start)) { return none }
  var folders = List<Text>()
  for folder in "{start}{route}".split('/') {
    if folder == ".." { _ = try folders.pop() } else if folder != "" { folders.push("{folder}/") }
  }

  path = folders.join("") + name
  if files.has(path) { path } else { none }
}

fn first_fit(files: [Text], starts: [Text], route: Str, names: [Text]) -> Text? {
  for name in names {
    for start in starts {
      if open(files, start, route, name) is some(path) { return path }
    }
  }

  none
}

// The file that's meant, or the kind of problem.
fn Paper.model(self, is_graphics: Bool, written: Written) -> Text {
  files = @sources("").keys()
  names = Extension.all
    .filter(extension => is_graphics or extension is :pdf)
    .map(extension => "x{extension.text}")
  tried: List<Text> = if written.extension == "" { names } else { ["x{written.extension}"] }
  var lists = @lists.filter(list => is_graphics and list.host.is_obeyed).map(list => list.folders)
  if lists.is_empty() { lists.push([]) }

  var found = Set<Text>()
  for list in lists {
    var starts: List<Text> = ["paper/"]
    for folder in list { starts.push(folder.path) }
    if @has_library { starts.push("library/") }
    if first_fit(files, starts, written.route, tried) is some(path) { found.add(path) }
  }

  if found.size > 1 { return "ambiguous" }
  found.keys().first() else first_fit(files, ["paper/sec/"], written.route, tried) else "missing"
}

fn Paper.outcome(self, command: Str, written: Written) -> Text {
  var settings = Settings { main: "paper/main.tex" }
  if @has_library {
    settings.commands = settings.commands.map(usual => Command { ..usual, folders: ["library"] })
  }

  match gather.gather(
    settings,
    @sources("\\{command}\{{written.route}x{written.extension}}"),
  ).verdict {
    :blocked(problems) => problems.map(problem => problem.kind.name).join(" ")
    :ready(flat) =>
      flat.files.filter(file => file.name.starts_with("x")).map(file => file.source).join(" ")
  }
}

test "a path with a folder of its own starts from a listed one" {
  list = Declared { host: :main_file, folders: [:figs], gap: :nothing }
  paper = Paper {
    lists: [list],
    figures: [(:inner, :png)],
    has_library: false,
    is_in_drawing: false,
  }

  expect paper.outcome("includegraphics", :below) == "paper/figs/sec/x.png"
}

test "the figure that TeX would print is submitted, or else the paper is blocked" (paper: Paper) {
  for written in Written.all {
    expect paper.outcome("includegraphics", written) == paper.model(true, written)
    expect paper.outcome("includepdf", written) == paper.model(false, written)
  }
}
