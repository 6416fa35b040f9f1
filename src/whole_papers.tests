// Gathers generated papers that use every usual command, and compares the answer with a model's.
// The model keeps each file as a list of mentions, so it never scans any text, and it finds files
// by its own reading of NOTES.md. It shares no code with the program.
import ./gather { Flat }
import ./paper_settings { Command, Settings }
import ./source_files { Sources }

type Kind = tex | bibtex | raw

// `tries` has the extensions that TeX tries, and `exists` has those that the named files may have.
table Use | opening: Str                   | kind: Kind | tries: Str       | exists: Str {
  input   | `\input{`                      | :tex       | ".tex"           | ".tex none .pgf .tikz .bbl"
  plain   | `\input `                      | :tex       | ".tex"           | ".tex"
  include | `\include {`                   | :tex       | ".tex"           | ".tex"
  only    | `\includeonly{`                | :tex       | ".tex"           | ".tex"
  package | `\usepackage[a={b]}]{`         | :tex       | ".sty"           | ".sty"
  needs   | `\RequirePackage{`             | :tex       | ".sty"           | ".sty"
  class   | `\documentclass[12pt]{`        | :tex       | ".cls"           | ".cls"
  parent  | `\LoadClass{`                  | :tex       | ".cls"           | ".cls"
  refs    | `\bibliography{`               | :bibtex    | ".bib"           | ".bib"
  biber   | `\addbibresource{`             | :bibtex    | ""               | ".bib"
  style   | `\bibliographystyle{`          | :raw       | ".bst"           | ".bst"
  figure  | `\includegraphics*[a=\b] [c]{` | :raw       | ".pdf .png .eps" | ".pdf .png .eps .tikz"
  pages   | `\includepdf[pages=-]{`        | :raw       | ".pdf"           | ".pdf"
  listing | `\lstinputlisting{`            | :raw       | ""               | ".m .tex none .tikz .bbl"
  printed | `\verbatiminput{`              | :raw       | ""               | ".m"
}

fn Use.is_list(self) -> Bool { self is :only | :package | :needs | :refs }
fn Use.may_be_installed(self) -> Bool { self is :package | :needs | :class | :parent | :style }
fn Use.always_adds(self) -> Bool { @may_be_installed() or self is :include | :only | :refs }

fn Use.kind_of(self, path: Str) -> Kind {
  if self is :figure and path.ends_with(".tikz") { :tex } else { @kind }
}

table Folder | path: Str {
  top        | ""
  paper      | "paper/"
  part       | "paper/part/"
  library    | "library/"
}

table Stem | text: Str {
  x        | "x"
  capital  | "X"
  numbered | "x-2"
  dotted   | "x.v1"
  main     | "main"
}

type Route = from_main | from_own_folder | roundabout | name_alone
type Small = Int where 0 <= it < 6

data Target {
  folder: Folder,
  stem: Stem,
  extension: Small,
  route: Route,
  has_extension: Bool,
  is_uploaded: Bool,
}

type Targets = List<Target> where 1 <= it.size <= 3
type Layout = tight | loose | commented_out | verbatim
data Wish { from: Small, use: Use, targets: Targets, layout: Layout }
type Wishes = List<Wish> where it.size <= 24

// With `has_library`, every command also looks in library/, and "X" is listed as external.
// Each of `bbl_folders` starts with a main.bbl.
data Setup { main_folder: Folder, has_library: Bool, bbl_folders: List<Folder> }

data Mention { use: Use, paths: List<Text>, layout: Layout }
type Paper { setup: Setup, files: Map<Text, List<Mention>> }

fn Paper.main(self) -> Text { "{@setup.main_folder.path}main.tex" }
fn Paper.bbl(self) -> Text { "{@setup.main_folder.path}main.bbl" }

fn Paper.new(setup: Setup) -> Paper {
  var paper = Paper { setup, files: Map() }
  paper.files[paper.main()] = []
  for folder in setup.bbl_folders { paper.files["{folder.path}main.bbl"] = [] }
  paper
}

fn name_in(path: Str) -> Str { path.cut_last('/').1 else path }
fn folder_in(path: Str) -> Str { path.trim_suffix(name_in(path)) }
fn is_figure(path: Str) -> Bool { [".pdf", ".png", ".eps"].any(end => path.ends_with(end)) }

// Adds a mention to one of the TeX files that the paper has reached so far.
fn Paper.grant(edit self, wish: Wish) {
  hosts = @reached().filter((_, kind) => kind is :tex).keys()
  host = hosts[wish.from % hosts.size]
  var paths = List<Text>()
  for target in wish.targets.first_items(if wish.use.is_list() { 3 } else { 1 }) {
    extensions = wish.use.exists.words().map(word => word.trim_prefix("none"))
    name = "{target.stem.text}{extensions[target.extension % extensions.size]}"
    if target.is_uploaded { _ = @files.get_or_insert("{target.folder.path}{name}", []) }

    start = if target.route is :from_own_folder { folder_in(host) } else { @setup.main_folder.path }
    folder = match target.route {
      :name_alone => ""
      :roundabout => "./a/../{"../".repeat(start.count("/"))}{target.folder.path}"
      else => target.folder.path.strip_prefix(start)
        else "{"../".repeat(start.count("/"))}{target.folder.path}"
    }

    is_needed = target.has_extension or wish.use.tries == ""
    paths.push("{folder}{if is_needed { name } else { target.stem.text }}")
  }

  @files[host].push(Mention { use: wish.use, paths, layout: wish.layout })
}

// The first of `files` that TeX would try, if it ran in the folder `start`.
fn open(files: [Text], start: Str, use: Use, written: Str) -> Text? {
  var folders = List<Text>()
  for folder in "{start}{folder_in(written)}".split('/') {
    if folder == ".." {
      _ = try folders.pop()
    } else if folder != "." and folder != "" {
      folders.push("{folder}/")
    }
  }

  tries(use, written).map(name => folders.join("") + name).first_where(path => files.has(path))
}

fn tries(use: Use, written: Str) -> List<Text> {
  name = name_in(written)
  extensions = use.tries.words().list()
  if extensions.any(extension => name.ends_with(extension)) { return [name] }
  extensions.map(extension => "{name}{extension}")
    + if use.always_adds() { [] } else { [copy name] }
}

fn Paper.find(self, from: Str, use: Use, written: Str) -> Text? {
  files = @files.keys()
  in_main = open(files, @setup.main_folder.path, use, written)
  in_library = if @setup.has_library { open(files, "library/", use, written) } else { none }

  // graphicx takes the earlier extension, whichever of its folders has it.
  found = [in_main, in_library].filter_map(path => path)
  best = found.min_by(path => if use is :figure {
    tries(use, written).find(name_in(path)) else panic("it wasn't tried")
  } else {
    0
  })

  best else open(files, folder_in(from), use, written)
}

fn Paper.may_lack(self, use: Use, written: Str) -> Bool {
  wanted = tries(use, written).map(name => name.lower_ascii())
  is_elsewhere = @files.keys().any(path => wanted.has(name_in(path).lower_ascii()))
  (@setup.has_library and written == "X")
    or (use.may_be_installed() and not written.has('/') and not is_elsewhere)
}

data Edge { use: Use, written: Text, target: Text? }

fn Paper.edges(self, from: Str) -> List<Edge> {
  @files[from].filter(mention => mention.layout is :tight | :loose).flat_map(mention => {
    use = mention.use
    mention.paths.map(written => Edge { use, written, target: @find(from, use, written) })
  })
}

fn Paper.reads_bbl(self, from: Str) -> Bool {
  @files.has(@bbl()) and @edges(from).any(edge => edge.use.kind is :bibtex)
}

// The files that `from` leads to, each with the way that it's first read.
fn Paper.beyond(self, from: Str) -> Map<Text, Kind> {
  var found = Map<Text, Kind>(), waiting: List<Text> = [from]
  var needs_bbl = false
  while not waiting.is_empty() {
    path = waiting.remove(0)
    if @reads_bbl(path) { needs_bbl = true }
    for edge in @edges(path) {
      target = edge.target else continue
      if found.has(target) { continue }
      found[target] = edge.use.kind_of(target)
      if found[target] is :tex { waiting.push(target) }
    }

    if waiting.is_empty() and needs_bbl and not found.has(@bbl()) {
      found[@bbl()] = :tex
      waiting.push(@bbl())
    }
  }

  found
}

fn Paper.reached(self) -> Map<Text, Kind> {
  var reached = @beyond(@main())
  reached[@main()] = :tex
  reached
}

fn Paper.needs_bbl(self) -> Bool {
  @reached().any((path, kind) => kind is :tex and @reads_bbl(path))
}

fn Paper.is_sound(self) -> Bool {
  reached = @reached()
  if @needs_bbl() and reached[@bbl()] is not :tex and not @edges(@bbl()).is_empty() { return false }
  reached.all(
    (path, kind) => kind is not :tex
      or (not @beyond(path).has(path) and @edges(path).all(edge => {
        if edge.target is some(target) {
          reached[target] == edge.use.kind_of(target)
        } else {
          @may_lack(edge.use, edge.written)
        }
      }))
  )
}

// Writes a file out, with `comment` in each comment and `spell` giving each path that counts.
fn Paper.text(self, path: Str, comment: Str, spell: fn(Use, Str) -> Text) -> Text {
  if path.ends_with(".bib") { return "@misc\{a,%{comment}\n url = \{{path}%20}}" }
  var text = "{path} is 5\\% done%{comment}\r\n"
  for mention in @files[path] {
    use = mention.use
    paths = if mention.layout is :tight | :loose {
      mention.paths.map(written => spell(use, written))
    } else {
      mention.paths
    }

    closing = if use is :plain { " " } else { "}" }
    tight = "{use.opening}{paths.join(",")}{closing}"
    text.add(match mention.layout {
      :loose => "{use.opening}%{comment}\n {paths.join(" ,%{comment}\n")} {closing}"
      :tight => tight
      :commented_out => "\\\\%{if comment == "" { "" } else { tight }}\n"
      :verbatim => "\\verb|%{tight}|"
    })
  }

  text
}

fn Paper.original(self, path: Str) -> Text {
  @text(path, ` secret \input{x} ]`, (_, written) => written)
}

fn Paper.gather(self) -> gather.Verdict {
  var settings = Settings { main: @main() }, sources = Sources()
  if @setup.has_library {
    settings.commands =
      settings.commands.map(command => Command { ..command, folders: ["library"] })
    settings.external = ["X"]
  }

  for path, _ in @files {
    sources[path] = if is_figure(path) { :figure } else { :text(@original(path).into_bytes()) }
  }

  gather.gather(settings, sources).verdict
}

fn expect_submission(paper: Paper, flat: Flat) {
  reached = paper.reached()
  expect flat.files[0].source == paper.main()
  expect flat.files.map(file => file.source).sorted() == reached.keys().sorted()
  names = Map.of(flat.files, file => (file.source, file.name))
  folder = names.values().map(name => name.lower_ascii())
  expect Set.of(folder).size == flat.files.size and not folder.any(name => name.has('/'))
  if paper.needs_bbl() {
    expect names[paper.bbl()] == names[paper.main()].replace(".tex", ".bbl")
  }

  var left_alone = Set<Text>()
  for file in flat.files {
    if ["main.pdf", "main.bbl"].has(file.name.lower_ascii()) {
      expect file.source == "{paper.setup.main_folder.path}{file.name}"
    }

    if reached[file.source] is :raw {
      expect file.text is none
      continue
    }

    // Each path has to open the same file as before, or none, even where case is ignored.
    expected = paper.text(file.source, "", (use, written) => {
      name = paper.find(file.source, use, written).map(target => names[target])
      spelled = match name {
        none => written
        some(flat_name) => flat_name.trim_suffix(if use.always_adds() { use.tries } else { "" })
      }

      expect open(folder, "", use, spelled.lower_ascii()) == name?.lower_ascii()
      if name is none { _ = left_alone.add(written) }
      spelled
    })

    expect file.text?.utf8_lossy() == expected
  }

  expect flat.left_alone.sorted() == left_alone.keys().sorted()
}

test "a paper is gathered if it's sound, and is blocked if it isn't" (
  setup: Setup,
  wishes: Wishes,
) {
  // A wish that breaks the paper is then left out, so that the paper goes on growing.
  var paper = Paper(setup)
  for wish in wishes {
    var next = copy paper
    next.grant(wish)
    expect (next.gather() is :ready(_)) == next.is_sound()
    if next.is_sound() { paper = next }
  }

  :ready(flat) = paper.gather() else panic("a sound paper is blocked")
  expect_submission(paper, flat)
}
