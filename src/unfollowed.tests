import ./helpers { flattened, lines, reported, sources_of }
import ./walk

fn written_in(files: [(Str, Str)], settings: Settings = Settings {}) -> List<Text> {
  sources = sources_of(files)
  found = in_files(settings, sources, walk.reach(settings, sources))
  found.unreadable.filter_map(problem => problem.written)
}

test "all that's in the first braces is reported" {
  expect written_in([("main.tex", `\import{\top{}/ch/}{one}\import{}{two}\subfile{three`)])
    == [`\top{}/ch/`, "", `{`]
}

test "a command that's configured is followed instead" {
  settings = Settings { commands: [Command { name: "subfile", format: :tex }] }
  expect written_in([("main.tex", `\subfile{a}`), ("a", `\import{b/}{c}`)], settings) == ["b/"]
}

test "a test looks where the paper's input command does, or else where the usual one does" {
  files = [("main.tex", `\IfFileExists{a}{}{}\IfFileExists{b}{}{}`), ("a.tex", ""), ("lib/b", "")]
  input = Command { name: "input", format: :tex, folders: ["lib"] }
  expect written_in(files, Settings { commands: [input] }) == ["b"]
  expect written_in(files, Settings { commands: [] }) == ["a"]
}

test "a text of unclosed arguments is read just a few times, and has a bounded report" {
  text = each(`\import{`, `\import[\import{a}`, `\PassOptionsToClass{\PassOptionsToClass{}{a/b}`)
    .repeat(100_000)
  expect written_in([("main.tex", text)]).size == max_reported
}

test "a chapter that's imported isn't silently left out" {
  main = "\\import\{ch/}\{one}\n\\subfile\{ch/two}"
  expect reported([("main.tex", main), ("ch/one.tex", ""), ("ch/two.tex", "")])
    == ["unreadable main.tex:1 ch/", "unreadable main.tex:2 ch/two"]
}

test "a file that's input if it exists isn't silently left out" {
  main = `\def\import{x}\InputIfFileExists{j.cfg}{}{}`
  expect flattened([("main.tex", main)]) == [("main.tex", main)]
  expect reported([("main.tex", main), ("j.cfg", "")]) == ["unreadable main.tex:1 j.cfg"]
}

table Naming   | command: Str        | is_test: Bool {
  plain_import | "import"            | false
  sub_import   | "subimport"         | false
  input_from   | "inputfrom"         | false
  sub_input    | "subinputfrom"      | false
  include_from | "includefrom"       | false
  sub_include  | "subincludefrom"    | false
  subfile      | "subfile"           | false
  exists       | "IfFileExists"      | true
  input_if     | "InputIfFileExists" | true
}

// What comes before the command's name, and between that and its path.
table Layout | before: Str    | after: Str        | closing: Str | is_used: Bool {
  tight      | ""             | `{`               | `}{b}`       | true
  starred    | ""             | `* { `            | ` }{b}`      | true
  options    | ""             | `[a={b}] {`       | "}"          | true
  spread     | ""             | "% \{c}\n \{%\n " | "%\n}"       | true
  in_macro   | `\def\a{`      | `{`               | "}}"         | true
  comment    | "%"            | `{`               | "}"          | false
  printed    | `\verb|`       | `{`               | "}|"         | false
  defined    | `\def`         | `{`               | "}"          | false
  mentioned  | `\newcommand{` | `}[1]{`           | "}"          | false
  no_braces  | ""             | " "               | ""           | false
  longer     | ""             | `s{`              | "}"          | false
}

// Where the paper has a file, if `a` is named in sec/one.tex.
table Upload | path: Str   | is_found: Bool {
  usual      | "a.tex"     | true
  bare       | "a"         | true
  beside     | "sec/a.tex" | true
  elsewhere  | "old/a.tex" | false
  figure     | "a.pdf"     | false
  listed     | "figs/a"    | false
}

test "a file that's named in a way that can't be followed blocks the paper" (
  how: Naming,
  layout: Layout,
  upload: Upload,
  is_external: Bool,
) {
  files = [
    ("main.tex", `\graphicspath{{figs/}}\input{sec/one}`),
    ("sec/one.tex", "\n{layout.before}\\{how.command}{layout.after}a{layout.closing}"[..]),
    ("unused.tex", `\import{a}{b}`),
    (upload.path, ""),
  ]

  is_blocked = layout.is_used and not is_external and (upload.is_found or not how.is_test)
  expect reported(files, Settings { external: if is_external { ["a"] } else { ["b"] } })
    == if is_blocked { ["unreadable sec/one.tex:2 a"] } else { [] }
}

test "a test for a file that the paper lacks fails in the flat folder too" {
  (tested, names) = each(
    ("a", "main.tex a-2.tex a-3.tex"),
    ("./a.tex", "main.tex a-2.tex a-3.tex"),
    ("a-2", "main.tex a.tex a-3.tex"),
    ("z/a", "main.tex a.tex a-2.tex"),
    (`\jobname.bbl`, "main.tex a.tex a-2.tex"),
  )

  main = "\\InputIfFileExists\{{tested}}\{}\{}\\input\{x/a}\\input\{y/a}"
  flat = flattened([("main.tex", main), ("x/a.tex", ""), ("y/a.tex", "")])
  expect flat.map(file => file.0).join(" ") == names
}

test "an \\expandafter doesn't hide an import" {
  expect written_in([("main.tex", `\expandafter\import\expandafter{\folder}{one}`)]) == [`\folder`]
}

test "an option isn't passed to a package whose folder is gone" {
  main = lines([`\PassOptionsToPackage{final}{sty/notes}\usepackage{sty/notes}`])
  expect reported([("main.tex", main), ("sty/notes.sty", "")])
    == ["unreadable main.tex:1 sty/notes"]

  usual = lines([`\PassOptionsToPackage{hyphens}{url}`])
  expect flattened([("main.tex", usual)]) == [("main.tex", usual)]
}

test "options passed to a class in a folder block the paper, even if that command is configured" {
  passer = Command { name: "PassOptionsToClass", format: :raw, may_be_installed: true }
  main = lines([`\PassOptionsToClass{a}{cls/j}`])
  expect reported([("main.tex", main)], Settings { commands: [passer] })
    == ["unreadable main.tex:1 cls/j"]
}

// The options that are passed, and what comes between them and the names.
table Passed | text: Str {
  plain      | `{final}`
  empty      | ` {} `
  slashed    | `{dir=a/b,c={d/e}}`
  spread     | "%\n\{a,% }\{b/c}\n b}%\n "
  macro      | `\CurrentOption`
  parameter  | "#1"
  expanded   | `\expandafter{\opts}\expandafter`
}

table Package | text: Str      | blocks: Bool {
  bare        | "notes"        | false
  empty       | ""             | false
  macro       | `\name`        | false
  excused     | "lib/notes"    | false
  in_folder   | "sty/notes"    | true
  here        | "./notes"      | true
  under_macro | `\top{}/notes` | true
}

test "options are passed to no name that has a folder, unless it's external" (
  is_class: Bool,
  passed: Passed,
  names: List<Package>,
  is_spread: Bool,
) {
  command = if is_class { `\PassOptionsToClass` } else { `\PassOptionsToPackage` }
  list = names.map(name => name.text).join(if is_spread { " ,% a/b\n " } else { "," })
  use = "{command}{passed.text}\{{list}}"
  main = use + `{a/b}\verb|\PassOptionsToClass{a}{b/c}|\let\a\PassOptionsToClass{a}{b/c}`
  expect written_in([("main.tex", main)], Settings { external: ["lib/notes"] })
    == names.filter(name => name.blocks).map(name => copy name.text)
}

test "a list of packages inside another is read just once" {
  expect written_in([("main.tex", `\PassOptionsToClass{}{\PassOptionsToClass{}{a,b/c,d}}`)])
    == ["b/c"]
}
