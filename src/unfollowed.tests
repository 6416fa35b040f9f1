import ./helpers { sources_of }

fn written_in(files: [(Str, Str)], settings: Settings = Settings {}) -> List<Text> {
  sources = sources_of(files)
  found = in_files(settings, sources, walk.reach(settings, sources))
  found.unreadable.filter_map(problem => problem.written)
}

test "all that's in the first braces is reported" {
  expect written_in([("main.tex", `\import{\top{}/ch/}{one}\import{}{two}\subfile{three`)])
    == [`\top{}/ch/`, "", `{`]
}

test "a command that's configured is followed instead" {
  settings = Settings { commands: [Command { name: "subfile", format: :tex }] }
  expect written_in([("main.tex", `\subfile{a}`), ("a", `\import{b/}{c}`)], settings) == ["b/"]
}

test "a test looks where the paper's input command does, or else where the usual one does" {
  files = [("main.tex", `\IfFileExists{a}{}{}\IfFileExists{b}{}{}`), ("a.tex", ""), ("lib/b", "")]
  input = Command { name: "input", format: :tex, folders: ["lib"] }
  expect written_in(files, Settings { commands: [input] }) == ["b"]
  expect written_in(files, Settings { commands: [] }) == ["a"]
}

test "a text of unclosed arguments is read just a few times, and has a bounded report" {
  text = each(`\import{`, `\import[\import{a}`, `\PassOptionsToClass{\PassOptionsToClass{}{a/b}`)
    .repeat(100_000)
  expect written_in([("main.tex", text)]).size == walk.max_references
}

test "an \\expandafter hides no such command" {
  expect written_in([("main.tex", `\expandafter\import\expandafter{\folder}{one}`)]) == [`\folder`]
}

// The options that are passed, and what comes between them and the names.
table Passed | text: Str {
  plain      | `{final}`
  empty      | ` {} `
  slashed    | `{dir=a/b,c={d/e}}`
  spread     | "%\n\{a,% }\{b/c}\n b}%\n "
  macro      | `\CurrentOption`
  parameter  | "#1"
  expanded   | `\expandafter{\opts}\expandafter`
}

table Package | text: Str      | blocks: Bool {
  bare        | "notes"        | false
  empty       | ""             | false
  macro       | `\name`        | false
  excused     | "lib/notes"    | false
  in_folder   | "sty/notes"    | true
  here        | "./notes"      | true
  under_macro | `\top{}/notes` | true
}

test "options are passed to no name that has a folder, unless it's external" (
  is_class: Bool,
  passed: Passed,
  names: List<Package>,
  is_spread: Bool,
) {
  command = if is_class { `\PassOptionsToClass` } else { `\PassOptionsToPackage` }
  list = names.map(name => name.text).join(if is_spread { " ,% a/b\n " } else { "," })
  use = "{command}{passed.text}\{{list}}"
  main = use + `{a/b}\verb|\PassOptionsToClass{a}{b/c}|\let\a\PassOptionsToClass{a}{b/c}`
  expect written_in([("main.tex", main)], Settings { external: ["lib/notes"] })
    == names.filter(name => name.blocks).map(name => copy name.text)
}

test "a list inside another is read just once" {
  expect written_in([("main.tex", `\PassOptionsToClass{}{\PassOptionsToClass{}{a,b/c,d}}`)])
    == ["b/c"]
}
