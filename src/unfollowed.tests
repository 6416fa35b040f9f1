import ./helpers { sources_of }

fn written_in(files: [(Str, Str)], settings: Settings = Settings {}) -> List<Text> {
  sources = sources_of(files)
  found = in_files(settings, sources, walk.reach(settings, sources))
  found.unreadable.filter_map(problem => problem.written)
}

test "all that's in the first braces is reported" {
  expect written_in([("main.tex", `\import{\top{}/ch/}{one}\import{}{two}\subfile{three`)])
    == [`\top{}/ch/`, "", `{`]
}

test "a command that's configured is followed instead" {
  settings = Settings { commands: [Command { name: "subfile", format: :tex }] }
  expect written_in([("main.tex", `\subfile{a}`), ("a", `\import{b/}{c}`)], settings) == ["b/"]
}

test "a test looks where the paper's input command does, or else where the usual one does" {
  files = [("main.tex", `\IfFileExists{a}{}{}\IfFileExists{b}{}{}`), ("a.tex", ""), ("lib/b", "")]
  input = Command { name: "input", format: :tex, folders: ["lib"] }
  expect written_in(files, Settings { commands: [input] }) == ["b"]
  expect written_in(files, Settings { commands: [] }) == ["a"]
}

test "a text of unclosed arguments is read just a few times, and has a bounded report" {
  text = each(`\import{`, `\import[\import{a}`).repeat(100_000)
  expect written_in([("main.tex", text)]).size == walk.max_references
}

test "an \\expandafter hides no such command" {
  expect written_in([("main.tex", `\expandafter\import\expandafter{\folder}{one}`)]) == [`\folder`]
}
