// Gathers generated papers that have private passages. Each is built from parts that are known to
// be printed or private, so the model never scans any text, and it shares no code with the program.
import ./gather
import ./helpers { flattened, LineEnd, sources_of, with_notes }

// A | stands for a line end, here and below.
table Printed | original: Str                              | submitted: Str {
  word        | "a"                                        | "a"
  space       | " "                                        | " "
  new_line    | "|"                                        | "|"
  comment     | `% secret \iffalse \todo{ \fi|`            | "%|"
  escaped     | `\%\{\\iffalse\\todo{a}`                   | `\%\{\\iffalse\\todo{a}`
  reference   | `\input{a/kept}`                           | `\input{kept.tex}`
  conditional | `\ifx\a\b\endinput\else\end{document}\fi.` | `\ifx\a\b\endinput\else\end{document}\fi.`
  macro       | `\def\a{\end{document}}`                   | `\def\a{\end{document}}`
  assigned    | `\let\a=|\iffalse.`                        | `\let\a=|\iffalse.`
  defined     | `\newcommand\todo[1]{a}`                   | `\newcommand\todo[1]{a}`
  code        | `\verb+\todo{%+`                           | `\verb+\todo{%+`
  listing     | `\begin{verbatim}|\begin{comment}{%a|\end{verbatim}` | `\begin{verbatim}|\begin{comment}{%a|\end{verbatim}`
  typed       | `\begin{alltt}\todo{a}%\endinput|\end{alltt}` | `\begin{alltt}\todo{a}%\endinput|\end{alltt}`
}

// Any of these can be inside any passage.
table Secret  | text: Str {
  word        | " secret"
  new_line    | "|"
  broken_line | `\|`
  comment     | `% \fi } ] \end{comment}|`
  escaped     | `\} \] \% \\fi \\end{comment}`
  group       | `{secret]}`
  file        | `\input{secret}`
  dead        | `\includegraphics{gone}\import{a}{b}\graphicspath{\a}\newtheorem{comment}{a}`
  conditional | `\iffalse\ifx\else\fi\fi\iff\ifthenelse`
  note        | `\todo{secret}\says{secret}`
  ending      | `\endinput\end{document}`
  code        | `\verb+`
  listing     | `\begin{verbatim}`
  typed       | `\begin{alltt}`
  wrapper     | `\VerbatimEnvironment`
}

table Form    | opening: Str         | closing: Str    | kind: Str {
  to_fi       | `\iffalse`           | `\fi`           | "skipped"
  to_else     | `\iffalse`           | `\else`         | "skipped"
  command     | `\todo{`             | "}"             | "note"
  in_options  | `\todo* [`           | `]|{secret}`    | "note"
  two_parts   | `\says{secret} %a|{` | "}"             | "note"
  environment | `\begin{comment}`    | `\end{comment}` | "note"
}

table Place | before: Str | after: Str {
  in_text   | "a "        | " b"
  first     | "| "        | " b"
  last      | "a"         | " |"
  in_braces | `{\bf`      | "}"
  alone     | "| \t"      | " |"
}

table Ending | original: Str            | submitted: Str {
  document   | `\end{document} secret|` | `\end{document}|`
  input      | `\endinput a % secret|`  | `\endinput a %|`
}

type Part = printed(Printed) | private(Form, Place, List<Secret>)

// `passages` has each one's kind and lines.
type Paper { original: Text = "", submitted: Text = "", passages: List<Text> = [] }

fn Paper.add(edit self, original: Str, submitted: Str) {
  @original.add(original)
  @submitted.add(submitted)
}

fn Paper.add_passage(edit self, kind: Str, original: Str, submitted: Str) {
  line = @original.count("|") + 1
  @passages.push("{kind} {line}-{line + original.count("|")}")
  @add(original, submitted)
}

fn Paper.add_private(edit self, form: Form, place: Place, secrets: [Secret]) {
  passage = form.opening + secrets.map(secret => secret.text).join("") + form.closing
  line_ends = "%|".repeat(passage.count("|"))
  is_alone = form.kind == "note" and place is :alone
  left = if form.kind == "skipped" {
    form.opening + line_ends + form.closing
  } else {
    line_ends + if is_alone { "%" } else { `{}` }
  }

  @add(place.before, if is_alone { "|" } else { place.before })
  @add_passage(form.kind, passage, left)
  @add(place.after, if is_alone { "|" } else { place.after })
  if form is :to_else { @add(`\fi.`, `\fi.`) }
}

fn Paper.add_parts(edit self, parts: [Part]) {
  for part in parts {
    match part {
      :printed(text) => @add(text.original, text.submitted)
      :private(form, place, secrets) => @add_private(form, place, secrets)
    }
  }
}

test "any paper loses all that its passages say, and nothing else" (
  parts: List<Part>,
  ending: (Ending, List<Secret>)?,
  line_end: LineEnd,
) {
  var paper = Paper {}
  paper.add_parts(parts)
  if ending is some((how, secrets)) {
    scraps = secrets.map(secret => secret.text).join("")
    paper.add_passage("ending", "{how.original}{scraps} secret", how.submitted)
    paper.add("|", "")
  }

  main = paper.original.replace("|", line_end.text)
  files = [("main.tex", main[..]), ("a/kept.tex", ""), ("secret.tex", "")]
  flat = flattened(files, with_notes)
  expect flat[0].1 == paper.submitted.replace("|", line_end.text)
  expect flat[1..].map(file => file.0).join(" ")
    == if parts.has(:printed(:reference)) { "kept.tex" } else { "" }

  listed = gather.gather(with_notes, sources_of(files)).private[0].passages
  expect listed.map(it => "{it.kind.name} {it.line}-{it.last_line}") == paper.passages
}

test "any paper is blocked at an ending that would count without its unclosed brace" (
  before: List<Part>,
  inside: List<Part>,
  how: Ending,
  scraps: List<Part>,
) {
  var paper = Paper {}
  paper.add_parts(before)
  paper.add("BRACE", "")
  paper.add_parts(inside)
  line = paper.original.count("|") + 1
  paper.add(how.original, "")
  paper.add_parts(scraps)

  [plain, braced] = ["", `{`].map(brace => {
    main = paper.original.replace("|", "\n").replace("BRACE", " {brace}") + " secret"
    gather.gather(with_notes, sources_of([("main.tex", main), ("a/kept.tex", "")]))
  }) else panic("there are two papers")

  // Among the scraps, a percent sign in code can hide an \iffalse, and leave its \fi stray.
  if plain.private[0].passages.any(passage => passage.kind is :ending) {
    expect braced.verdict is :blocked(problems)
      and problems.map(it => (it.kind.name, it.line)) == [("unclear", line)]
  } else {
    expect scraps.has(:printed(:code)) and braced.verdict is :ready(_)
  }
}

// A whole line, or a few. A command prints nothing, and an environment takes its last line end too.
table Line       | original: Str                      | is_command: Bool {
  word           | "a"                                | false
  joined         | "a%"                               | false
  remarked       | "  a% secret "                     | false
  spaced         | "a %"                              | false
  tabbed         | "a\t%"                             | false
  group          | `{a}%`                             | false
  escaped        | `a\%`                              | false
  new_row        | `a\\%`                             | false
  code           | `\verb+%+`                         | false
  empty          | ""                                 | false
  blank          | " \t"                              | false
  comment        | "%"                                | false
  indented       | "  % secret%"                      | false
  command        | `\todo{secret}`                    | true
  set_in         | ` \todo{secret} `                  | true
  long_command   | `\says{secret}%|{secret}`          | true
  joined_command | `\todo{secret}%`                   | true
  environment    | `\begin{comment}|a%|\end{comment}` | false
}

// What TeX prints of lines that have no notes, with one space or one paragraph's end for several.
fn typeset(text: Str) -> Text {
  var printed = ""
  for line in text.replace(`\\`, "R").replace(`\%`, "P").replace("+%+", "V").split('|') {
    (words, comment) = line.trim_start().cut('%')
    printed.add(if line.is_blank() { " / " } else if comment is none { "{words} " } else { words })
  }

  words = printed.replace(`{}`, "").words().list()
  var kept = List<Str>()
  for word in words {
    if word != "/" or kept.last() != "/" { kept.push(word) }
  }

  kept.join(" ")
}

test "the words around any notes print as they did" (lines: List<Line>, line_end: LineEnd) {
  main = lines.map(line => "{line.original}|").join("") + "z"
  submitted = flattened([("main.tex", main.replace("|", line_end.text))], with_notes)[0].1

  unseen = lines.filter(line => line is not :environment).map(line => {
    if line.is_command {
      `{}` + if line is :joined_command { "%|" } else { "|" }
    } else {
      "{line.original}|"
    }
  })

  expect typeset(submitted.replace(line_end.text, "|")) == typeset(unseen.join("") + "z")
}
