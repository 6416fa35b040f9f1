// Gathers generated papers whose files name one another inside and outside alltt. The model never
// scans any text, and shares no code with the program.
import ./gather
import ./helpers { sources_of, with_notes }

// What's around a reference. Outside alltt, "secret" is a comment or a note.
table Context | before: Str                               | after: Str                 | is_in_alltt: Bool {
  plain       | ""                                        | ""                         | false
  inside      | `\begin{alltt}`                           | `\end{alltt}`              | true
  late_inside | "%secret\n\\todo\{secret}\\begin \{alltt}%1 " | "\n\\end\{alltt}"      | true
  in_group    | `\begin{alltt}\textbf{5% `                | `}\end{alltt}`             | true
  earlier     | "%secret\n"                               | `\begin{alltt}\end{alltt}` | false
  later       | "%secret\n\\begin\{alltt}%1\\end\{alltt}" | ""                         | false
  halves      | `\def\a{\begin{alltt}}`                   | `\def\b{\end{alltt}}`      | false
  in_code     | `\verb|\begin{alltt}|`                    | `\verb|\end{alltt}|`       | false
}

table Command | opening: Str        | extension: Str {
  input       | `\input{`           | ".tex"
  drawing     | `\includegraphics{` | ".tikz"
}

type Place = Int where 0 <= it < 5
data Mention { from: Place, to: Place, context: Context }

const private = "5 % secret\n\\todo\{secret}\\iffalse\{secret}\\fi.\n"
const ending = "\\endinput\nsecret"

fn path_of(place: Int, command: Command, folder: Str) -> Text {
  if place == 0 { "main.tex" } else { "{folder}f{place}{command.extension}" }
}

fn text_of(mentions: [Mention], place: Int, command: Command, folder: Str) -> Text {
  private
    + mentions
      .filter(mention => mention.from == place)
      .map(mention => {
        path = path_of(mention.to, command, folder)
        "{mention.context.before}{command.opening}{path}}{mention.context.after}\n"
      })
      .join("")
    + ending
}

test "a file keeps everything just if it's read inside alltt, and is blocked if it's read both ways" (
  drawn: List<Mention>,
  command: Command,
) {
  // A mention that blocks the paper is then left out, so that the paper goes on growing.
  var mentions = List<Mention>()
  for mention in drawn.filter(it => it.from < it.to).first_items(12) {
    mentions.push(mention)
    if not is_gathered_as_modeled(mentions, command) { _ = mentions.pop() }
  }
}

// Returns false if the paper is rightly blocked.
fn is_gathered_as_modeled(mentions: [Mention], command: Command) -> Bool {
  // Each file that's read, and whether that's inside alltt.
  var readings = Set.of([(0, false)])
  for mention in mentions.sorted_by(it => it.from) {
    for (place, is_in_alltt) in readings.keys() {
      if place == mention.from {
        readings.add((Int(mention.to), is_in_alltt or mention.context.is_in_alltt))
      }
    }
  }

  files =
    List.filled_by(5, at => (path_of(at, command, "a/"), text_of(mentions, at, command, "a/")))
  sources = sources_of(files.map(((path, text)) => (path[..], text[..])))
  verdict = gather.gather(with_notes, sources).verdict
  if readings.any(((place, is_in_alltt)) => readings.has((place, not is_in_alltt))) {
    expect verdict is :blocked(problems) and problems.all(it => it.kind is :used_two_ways)
    return false
  }

  :ready(flat) = verdict else panic("a sound paper is blocked")
  expect flat.files.size == readings.size
  for (place, is_in_alltt) in readings {
    whole = text_of(mentions, place, command, "")
    public = whole.replace(`\todo{secret}`, `{}`).replace(`{secret}`, "").replace(" secret", "")
    file = flat.files.first_where(it => it.name == path_of(place, command, ""))
    expect file?.text?.utf8_lossy()
      == if is_in_alltt { whole } else { public.replace("secret", "") }
  }

  true
}
