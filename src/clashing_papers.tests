// Gathers generated papers whose files include one another, and have names that clash.
import ./gather
import ./paper_settings { Settings }
import ./source_files { Sources }

// The files of a generated paper. Their names clash in each way that naming.stet knows.
const places = [
  "main.tex", "a/main.tex", "a/x.tex", "b/x.tex", "b/X.tex", "c/x", "c/x-2.tex", "a/b/x.tex",
]

type Place = Int where 0 <= it < 8
type Style = exact | without_extension | roundabout | commented_out
data Mention { from: Place, to: Place, style: Style }

fn Mention.line(self) -> Text {
  path = places[@to]
  match @style {
    :exact => "\\input\{{path}}"
    :without_extension => "\\input\{{path.trim_suffix(".tex")}} % secret"
    :roundabout => "\\input% secret\n\{./c/../{path}}"
    :commented_out => "%secret \\input\{{path}}"
  }
}

// Each file begins with its own path, so a reader can tell where a reference has led.
fn paper_with(mentions: [Mention], absent: Place?) -> Sources {
  var sources = Sources()
  for place, path in places {
    lines = mentions.filter(mention => mention.from == place).map(mention => mention.line())
    if absent != place {
      sources[path] = :text(concat([path, "\n", lines.join("\n")]))
    }
  }

  sources
}

// The model works from the mentions, and never sees the paper's text.
fn targets(mentions: [Mention], from: Int) -> List<Int> {
  mentions
    .filter(mention => mention.from == from and mention.style is not :commented_out)
    .map(mention => Int(mention.to))
}

fn beyond(mentions: [Mention], from: Int) -> Set<Int> {
  var found = Set.of(targets(mentions, from))
  for _ in places {
    for place in found.keys() { found.extend(targets(mentions, place)) }
  }

  found
}

// A path that isn't found from the main file's folder is tried from its own file's.
fn Mention.as_found(self, absent: Place?) -> Mention {
  if absent != @to { return self }
  nearby = "{places[@from].cut_last('/').0}/{places[@to]}"
  Mention { ..self, to: places.find(nearby) else @to }
}

fn expect_model(as_written: [Mention], absent: Place?) {
  mentions = as_written.map(mention => mention.as_found(absent))
  reachable = beyond(mentions, 0).union(Set.of([0])).keys()
  is_blocked = reachable.any(place => absent == place or beyond(mentions, place).has(place))
  :ready(flat) = gather.gather(Settings {}, paper_with(as_written, absent)).verdict else {
    expect is_blocked
    return
  }

  expect not is_blocked
  expect flat.files.map(file => file.source).sorted()
    == reachable.map(place => copy places[place]).sorted()
  folder = Map.of(flat.files, file => (file.name, file.text?.utf8_lossy() else ""))
  expect Set.of(folder.keys().map(name => name.lower_ascii())).size == flat.files.size
  for name, text in folder {
    expect not name.has('/') and not text.contains("secret")

    // This opens each path as TeX would in the flat folder.
    opened = text.split('{').list()[1..].map(part => {
      written = part.cut('}').0
      target =
        folder.get("{written}.tex") else folder.get(written) else panic("a path leads nowhere")
      copy target.lines()[0]
    })

    from = places.find(text.lines()[0]) else panic("a file lost its first line")
    expect opened == targets(mentions, from).map(place => copy places[place])
  }
}

test "any paper is gathered or blocked as a model says" (mentions: List<Mention>, absent: Place?) {
  expect_model(mentions, absent)
}

// Most of the papers above have a circle, so these only mention later files.
test "a paper without a circle is gathered as a model says" (mentions: List<Mention>) {
  expect_model(mentions.filter(mention => mention.from < mention.to), none)
}

test "a path that's absent from the main file's folder may be found from its own" {
  expect_model(
    [Mention { from: 0, to: 1, style: :exact }, Mention { from: 1, to: 3, style: :exact }],
    3,
  )
}
