// Turns a paper's folders into the flat set of files that a submission would have.
import ./lookup { Listing }
import ./naming
import ./paper_settings { Settings }
import ./paths
import ./references
import ./walk { Link, Problem, Reached, Sources }

// `text` is none if the file is submitted just as it was uploaded.
pub data FlatFile { name: Text, source: Text, text: List<u8>? }

// The main file is first. `left_alone` has the paths that the journal's TeX is expected to supply.
pub data Flat { files: List<FlatFile>, left_alone: List<Text> }

pub type Gathered = ready(Flat) | blocked(List<Problem>)

pub fn gather(settings: Settings, sources: Sources) -> Gathered {
  claim if result is :ready(flat) {
    sources.has(settings.main)
      and (is_submission_of(settings, walk.reach(settings, sources), flat.files) catch _ { false })
  }

  main = sources.get(settings.main)
    else return :blocked([Problem { kind: :missing, file: settings.main }])
  if main is :figure {
    return :blocked([Problem { kind: :not_text, file: settings.main }])
  }

  files = walk.reach(settings, sources) catch references.TooMany(_) {
    return :blocked([Problem { kind: :too_many_references, file: settings.main }])
  }

  problems = walk.problems(settings, files)
  if not problems.is_empty() { return :blocked(problems) }

  left_alone = files.flat_map(file => file.links.filter(link => link.outcome is :left_alone))
  reserved = left_alone.flat_map(link => {
    lookup.file_names(settings.commands[link.at.command], paths.name_of(link.written))
  })

  names = naming.assign(files.map(file => file.path), reserved)
  flat = List.filled_by(files.size, at => FlatFile {
    name: names[at],
    source: files[at].path,
    text: rewritten(settings, files, names, files[at]),
  })

  prove flat.map(file => file.name) == names
  if first_misread(settings, files, flat) is some(at) {
    return :blocked([Problem { kind: :not_rewritable, file: files[at].path }])
  }

  :ready(Flat { files: flat, left_alone: Set.of(left_alone.map(link => link.written)).keys() })
}

// `flat` has just the files that the main file leads to, under different names. Nothing that they
// need is missing, and they have no circle.
spec fn is_submission_of(settings: Settings, files: [Reached], flat: [FlatFile]) -> Bool {
  walk.is_all_reached_from(files, settings.main)
    and walk.is_complete(settings, files)
    and flat.size == files.size
    and (every at in 0..files.size { flat[at].source == files[at].path })
    and naming.are_distinct(flat.map(file => file.name))
}

// Replaces each path in `file` that leads to another file with that one's flat name.
fn rewritten(settings: Settings, files: [Reached], names: [Text], file: Reached) -> List<u8>? {
  text = try file.text
  var output = List<u8>(), copied = 0
  for link in file.links {
    target = walk.target_of(files, link) else continue
    output.extend(text[copied..link.at.span.start])
    output.extend(lookup.spelling(settings.commands[link.at.command], names[target]))
    copied = link.at.span.end
  }

  output.extend(text[copied..])
  output
}

// Reads the flat folder as a paper of its own, and returns the first file whose references don't
// lead where they did before. A new name can do that to odd TeX, as by closing a stray \verb.
fn first_misread(settings: Settings, files: [Reached], flat: [FlatFile]) -> Size? {
  flat_settings = Settings { ..settings, main: paths.FilePath(flat[0].name) }
  listing = Listing(flat.map(file => file.name))
  for at, file in files {
    if file.format is not :tex { continue }
    text = flat[at].text else return at
    links = walk.links_in(
      flat_settings,
      listing,
      flat[at].name,
      text,
      file.links.size,
    ) catch references.TooMany(_) {
      return at
    }

    if links.size != file.links.size { return at }
    for i, link in links {
      if not means_the_same(file.links[i], link, flat) { return at }
    }
  }

  none
}

fn means_the_same(before: Link, after: Link, flat: [FlatFile]) -> Bool {
  if before.at.command != after.at.command { return false }
  match (before.outcome, after.outcome) {
    (:file(source), :file(name)) => flat.any(file => file.name == name and file.source == source)
    (:left_alone, :left_alone) => before.written == after.written
    else => false
  }
}
