// Turns a paper's folders into the flat set of files that a submission would have.
import ./broken_links
import ./gather_spec {
  end_of, has_its_bbl, has_no_strays, is_flat_form_of, is_rewriting_of, is_right_path, is_spared,
  is_submission_of, is_with_paths, reads_back, spares_job_files, with_paths,
}
import ./graphics_path
import ./lookup { Listing }
import ./main_bbl
import ./naming
import ./paper_settings { Settings }
import ./passages { Passage }
import ./paths
import ./problems { Problem, ProblemKind }
import ./reading { Link, Reached }
import ./references
import ./source_files { Sources }
import ./unclear
import ./unfollowed
import ./walk

// `text` is none if the file is submitted just as it was uploaded.
pub data FlatFile { name: Text, source: Text, text: List<u8>? }

// The main file is first. `left_alone` has the paths that the journal's TeX is expected to supply.
pub data Flat { files: List<FlatFile>, left_alone: List<Text> }

pub type Verdict = ready(Flat) | blocked(List<Problem>)

pub data FilePassages { path: Text, passages: List<Passage> }

// `private` is in the order that the files are reached.
pub data Gathered { verdict: Verdict, private: List<FilePassages> = [] }

pub fn gather(settings: Settings, sources: Sources) -> Gathered {
  claim if result.verdict is :ready(flat) {
    sources.has(settings.main)
      and survey(settings, sources) returns found
      and found.unreadable.is_empty()
      and not found.has_too_many_lists
      and found.bbl_problem is none
      and unclear.is_all_clear(settings, found.files)
      and is_submission_of(settings, sources, found.files, flat.files)
  }

  // The journal's TeX finds the paper's .bbl, and no other file is there unless a command names it.
  claim if result.verdict is :ready(flat) and survey(settings, sources) returns found {
    has_its_bbl(settings, sources, found.files, flat.files)
      and has_no_strays(settings, sources, found.files, flat.files)
  }

  // No file takes a name that the journal's TeX uses, unless the author's TeX used that file too.
  claim if result.verdict is :ready(flat) {
    spares_job_files(
      settings.main,
      flat.files.map(file => file.source),
      flat.files.map(file => file.name),
    )
  }

  // The passages that are listed are those that were cut, even if the paper is blocked.
  claim if sources.get(settings.main)?.readable_text() is not none
      and survey(settings, sources) returns found {
    result.private.size == found.files.size and every at, file in found.files {
      result.private[at].path == file.path and result.private[at].passages == file.passages
    }
  }

  // No file in UTF-16 is taken for TeX or a bibliography.
  claim if result.verdict is :ready(flat) {
    every file in flat.files {
      file.text is none
        or (sources.get(file.source) is some(:text(original))
          and not source_files.has_utf16_mark(original))
    }
  }

  // A paper is blocked only for a cause, and some problem is always reported.
  claim if result.verdict is :blocked(problems) { not problems.is_empty() }
  claim if result.verdict is :blocked(_)
      and sources.get(settings.main) is some(:text(original))
      and not source_files.has_utf16_mark(original) {
    if survey(settings, sources) returns found {
      not found.unreadable.is_empty()
        or found.has_too_many_lists
        or found.bbl_problem is not none
        or not unclear.is_all_clear(settings, found.files)
        or not broken_links.is_complete(settings, found.files)
        or first_misread(
          settings,
          found.files,
          flatten(settings, found.files, found.absent_names).files,
        ) is not none
    } else {
      source_files.most_references(sources) > walk.max_references
    }
  }

  main = sources.get(settings.main) else return Gathered { verdict: refusal(settings, :missing) }
  original = main.readable_text() else return Gathered { verdict: refusal(settings, :not_text) }

  found = survey(settings, sources) catch references.TooMany(_) {
    // The walk was given up, so only the main file is known to be part of the paper.
    in_main = passages.find(settings, settings.main, original)
    return Gathered {
      verdict: refusal(settings, :too_many_references),
      private: [FilePassages { path: settings.main, passages: in_main }],
    }
  }

  verdict = judge(settings, found)
  if verdict is :ready(flat) {
    proof gather_spec.brings_its_bbl(settings, sources, found.files, flat.files)
    proof gather_spec.brings_no_strays(settings, sources, found.files, flat.files)
  }

  var private = List<FilePassages>()
  for file in take found.files {
    private.push(FilePassages { path: file.path, passages: take file.passages })
  }

  Gathered { verdict, private }
}

fn refusal(settings: Settings, kind: ProblemKind) -> Verdict {
  :blocked([Problem { kind, file: settings.main }])
}

fn judge(settings: Settings, found: Survey) -> Verdict {
  proved require walk.has_no_repeats(found.files)
  proved require every file in found.files {
    reading.are_links_in(settings, file.text else [], file.links)
  }

  Survey { files, unreadable, absent_names, has_too_many_lists, bbl_problem } = found
  if has_too_many_lists { return refusal(settings, :too_many_references) }
  var problems =
    unreadable + unclear.in_files(settings, files) + broken_links.in_files(settings, files)
  if bbl_problem is some(problem) { problems.push(problem) }
  if not problems.is_empty() { return :blocked(in_reading_order(files, problems)) }

  flat = flatten(settings, files, absent_names)
  if first_misread(settings, files, flat.files) is some(at) {
    return :blocked([Problem { kind: :not_rewritable, file: files[at].path }])
  }

  :ready(flat)
}

// The files that the main file leads to, and what's unreadable in them besides their references.
// They test for `absent_names`, and have to go on finding nothing.
data Survey {
  files: List<Reached>,
  unreadable: List<Problem>,
  absent_names: List<Text>,
  has_too_many_lists: Bool,
  bbl_problem: Problem?,
}

fn survey(settings: Settings, sources: Sources) -> Survey {
  graphics = graphics_path.of_paper(settings, sources)
  files = walk.reach(settings, sources, graphics.lists)
  others = unfollowed.in_files(settings, sources, files)
  Survey {
    files,
    unreadable: graphics.unreadable + others.unreadable,
    absent_names: others.absent_names,
    has_too_many_lists: graphics.has_too_many,
    bbl_problem: main_bbl.problem_in(settings, sources, files),
  }
}

// Sorts by file and line. A circle and a problem with the whole .bbl have no line, and come last.
// Just before them are the lists in files that only the walk without figures reached, as when a
// figure's command names a TeX file.
fn in_reading_order(files: [Reached], problems: [Problem]) -> List<Problem> {
  order = Map.of_pairs(List.filled_by(files.size, at => (files[at].path, at)))
  problems.sorted_by(problem => if problem.line is some(line) {
    (order.get(problem.file) else files.size, line)
  } else {
    (files.size + 1, 0)
  })
}

spec fn starts_from_main(settings: Settings, files: [Reached]) -> Bool {
  files.size > 0 and files[0].path == settings.main and every file in files {
    file.bbl is none or file.bbl == paths.with_bbl_extension(settings.main)
  }
}

fn flatten(settings: Settings, files: [Reached], absent_names: [Text]) -> Flat {
  proved require walk.has_no_repeats(files) and broken_links.is_complete(settings, files)
  proved require every file in files {
    reading.are_links_in(settings, file.text else [], file.links)
  }

  claim is_flat_form_of(settings, files, result.files)
  claim if main_bbl.position_in(files) is some(at) {
    paths.is_bbl_of(result.files[at].name.bytes, result.files[0].name.bytes)
  }

  claim if starts_from_main(settings, files) {
    spares_job_files(
      settings.main,
      result.files.map(file => file.source),
      result.files.map(file => file.name),
    )
  }

  left_alone = files.flat_map(file => file.links.filter(link => link.outcome is :left_alone))
  names = flat_names(settings, files, left_alone, absent_names)
  prove every file in files {
    every link in file.links { link.outcome is :file(_) or left_alone.has(link) }
  }

  prove every file in files {
    every link in file.links { link.outcome is :file(_) or is_spared(settings, names, link) }
  }

  flat = List.filled_by(files.size, at => FlatFile {
    name: names[at],
    source: files[at].path,
    text: rewritten(settings, files, names, files[at]),
  })

  prove flat.map(file => file.name) == names
  Flat { files: flat, left_alone: Set.of(left_alone.map(link => link.written)).keys() }
}

fn flat_names(
  settings: Settings,
  files: [Reached],
  left_alone: [Link],
  absent_names: [Text],
) -> List<Text> {
  proved require every link in left_alone { link.at.command < settings.commands.size }
  claim result.size == files.size
    and naming.are_distinct(result)
    and naming.are_unmistakable(result, [], settings.tries_bbl())
  claim every link in left_alone { is_spared(settings, result, link) }
  claim if main_bbl.position_in(files) is some(at) {
    paths.is_bbl_of(result[at].bytes, result[0].bytes)
  }

  claim if starts_from_main(settings, files) {
    spares_job_files(settings.main, files.map(file => file.path), result)
  }

  tried = left_alone.map(link => {
    lookup.file_names(settings.commands[link.at.command], paths.name_of(link.written))
  })

  reserved = tried.flat_map(names => names) + absent_names
  sources = files.map(file => file.path)
  names = if main_bbl.position_in(files) is some(at) {
    naming.assign_with_bbl(sources, at, reserved, settings.tries_bbl())
  } else {
    naming.assign(sources, reserved)
  }

  prove every at, link in left_alone { is_spared(settings, names, link) } by {
    lookup.opens_none(
      settings.commands[link.at.command],
      paths.name_of(link.written).bytes,
      tried[at],
      names,
    )
  }

  names
}

// Replaces each path in `file` that leads to another file with that one's flat name.
fn rewritten(settings: Settings, files: [Reached], names: [Text], file: Reached) -> List<u8>? {
  proved require walk.has_no_repeats(files)
    and names.size == files.size
    and naming.are_unmistakable(names, [], settings.tries_bbl())
  proved require reading.are_links_in(settings, file.text else [], file.links)
  proved require every link in file.links {
    link.outcome is :file(_) or is_spared(settings, names, link)
  }

  claim is_rewriting_of(settings, files, names, file, result)

  text = try file.text
  new_paths = file.links.map(link => new_path(settings, files, names, text, link))
  var output = List<u8>(), copied = 0
  for at, link in file.links {
    invariant copied == end_of(file.links, at)
      and output == with_paths(text, file.links, new_paths, at)

    output.extend(text[copied..link.at.span.start])
    output.extend(new_paths[at])
    copied = link.at.span.end
  }

  output.extend(text[copied..])
  prove is_with_paths(settings, text, file.links, new_paths, output)
  output
}

fn new_path(
  settings: Settings,
  files: [Reached],
  names: [Text],
  text: [u8],
  link: Link,
) -> List<u8> {
  proved require walk.has_no_repeats(files)
    and names.size == files.size
    and naming.are_unmistakable(names, [], settings.tries_bbl())
  proved require link.outcome is :file(_) or is_spared(settings, names, link)
  claim is_right_path(settings, files, names, text, link, result)

  if link.outcome is not :file(_) { return text[link.at.span.start..link.at.span.end] }
  target = walk.target_of(files, link) else panic("a linked file wasn't reached")
  command = settings.commands[link.at.command]
  path = lookup.spelling(command, names[target])

  // No flat name is another plus an extension that's tried, so this spelling fits no other file.
  proof lookup.opens_no_other(command, path.bytes, names, target, settings.tries_bbl())
  path.into_bytes()
}

// Reads the flat folder as a paper of its own, and returns the first file whose references don't
// lead where they did before. A new name can do that to odd TeX, as by closing a stray \verb.
fn first_misread(settings: Settings, files: [Reached], flat: [FlatFile]) -> Size? {
  claim (result is none) == every at in 0..files.size {
    reads_back(flat_settings_of(settings, flat), listing_of(flat), files[at], flat, at)
  }

  (flat_settings, listing) = (flat_settings_of(settings, flat), listing_of(flat))
  for at, file in files {
    if file.read_as.format is not :tex { continue }
    text = flat[at].text else return at
    links = reading.links_in(
      flat_settings,
      listing,
      flat[at].name,
      text,
      file.links.size,
    ) catch references.TooMany(_) {
      return at
    }

    if links.size != file.links.size { return at }
    for i, link in links {
      if not means_the_same(file.links[i], link, flat) { return at }
    }
  }

  none
}

fn flat_settings_of(settings: Settings, flat: [FlatFile]) -> Settings {
  Settings { ..settings, main: paths.FilePath(flat[0].name) }
}

fn listing_of(flat: [FlatFile]) -> Listing { Listing(flat.map(file => file.name)) }

fn means_the_same(before: Link, after: Link, flat: [FlatFile]) -> Bool {
  if before.at.command != after.at.command { return false }
  match (before.outcome, after.outcome) {
    (:file(source), :file(name)) => flat.any(file => file.name == name and file.source == source)
    (:left_alone, :left_alone) => before.written == after.written
    else => false
  }
}
