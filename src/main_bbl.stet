// The main file's .bbl is its compiled reference list. No command has to name it, since any file
// that refers to a bibliography leads to it.
import ./paper_settings { Settings }
import ./paths
import ./problems { Problem, ProblemKind }
import ./reading { Link, Reached }
import ./references
import ./source_files { Sources }
import ./walk

// The file refers to a bibliography, and the paper has a .bbl at `path` that isn't its main file.
pub spec fn needs_bbl(settings: Settings, sources: Sources, file: Reached, path: Str) -> Bool {
  sources.has(path) and path != settings.main and any link in file.links {
    settings.commands.get(link.at.command)?.format is some(:bibtex)
  }
}

pub spec fn has_right_bbl(settings: Settings, sources: Sources, file: Reached) -> Bool {
  path = paths.with_bbl_extension(settings.main)
  if needs_bbl(settings, sources, file, path) { file.bbl == path } else { file.bbl is none }
}

// The path of the .bbl, if one of these links is to a bibliography and the paper has that file.
pub fn path_needed_by(settings: Settings, sources: Sources, links: [Link]) -> Text? {
  if not links.any(link => settings.commands[link.at.command].format is :bibtex) { return none }
  path = paths.with_bbl_extension(settings.main)
  if sources.has(path) and path != settings.main { path } else { none }
}

// The path of the .bbl, once any of these files has led to it.
pub fn first_needed_path(files: [Reached]) -> Text? {
  files.first_where(file => file.bbl is not none)?.bbl
}

// The position of the .bbl, if a bibliography leads to it and it has been reached.
pub fn position_in(files: [Reached]) -> Size? {
  walk.position_of(files, try first_needed_path(files))
}

// The journal's TeX reads the .bbl as TeX, whichever command names it. So one that's submitted in
// another format can have no references, which wouldn't be followed. Nor is it read in alltt.
pub fn problem_in(settings: Settings, sources: Sources, files: [Reached]) -> Problem? {
  claim if position_in(files) is some(at) {
    files[at].read_as.format is not :tex
      or (result is none) == (files[at].text is not none and files[at].read_as is :tex)
  } else {
    result is none
  }

  Reached { path, read_as, text, .. } = files[try position_in(files)]
  kind: ProblemKind = match read_as {
    :tex if text is none => :not_text
    :in_alltt | :leaving_alltt => :used_two_ways
    :bibtex | :raw if has_references_as_tex(settings, sources, path) => :used_two_ways
    :tex | :bibtex | :raw => return none
  }

  Problem { kind, file: path }
}

fn has_references_as_tex(settings: Settings, sources: Sources, path: Str) -> Bool {
  original = sources[path].readable_text() else return false
  references.has_any(reading.strip_tex(settings, path, original).text, settings)
}
