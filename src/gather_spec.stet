// What a gathered paper has to be. It's only used by proofs, and says what a rewritten path means
// without the scanner or the lookup that gather.stet relies on.
import unicode
import ./broken_links
import ./gather { FlatFile }
import ./lookup { could_mean, Listing }
import ./main_bbl
import ./naming
import ./paper_settings { Settings }
import ./paths
import ./reading { Link, Reached }
import ./source_files { Sources }
import ./walk

// `flat` has just the files that the main file leads to, without their passages and comments.
// Nothing that they need is missing, and they have no circle.
pub spec fn is_submission_of(
  settings: Settings,
  sources: Sources,
  files: [Reached],
  flat: [FlatFile],
) -> Bool {
  walk.is_all_reached_from(files, settings.main)
    and files[0].read_as is :tex
    and (every file in files { reading.is_read_from(settings, sources, file) })
    and broken_links.is_complete(settings, files)
    and is_flat_form_of(settings, files, flat)
}

// If a file refers to a bibliography and the paper has its .bbl, that's where TeX looks for it.
pub spec fn has_its_bbl(
  settings: Settings,
  sources: Sources,
  files: [Reached],
  flat: [FlatFile],
) -> Bool {
  path = paths.with_bbl_extension(settings.main)
  main = flat.first() else return false
  every file in files {
    if main_bbl.needs_bbl(settings, sources, file, path) {
      any bbl in flat {
        bbl.source == path and paths.is_bbl_of(bbl.name.bytes, main.name.bytes)
      }
    }
  }
}

// Each file is the main file, or is named by a command, or is the .bbl that a bibliography needs.
pub spec fn has_no_strays(
  settings: Settings,
  sources: Sources,
  files: [Reached],
  flat: [FlatFile],
) -> Bool {
  path = paths.with_bbl_extension(settings.main)
  every submitted in flat {
    submitted.source == settings.main or any file in files {
      walk.names(file, submitted.source)
        or (submitted.source == path and main_bbl.needs_bbl(settings, sources, file, path))
    }
  }
}

pub proof fn brings_its_bbl(
  settings: Settings,
  sources: Sources,
  files: [Reached],
  flat: [FlatFile],
) {
  require is_submission_of(settings, sources, files, flat)
  require if main_bbl.position_in(files) is some(at) {
    paths.is_bbl_of(flat[at].name.bytes, flat[0].name.bytes)
  }

  claim has_its_bbl(settings, sources, files, flat)
}

pub proof fn brings_no_strays(
  settings: Settings,
  sources: Sources,
  files: [Reached],
  flat: [FlatFile],
) {
  require is_submission_of(settings, sources, files, flat)
  claim has_no_strays(settings, sources, files, flat)
}

// TeX writes or reads a file of this name, in some capitals, when it's run on the one called
// `main`.
pub spec fn is_job_file(name: Str, main: Str) -> Bool {
  opaque

  any extension in [".pdf", ".dvi", ".ps", ".aux", ".log", ".out", ".toc", ".bbl", ".blg"] {
    unicode.name_key(name) == unicode.name_key(paths.with_extension(main, extension))
  }
}

// The file at `path` was already one of those in the author's folders, or is the main file.
pub spec fn was_job_file(path: Str, main: Str) -> Bool {
  opaque

  path == main
    or paths.with_bbl_extension(main) == path
    or (paths.folder_of(path) == paths.folder_of(main)
      and is_job_file(paths.name_of(path), paths.name_of(main)))
}

// No file comes to be one of those by its new name. `main` is the path of the first.
pub spec fn spares_job_files(main: Str, files: [Text], names: [Text]) -> Bool {
  files.size == names.size and every at, name in names {
    not is_job_file(name, names[0]) or was_job_file(files[at], main)
  }
}

// The files have different names, and only their paths have changed.
pub spec fn is_flat_form_of(settings: Settings, files: [Reached], flat: [FlatFile]) -> Bool {
  names = flat.map(file => file.name)
  flat.size == files.size and naming.are_distinct(names) and every at in 0..files.size {
    flat[at].source == files[at].path
      and is_rewriting_of(settings, files, names, files[at], flat[at].text)
  }
}

pub spec fn is_rewriting_of(
  settings: Settings,
  files: [Reached],
  names: [Text],
  file: Reached,
  new_text: List<u8>?,
) -> Bool {
  text = file.text else return new_text is none
  output = new_text else return false
  any new_paths: List<List<u8>> {
    is_with_paths(settings, text, file.links, new_paths, output) and every i, link in file.links {
      is_right_path(settings, files, names, text, link, new_paths[i])
    }
  }
}

pub spec fn is_with_paths(
  settings: Settings,
  text: [u8],
  links: [Link],
  new_paths: [List<u8>],
  output: [u8],
) -> Bool {
  reading.are_links_in(settings, text, links)
    and new_paths.size == links.size
    and output == with_paths(text, links, new_paths, links.size) + text[end_of(links, links.size)..]
}

// The text as far as the end of its first `count` links, with a new path in the place of each.
pub spec fn with_paths(text: [u8], links: [Link], new_paths: [List<u8>], count: Int) -> [u8] {
  require 0 <= count <= links.size == new_paths.size
  require every i, link in links { end_of(links, i) <= link.at.span.start <= text.size }
  decreases count

  if count == 0 { return [] }
  with_paths(text, links, new_paths, count - 1)
    + text[end_of(links, count - 1)..links[count - 1].at.span.start]
    + new_paths[count - 1]
}

pub spec fn end_of(links: [Link], count: Int) -> Int { links.get(count - 1)?.at.span.end else 0 }

// A new path could mean the file that the old one led to, and no other in the flat folder. One
// that's left to the journal stays as it was, and couldn't mean any.
pub spec fn is_right_path(
  settings: Settings,
  files: [Reached],
  names: [Text],
  text: [u8],
  link: Link,
  path: [u8],
) -> Bool {
  command = settings.commands.get(link.at.command) else return false
  if link.outcome is :file(source) {
    names.size == files.size and every at, file in files {
      could_mean(command, path, names[at].bytes) == (file.path == source)
    }
  } else {
    link.at.span.end <= text.size
      and path == text[link.at.span.start..link.at.span.end]
      and is_spared(settings, names, link)
  }
}

// Only the path's last name counts, since ./name is in the flat folder too.
pub spec fn is_spared(settings: Settings, names: [Text], link: Link) -> Bool {
  command = settings.commands.get(link.at.command) else return false
  every name in names {
    not could_mean(command, paths.name_of(link.written).bytes, name.bytes)
  }
}

// Read again in the flat folder, the file has the references that it had, to the same files.
pub spec fn reads_back(
  settings: Settings,
  listing: Listing,
  file: Reached,
  flat: [FlatFile],
  at: Int,
) -> Bool {
  if file.read_as.format is not :tex { return true }
  flat_file = flat.get(at) else return false
  text = flat_file.text else return false
  reading.links_in(settings, listing, flat_file.name, text, file.links.size) returns links
    and links.size == file.links.size
    and every i, link in links { leads_alike(file.links[i], link, flat) }
}

spec fn leads_alike(before: Link, after: Link, flat: [FlatFile]) -> Bool {
  before.at.command == after.at.command
    and if before.outcome is :file(source) {
      any file in flat {
        file.source == source and after.outcome is :file(name) and name == file.name
      }
    } else {
      before.outcome is :left_alone
        and after.outcome is :left_alone
        and before.written == after.written
    }
}
