// Follows references from the main file.
part walk_proofs

import ./lookup { Listing }
import ./main_bbl
import ./paper_settings { Settings }
import ./reading { Link, Reached }
import ./source_files { Content, Sources }

pub const max_references = 20_000

pub spec fn names(file: Reached, path: Str) -> Bool {
  any link in file.links { link.outcome is :file(target) and target == path }
}

pub spec fn links_to(file: Reached, path: Str) -> Bool {
  names(file, path) or (file.bbl is some(bbl) and bbl == path)
}

spec fn has_targets(files: [Reached], links: [Link]) -> Bool {
  every link in links {
    if link.outcome is :file(path) {
      any file in files { file.path == path }
    }
  }
}

pub spec fn has_no_repeats(files: [Reached]) -> Bool {
  every i in 0..files.size {
    every j in 0..i { files[j].path != files[i].path }
  }
}

// Following these earlier files back always ends at the first.
spec fn stems_from_first(files: [Reached]) -> Bool {
  every i in 1..files.size {
    any j in 0..i { links_to(files[j], files[i].path) }
  }
}

// The files are exactly those that `main` leads to.
pub spec fn is_all_reached_from(files: [Reached], main: Str) -> Bool {
  files.size > 0
    and files[0].path == main
    and stems_from_first(files)
    and has_no_repeats(files)
    and every file in files {
      has_targets(files, file.links)
        and if file.bbl is some(path) {
          any other in files { other.path == path }
        }
    }
}

// Returns the main file, and then each file that it leads to, once. Fails if those have more than
// `max_references` between them. `figure_lists` has the folders of each \graphicspath.
pub fn reach(
  settings: Settings,
  sources: Sources,
  figure_lists: [List<Text>] = [],
) -> List<Reached> {
  require sources.has(settings.main)
  claim if succeeds {
    is_all_reached_from(result, settings.main) and result[0].read_as is :tex
  }

  claim if succeeds {
    every file in result { reading.is_read_from(settings, sources, file) }
  }

  claim if fails { source_files.most_references(sources) > max_references }

  listing = Listing(sources.keys(), figure_lists)
  var files: List<Reached> = [
    reading.read(settings, sources, listing, settings.main, :tex, max_references),
  ]
  var room = max_references - files[0].links.size, done = 0
  while done < files.size {
    invariant stems_from_first(files) and has_no_repeats(files)
    invariant done < files.size
      or main_bbl.first_needed_path(files) is none
      or main_bbl.position_in(files) is not none
    invariant max_references - room
      <= most_among(sources.entry_list(), files.map(file => file.path))

    links = copy files[done].links
    for at, link in links {
      invariant stems_from_first(files) and has_no_repeats(files)
      invariant has_targets(files, links[..at])
      invariant every file in files { reading.is_read_from(settings, sources, file) }
      invariant max_references - room
        <= most_among(sources.entry_list(), files.map(file => file.path))

      :file(path) = link.outcome else continue
      if files.any(file => file.path == path) { continue }
      spec earlier = files.map(file => file.path)
      proof counts_one_more(sources, earlier, path)
      file = reading.read(settings, sources, listing, path, link.asks_for(settings, path), room)
      room -= file.links.size
      files.push(file)
    }

    done += 1

    // The .bbl waits until the rest is reached, since a command that names it decides its format.
    if done == files.size
        and main_bbl.first_needed_path(files) is some(path)
        and main_bbl.position_in(files) is none {
      proof counts_one_more(sources, files.map(file => file.path), path)
      file = reading.read(settings, sources, listing, path, :tex, room)
      room -= file.links.size
      files.push(file)
    }
  }

  files
}

// The position in `files` of the file that a link leads to.
pub fn target_of(files: [Reached], link: Link) -> Size? {
  :file(path) = link.outcome else return none
  position_of(files, path)
}

pub fn position_of(files: [Reached], path: Str) -> Size? {
  files.find_where(file => file.path == path)
}
