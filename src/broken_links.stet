// Reports the references that can't be followed, and any circle of them.
import ./cycles
import ./paper_settings { Settings }
import ./problems { Problem, ProblemKind }
import ./reading { Link, Reached }
import ./walk

// The link leads to a file that can be read as its command reads it, or else it needn't lead to
// one.
spec fn can_follow(settings: Settings, files: [Reached], link: Link) -> Bool {
  link.outcome is :left_alone
    or link.outcome is :file(path) and any file in files {
      file.path == path
        and settings.commands.get(link.at.command)?.format_of(path) == file.read_as.format
        and (file.read_as.format is not :tex
          or (file.read_as.starts_in_alltt == link.is_in_alltt
            and file.read_as is not :leaving_alltt))
        and (file.read_as is :raw or file.text is not none)
    }
}

pub spec fn is_complete(settings: Settings, files: [Reached]) -> Bool {
  (every file in files {
    every link in file.links { can_follow(settings, files, link) }
  }) and every circle: [Size] { not cycles.is_circle(inclusions(files), circle) }
}

// Returns every reference that can't be followed, and one circle if there are any.
pub fn in_files(settings: Settings, files: [Reached]) -> List<Problem> {
  proved require walk.has_no_repeats(files)
  claim result.is_empty() == is_complete(settings, files)

  var found = List<Problem>()
  for done, file in files {
    invariant found.is_empty() == every earlier in files[..done] {
      every link in earlier.links { can_follow(settings, files, link) }
    }

    for link in file.links {
      kind = fault_in(settings, files, link) else continue
      found.push(Problem.of_path(kind, file.path, link.at.line, link.written))
    }
  }

  if cycles.find(inclusions(files)) is some(circle) {
    members = circle.map(at => files[at].path)
    found.push(Problem { kind: :circular, file: members[0], circle: members })
  }

  found
}

// The positions of the files that each file links to.
fn inclusions(files: [Reached]) -> List<List<Size>> {
  claim result.size == files.size
  claim if walk.has_no_repeats(files) {
    every a in 0..files.size {
      every b in 0..files.size { result[a].has(b) == walk.links_to(files[a], files[b].path) }
    }
  }

  files.map(file => {
    var targets = file.links.filter_map(link => walk.target_of(files, link))
    if file.bbl is some(path) and walk.position_of(files, path) is some(at) { targets.push(at) }
    targets
  })
}

fn fault_in(settings: Settings, files: [Reached], link: Link) -> ProblemKind? {
  claim if walk.has_no_repeats(files) { (result is none) == can_follow(settings, files, link) }

  match link.outcome {
    :left_alone => none
    :missing => :missing
    :unreadable => :unreadable
    :ambiguous => :ambiguous
    :file(path) => {
      target = files[walk.target_of(files, link) else panic("a linked file wasn't reached")]
      if target.read_as != link.asks_for(settings, path) { return :used_two_ways }
      if target.read_as is not :raw and target.text is none { :not_text } else { none }
    }
  }
}
