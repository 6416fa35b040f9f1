// Reports the places where it isn't clear what's private.
import ./walk { Problem, Reached }

pub fn in_files(files: [Reached]) -> List<Problem> {
  var found = List<Problem>()
  for file in files {
    for passage in file.passages {
      if not passage.is_unclear { continue }
      if found.size == walk.max_references { return found }
      found.push(Problem { kind: :unclear, file: file.path, line: passage.line })
    }
  }

  found
}
