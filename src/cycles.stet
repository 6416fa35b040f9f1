// Finds circular inclusions. Files are numbered, and `includes[a]` lists the ones that file a
// includes.

// Each file in a chain includes the next.
spec fn is_chain(includes: [List<Size>], files: [Size]) -> Bool {
  (every file in files { file < includes.size })
    and every i in 1..files.size { includes[files[i - 1]].has(files[i]) }
}

pub spec fn is_circle(includes: [List<Size>], files: [Size]) -> Bool {
  files.size > 0 and is_chain(includes, files) and includes[files[files.size - 1]].has(files[0])
}

// Returns a circle, or none if there isn't any.
pub fn find(includes: [List<Size>]) -> List<Size>? {
  require every others in includes {
    every other in others { other < includes.size }
  }

  claim if result is some(circle) { is_circle(includes, circle) }
  claim if result is none {
    every files: [Size] { not is_circle(includes, files) }
  }

  // A file is done once all that it includes are. Its rank says when that was.
  var is_done = List.filled(includes.size, false)
  spec var ranks: [Int] = range_list(0, includes.size)
  spec var done_count = 0
  for start in 0..includes.size {
    invariant is_ranked(includes, is_done, ranks, done_count)

    if is_done[start] { continue }
    var trail: List<Size> = [start]
    while trail.last() is some(file) {
      invariant every earlier in 0..start { is_done[earlier] }
      invariant is_chain(includes, trail)
      invariant is_done[start] or (trail.size > 0 and trail[0] == start)

      next = includes[file].first_where(other => not is_done[other]) else {
        spec ranks = if is_done[file] {
          ranks
        } else {
          ranks[..file] + [done_count] + ranks[file + 1..]
        }

        spec done_count += 1
        is_done[file] = true
        _ = trail.pop()
        continue
      }

      if trail.find(next) is some(at) { return copy trail[at..] }
      trail.push(next)
    }
  }

  // Every file now outranks those that it includes, which no file in a circle could.
  prove every files: [Size] { not is_circle(includes, files) } by {
    if is_circle(includes, files) { ranks_fall(includes, ranks, files, files.size - 1) }
  }

  none
}

spec fn is_ranked(includes: [List<Size>], is_done: [Bool], ranks: [Int], done_count: Int) -> Bool {
  is_done.size == includes.size and ranks.size == includes.size and every file in 0..includes.size {
    if is_done[file] {
      ranks[file] < done_count and every other in includes[file] {
        other < includes.size and is_done[other] and ranks[other] < ranks[file]
      }
    }
  }
}

// Ranks only fall along a chain, so it can't come back to its start.
proof fn ranks_fall(includes: [List<Size>], ranks: [Int], files: [Size], at: Int) {
  require ranks.size == includes.size, is_chain(includes, files), 0 <= at < files.size
  require every file in 0..includes.size {
    every other in includes[file] { other < ranks.size and ranks[other] < ranks[file] }
  }

  claim ranks[files[at]] <= ranks[files[0]]

  if at > 0 { ranks_fall(includes, ranks, files, at - 1) }
}
