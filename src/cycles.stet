// Finds circular inclusions. Files are numbered, and `includes[a]` lists the ones that file a
// includes.

// Returns files that each include the next, where the last includes the first, or none if there's
// no such circle.
pub fn find(includes: [List<Size>]) -> List<Size>? {
  var is_done = List.filled(includes.size, false)
  for start in 0..includes.size {
    var trail: List<Size> = [start]
    while trail.last() is some(file) {
      next = includes[file].first_where(other => not is_done[other]) else {
        is_done[file] = true
        _ = trail.pop()
        continue
      }

      if trail.find(next) is some(at) { return copy trail[at..] }
      trail.push(next)
    }
  }

  none
}
