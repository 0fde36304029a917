// Neighboring positions in a list, from `first` up to, but not including, `end`.
pub data Span { first: Int, end: Int }

// Returns each unbroken run of the positions that are in some candidate and pass the test. The
// candidates may overlap, but no position is tested twice.
pub fn runs_among(take candidates: List<Span>, passes: fn(Int) -> Bool) -> List<Span> {
  candidates.sort_by_int(candidate => candidate.first)
  var runs = List<Span>(), next = 0
  for candidate in candidates {
    next = max(next, candidate.first)
    while next < candidate.end {
      if passes(next) {
        if edit runs.last() is some(last) and last.end == next {
          last.end += 1
        } else {
          runs.push(Span { first: next, end: next + 1 })
        }
      }

      next += 1
    }
  }

  runs
}
