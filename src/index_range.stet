// Neighboring positions in a list, from `first` up to, but not including, `end`.
pub data IndexRange { first: Size, end: Size }

pub spec fn IndexRange.has(self, at: Int) -> Bool { @first <= at < @end }

pub spec fn includes(ranges: [IndexRange], at: Int) -> Bool {
  any range in ranges { range.has(at) }
}

// The ranges are in order, with a gap after each, and none is empty.
pub spec fn are_apart(ranges: [IndexRange]) -> Bool {
  every j in 0..ranges.size {
    ranges[j].first < ranges[j].end and every i in 0..j { ranges[i].end < ranges[j].first }
  }
}

// Returns each unbroken range of the positions that are in some candidate and pass the test. The
// candidates may overlap, but no position is tested twice.
pub fn passing_among(
  take candidates: List<IndexRange>,
  passes: fn(Int) -> Bool,
) -> List<IndexRange> {
  claim are_apart(result)
  claim every at: Int {
    includes(result, at) == (includes(old candidates, at) and passes(at))
  }

  candidates.sort_by_int(candidate => candidate.first)
  var ranges = List<IndexRange>(), next = 0
  for done, candidate in candidates {
    next = max(next, candidate.first)
    while next < candidate.end {
      // The ranges are right for every position before `next`.
      invariant next >= candidate.first
        and are_apart(ranges)
        and every range in ranges { range.end <= next }
      invariant every earlier in candidates[..done] { earlier.end <= next }
      invariant every at: Int {
        includes(ranges, at) == (at < next and includes(candidates, at) and passes(at))
      }

      decreases candidate.end - next

      if passes(next) {
        if edit ranges.last() is some(last) and last.end == next {
          last.end += 1
        } else {
          ranges.push(IndexRange { first: next, end: next + 1 })
        }
      }

      next += 1
    }
  }

  ranges
}
