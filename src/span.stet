// Neighboring positions in a list, from `first` up to, but not including, `end`.
pub data Span { first: Size, end: Size }

pub spec fn Span.has(self, at: Int) -> Bool { @first <= at < @end }

pub spec fn includes(spans: [Span], at: Int) -> Bool {
  any span in spans { span.has(at) }
}

// The spans are in order, with a gap after each, and none is empty.
pub spec fn are_apart(spans: [Span]) -> Bool {
  every j in 0..spans.size {
    spans[j].first < spans[j].end and every i in 0..j { spans[i].end < spans[j].first }
  }
}

// Returns each unbroken run of the positions that are in some candidate and pass the test. The
// candidates may overlap, but no position is tested twice.
pub fn runs_among(take candidates: List<Span>, passes: fn(Int) -> Bool) -> List<Span> {
  claim are_apart(result)
  claim every at: Int {
    includes(result, at) == (includes(old candidates, at) and passes(at))
  }

  candidates.sort_by_int(candidate => candidate.first)
  var runs = List<Span>(), next = 0
  for done, candidate in candidates {
    next = max(next, candidate.first)
    while next < candidate.end {
      // The runs are right for every position before `next`.
      invariant next >= candidate.first
        and are_apart(runs)
        and every run in runs { run.end <= next }
      invariant every earlier in candidates[..done] { earlier.end <= next }
      invariant every at: Int {
        includes(runs, at) == (at < next and includes(candidates, at) and passes(at))
      }

      decreases candidate.end - next

      if passes(next) {
        if edit runs.last() is some(last) and last.end == next {
          last.end += 1
        } else {
          runs.push(Span { first: next, end: next + 1 })
        }
      }

      next += 1
    }
  }

  runs
}
