test "runs join across candidates that overlap or touch, and break where a position fails" {
  candidates = [(8, 9), (2, 5), (0, 3), (1, 2), (5, 7)].map(((first, end)) => Span { first, end })
  expect runs_among(candidates, at => at != 3).map(run => (run.first, run.end))
    == [(0, 3), (4, 7), (8, 9)]
  expect runs_among([], _ => true).is_empty()
}
