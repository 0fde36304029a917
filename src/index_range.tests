test "ranges join across candidates that overlap or touch, and break where a position fails" {
  candidates =
    [(8, 9), (2, 5), (0, 3), (1, 2), (5, 7)].map(((first, end)) => IndexRange { first, end })
  expect passing_among(candidates, at => at != 3).map(range => (range.first, range.end))
    == [(0, 3), (4, 7), (8, 9)]
  expect passing_among([], _ => true).is_empty()
}
