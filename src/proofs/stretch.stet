part of stretch

pub proof fn all_in_order(whole: Stretch, pieces: [Stretch]) {
  require whole.is_filled_by(pieces)

  claim every j in 0..pieces.size {
    every i in 0..j { not less(pieces[j].start, pieces[i].end) }
  } by {
    in_order(whole, pieces, i, j)
  }
}

proof fn in_order(whole: Stretch, pieces: [Stretch], i: Int, j: Int) {
  require whole.is_filled_by(pieces), 0 <= i < j < pieces.size
  decreases j

  claim not less(pieces[j].start, pieces[i].end)

  if i < j - 1 { in_order(whole, pieces, i, j - 1) }
}

// The moment comes once this share of the stretch has passed.
spec fn Stretch.reaches(self, moment: Fraction, share: Ratio) -> Bool {
  opaque
  moment.value().minus(@start.value()).equals(@length().times(share))
}

proof fn reaches_further(whole: Stretch, piece: Stretch, passed: Ratio, share: Ratio) {
  require whole.reaches(piece.start, passed), whole.has_part(piece, share)

  claim whole.reaches(piece.end, passed.plus(share))

  to_start = piece.start.value().minus(whole.start.value())
  to_end = piece.end.value().minus(whole.start.value())
  parts = whole.length().times(passed).plus(whole.length().times(share))
  ratio.differences_add_up(whole.start.value(), piece.start.value(), piece.end.value())
  ratio.equal_sums(
    to_start,
    piece.length(),
    whole.length().times(passed),
    whole.length().times(share),
  )
  ratio.equals_is_transitive(to_end, to_start.plus(piece.length()), parts)
  ratio.times_distributes(whole.length(), passed, share)
}

proof fn all_reaches_end(whole: Stretch, moment: Fraction, share: Ratio) {
  require whole.reaches(moment, share), share.equals(ratio.whole(1))

  claim moment == whole.end

  ratio.equals_is_transitive(
    moment.value().minus(whole.start.value()),
    whole.length().times(share),
    whole.length(),
  )
  ratio.minus_cancels(moment.value(), whole.end.value(), whole.start.value())
  fraction.equals_by_value(moment, whole.end)
}
