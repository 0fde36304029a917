// Water time is counted in athars, of half an hour each, from the start of the rotation. A *moment*
// is a Fraction that says how many athars have passed.
part proofs/stretch

import ./fraction { Fraction, less }
import ./ratio { Ratio }

pub const rotation_days = 8
pub const day_athars = 48
pub const rotation_end = Fraction.whole(rotation_days * day_athars)

// The moments from `start` up to, but not including, `end`.
pub type Stretch { pub readonly start: Fraction, pub readonly end: Fraction }
  claim less(@start, @end) and not less(rotation_end, @end)

pub fn Stretch.new(start: Fraction, end: Fraction) -> Stretch {
  require start.is_below(end), not rotation_end.is_below(end)

  Stretch { start, end }
}

// Returns none if the stretch would be empty, or would run past the rotation's end.
pub fn Stretch.of(start: Fraction, end: Fraction) -> Stretch? {
  if start.is_below(end) and not rotation_end.is_below(end) { Stretch { start, end } } else { none }
}

pub spec fn Stretch.covers(self, moment: Fraction) -> Bool {
  not less(moment, @start) and less(moment, @end)
}

pub spec fn Stretch.straddles(self, moment: Fraction) -> Bool {
  less(@start, moment) and less(moment, @end)
}

pub spec fn Stretch.overlaps(self, other: Stretch) -> Bool {
  less(other.start, @end) and less(@start, other.end)
}

pub spec fn Stretch.length(self) -> Ratio { @end.value().minus(@start.value()) }

pub fn Stretch.athars(self) -> Fraction {
  claim result.value().equals(@length())

  @end.minus(@start)
}

// The pieces lie end to end, from this stretch's start to its end.
pub spec fn Stretch.is_filled_by(self, pieces: [Stretch]) -> Bool {
  pieces.size > 0
    and pieces[0].start == @start
    and pieces[pieces.size - 1].end == @end
    and every i in 1..pieces.size { pieces[i - 1].end == pieces[i].start }
}

// The stretches are in order, with a gap after each.
pub spec fn are_apart(stretches: [Stretch]) -> Bool {
  every j in 0..stretches.size {
    every i in 0..j { less(stretches[i].end, stretches[j].start) }
  }
}

// Pieces that fill a stretch have no gap and no overlap.
pub proof fn Stretch.one_piece_for_each_moment(self, pieces: [Stretch], moment: Fraction) {
  require @is_filled_by(pieces)

  claim @covers(moment) == any piece in pieces { piece.covers(moment) }
  claim every j in 0..pieces.size {
    every i in 0..j { not (pieces[i].covers(moment) and pieces[j].covers(moment)) }
  }

  all_in_order(self, pieces)
  prove every i, piece in pieces {
    not less(piece.start, @start) and not less(@end, piece.end)
  } by {
    prove i == 0 or not less(piece.start, pieces[0].end)
    prove i == pieces.size - 1 or not less(pieces[pieces.size - 1].start, piece.end)
  }

  spec at = pieces.find_where(piece => less(moment, piece.end)) else 0
  prove if @covers(moment) { pieces[at].covers(moment) }
}

// The pieces fill this stretch, and each is exactly its share of it.
pub spec fn Stretch.divides_into(self, pieces: [Stretch], shares: [Fraction]) -> Bool {
  @is_filled_by(pieces)
    and pieces.size == shares.size
    and every i, piece in pieces { @has_part(piece, shares[i].value()) }
}

pub spec fn Stretch.has_part(self, piece: Stretch, share: Ratio) -> Bool {
  opaque
  piece.length().equals(@length().times(share))
}

// Returns the part that's inside `other`, which this has to overlap.
pub fn Stretch.clipped_to(self, other: Stretch) -> Stretch {
  claim @covers(result.start) and other.covers(result.start)
  claim every moment: Fraction {
    result.covers(moment) == (@covers(moment) and other.covers(moment))
  }

  start = if @start.is_below(other.start) { other.start } else { @start }
  end = if other.end.is_below(@end) { other.end } else { @end }
  Stretch(start, end)
}

// Cuts the stretch into one piece for each share, in order.
pub fn Stretch.divided(self, shares: [Fraction]) -> List<Stretch> {
  require fraction.sum(shares) == Fraction.whole(1), not shares.any(share => share.is_zero())

  claim @divides_into(result, shares)

  var pieces = List<Stretch>(), start = copy @start
  for at, share in shares {
    invariant pieces.size == at and @reaches(start, fraction.exact_sum(shares[..at]))
    invariant if at == 0 {
      start == @start
    } else {
      pieces[0].start == @start and pieces[at - 1].end == start
    }

    invariant every i in 1..at { pieces[i - 1].end == pieces[i].start }

    // Each piece so far is exactly its share.
    invariant every i, piece in pieces { @has_part(piece, shares[i].value()) }

    piece = @part_from(start, share)
    proof reaches_further(self, piece, fraction.exact_sum(shares[..at]), share.value())
    start = piece.end
    pieces.push(piece)
  }

  proof all_reaches_end(self, start, fraction.exact_sum(shares))
  pieces
}

fn Stretch.part_from(self, start: Fraction, share: Fraction) -> Stretch {
  claim result.start == start and @has_part(result, share.value())

  whole = @athars()
  part = whole.times(share)
  piece = Stretch(start, start.plus(part))
  prove @has_part(piece, share.value()) by {
    ratio.minus_undoes_plus(piece.end.value(), start.value(), part.value())
    ratio.equals_is_transitive(
      part.value(),
      whole.value().times(share.value()),
      @length().times(share.value()),
    )
  }

  piece
}

pub Stretch is Shown {
  fn text(self) -> Text { "{@start}..{@end}" }
}

pub Stretch is FromText {
  misfit = "must be athars START..END between 0 and 384, such as 12..14+1/2"

  fn read(text: Str) -> Stretch? {
    (start, end) = text.cut_text("..")
    Stretch.of(try Fraction.read(start), try Fraction.read(try end))
  }
}
