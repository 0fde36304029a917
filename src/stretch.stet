// Water time is counted in athars, of half an hour each, from the start of the rotation. A *moment*
// is a Fraction that says how many athars have passed.
import ./fraction { Fraction, less }

pub const rotation_days = 8
pub const day_athars = 48
pub const rotation_end = Fraction.whole(rotation_days * day_athars)

// The moments from `start` up to, but not including, `end`.
pub type Stretch { pub readonly start: Fraction, pub readonly end: Fraction }
  claim less(@start, @end) and not less(rotation_end, @end)

pub fn Stretch.new(start: Fraction, end: Fraction) -> Stretch {
  require start.is_below(end), not rotation_end.is_below(end)

  Stretch { start, end }
}

// Returns none if the stretch would be empty, or would run past the rotation's end.
pub fn Stretch.of(start: Fraction, end: Fraction) -> Stretch? {
  if start.is_below(end) and not rotation_end.is_below(end) { Stretch { start, end } } else { none }
}

pub spec fn Stretch.covers(self, moment: Fraction) -> Bool {
  not less(moment, @start) and less(moment, @end)
}

pub spec fn Stretch.straddles(self, moment: Fraction) -> Bool {
  less(@start, moment) and less(moment, @end)
}

pub spec fn Stretch.overlaps(self, other: Stretch) -> Bool {
  less(other.start, @end) and less(@start, other.end)
}

pub fn Stretch.athars(self) -> Fraction { @end.minus(@start) }

// Returns the part that's inside `other`, which this has to overlap.
pub fn Stretch.clipped_to(self, other: Stretch) -> Stretch {
  claim @covers(result.start) and other.covers(result.start)

  start = if @start.is_below(other.start) { other.start } else { @start }
  end = if other.end.is_below(@end) { other.end } else { @end }
  Stretch(start, end)
}

// Cuts the stretch into one piece for each share, in order.
pub fn Stretch.divided(self, shares: [Fraction]) -> List<Stretch> {
  require fraction.sum(shares) == Fraction.whole(1), not shares.any(share => share.is_zero())

  var pieces = List<Stretch>(), start = copy @start
  for share in shares {
    end = start.plus(@athars().times(share))
    pieces.push(Stretch(start, end))
    start = end
  }

  pieces
}

pub Stretch is Shown {
  fn text(self) -> Text { "{@start}..{@end}" }
}

pub Stretch is FromText {
  misfit = "must be athars START..END between 0 and 384, such as 12..14+1/2"

  fn read(text: Str) -> Stretch? {
    (start, end) = text.cut_text("..")
    Stretch.of(try Fraction.read(start), try Fraction.read(try end))
  }
}
