import ./helpers { athars }

test "a stretch isn't empty, and lies inside the rotation" {
  expect "{athars("0..384")} {athars("1/2..29/2")}" == "0..384 1/2..14+1/2"
  expect Stretch.read(each("4..4", "1/2..2/4", "5..4", "0..384+1/1000", "-1..4", "4", "4.."))
    is none
}

test "a stretch is divided exactly, in order" {
  pieces = athars("10..12").divided([Fraction(1, 8), Fraction(7, 12), Fraction(7, 24)])
  expect pieces.map(piece => "{piece}") == ["10..10+1/4", "10+1/4..11+5/12", "11+5/12..12"]
}

type Weights = List<u32> where 1 <= it.size <= 12

// The claims only cover a division that returns.
test "any stretch can be divided among any number of shares" (weights: Weights, offset: u32) {
  total = weights.sum(weight => Int(weight) + 1)
  whole = Stretch(Fraction(offset, Int(offset) + 7), Fraction(383 * total + 1, total))
  shares = weights.map(weight => Fraction(Int(weight) + 1, total))
  expect whole.divided(shares).map(piece => piece.athars())
    == shares.map(share => share.times(whole.athars()))
}

test "clipping keeps what two stretches share" {
  expect athars("0..10").clipped_to(athars("4..20")) == athars("4..10")
  expect athars("4..20").clipped_to(athars("0..10")) == athars("4..10")
}
