type Numerator = Int where 0 <= it <= 1000
type Denominator = Int where 1 <= it <= 1000

test "arithmetic agrees with the schoolbook's" (
  a: Numerator,
  b: Denominator,
  c: Numerator,
  d: Denominator,
) {
  x = Fraction(a, b)
  y = Fraction(c, d)
  expect x.plus(y) == Fraction(a * d + c * b, b * d)
  expect x.times(y) == Fraction(a * c, b * d)
  expect x.plus(y).minus(y) == x
  expect x.is_below(y) == (a * d < c * b)
  expect (x == y) == (a * d == c * b)
  expect x.rounded_up() == a.ceil_div(b)
  expect Fraction.read("{x}") == x
}

// Each part has up to 60 digits, and they often share a factor.
data Large { above: [u64; 2], below: [u64; 2], factor: u64 }

fn Large.numerator(self) -> Nat { Nat.from_limbs(@above).mul(Nat.from_u64(max(@factor, 1))) }

fn Large.denominator(self) -> Nat {
  Nat.from_limbs(@below).add(Nat.from_u64(1)).mul(Nat.from_u64(max(@factor, 1)))
}

fn written(numerator: Nat, denominator: Nat) -> Fraction {
  Fraction.read("{numerator}/{denominator}") else panic("not a fraction")
}

test "numbers too large for a word are read, worked with and printed exactly" (p: Large, q: Large) {
  (a, b, c, d) = (p.numerator(), p.denominator(), q.numerator(), q.denominator())
  x = written(a, b)
  y = written(c, d)
  expect x.numerator.mul(b) == a.mul(x.denominator)
  expect x.numerator.gcd(x.denominator) == Nat.from_u64(1)
  expect x.plus(y) == written(a.mul(d).add(c.mul(b)), b.mul(d))
  expect x.times(y) == written(a.mul(c), b.mul(d))
  expect x.plus(y).minus(y) == x
  expect Fraction.read("{x}") == x
  expect Fraction.read("{c}+{a}/{b}") == written(c.mul(b).add(a), b)
}

test "a fraction is written in lowest terms, with its whole part first" {
  expect "{Fraction(0, 5)} {Fraction(24, 2)} {Fraction(4, 6)} {Fraction(76, 6)}"
    == "0 12 2/3 12+2/3"
}

test "what isn't a fraction is refused" {
  expect Fraction.read(each("", "1/0", "-1", "1.5", "1+2", "+1/2", "1/", "1/2/3", "1/2+1/2", " 1"))
    is none
}

test "nothing is lost by a hundred divisions into sevenths" {
  var kept = Fraction.whole(1), given = List<Fraction>()
  for _ in 0..100 {
    given.push(kept.times(Fraction(6, 7)))
    kept = kept.times(Fraction(1, 7))
  }

  expect not kept.is_zero() and sum(given).plus(kept) == Fraction.whole(1)
  expect Fraction.read("{kept}") == kept
}

test "fractions are compared exactly on either side of a word's limit" {
  near = [
    "9223372036854775806", "9223372036854775807", "9223372036854775808", "18446744073709551616",
  ]
  for i, first in near {
    for j, second in near {
      (x, y) = (Fraction.read("1+1/{first}"), Fraction.read("1+1/{second}"))
      expect x is some(a) and y is some(b) and a.is_below(b) == (i > j)
    }
  }
}
