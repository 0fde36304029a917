// Exact fractions of any size, so that a share can be divided any number of times.
import big { Nat }
import system
import ./divisor { gcd }
import ./ratio { Ratio }

// A fraction that's zero or more. It's kept in lowest terms, so `==` compares values.
pub type Fraction { numerator: Nat, denominator: Nat }
  claim @denominator.value() > 0
  claim gcd(@numerator.value(), @denominator.value()) == 1

pub spec fn Fraction.value(self) -> Ratio {
  Ratio { above: @numerator.value(), below: @denominator.value() }
}

pub fn Fraction.whole(number: Int) -> Fraction {
  require number >= 0

  claim result.value() == ratio.whole(number)

  Fraction { numerator: Nat.from_u64(u64(number)), denominator: Nat.from_u64(1) }
}

pub fn Fraction.new(numerator: Int, denominator: Int) -> Fraction {
  require numerator >= 0, denominator > 0

  claim result.value().equals(Ratio { above: numerator, below: denominator })

  reduced(Nat.from_u64(u64(numerator)), Nat.from_u64(u64(denominator)))
}

fn reduced(numerator: Nat, denominator: Nat) -> Fraction {
  proved require denominator.value() > 0

  claim result.value().equals(Ratio { above: numerator.value(), below: denominator.value() })

  common = divisor.greatest_common(numerator, denominator)
  above = without_factor(numerator, common)
  below = without_factor(denominator, common)
  proof divisor.gcd_scales(above.value(), below.value(), common.value())
  Fraction { numerator: above, denominator: below }
}

fn without_factor(number: Nat, factor: Nat) -> Nat {
  claim result.value() * factor.value() == number.value()

  division = number.div_rem(factor) else panic("a factor isn't zero")
  if not division.remainder.is_zero() { panic("a factor leaves no remainder") }
  division.quotient
}

pub fn Fraction.plus(self, other: Fraction) -> Fraction {
  claim result.value().equals(@value().plus(other.value()))

  sum = @numerator.mul(other.denominator).add(other.numerator.mul(@denominator))
  reduced(sum, @denominator.mul(other.denominator))
}

pub fn Fraction.minus(self, other: Fraction) -> Fraction {
  claim result.value().equals(@value().minus(other.value()))

  difference = @numerator.mul(other.denominator).checked_sub(other.numerator.mul(@denominator))
    else panic("a fraction can't be negative")
  reduced(difference, @denominator.mul(other.denominator))
}

pub fn Fraction.times(self, other: Fraction) -> Fraction {
  claim result.value().equals(@value().times(other.value()))

  reduced(@numerator.mul(other.numerator), @denominator.mul(other.denominator))
}

pub fn Fraction.is_zero(self) -> Bool { @numerator.is_zero() }

// The order of fractions, for claims.
pub spec fn less(a: Fraction, b: Fraction) -> Bool {
  opaque
  a.numerator.value() * b.denominator.value() < b.numerator.value() * a.denominator.value()
}

pub proof fn less_is_asymmetric(a: Fraction, b: Fraction) {
  about less(a, b)
  claim not (less(a, b) and less(b, a))
}

// Any third fraction is above the lower of two, or below the higher. Transitivity follows.
pub proof fn less_is_linear(low: Fraction, high: Fraction, third: Fraction) {
  about less
  claim if less(low, high) { less(low, third) or less(third, high) }
}

// A value has just one form in lowest terms, so `==` never misses a match.
pub proof fn equals_by_value(a: Fraction, b: Fraction) {
  claim (a == b) == a.value().equals(b.value())
  claim (a == b) == not (less(a, b) or less(b, a))

  divisor.gcd_scales(a.numerator.value(), a.denominator.value(), b.denominator.value())
  divisor.gcd_scales(b.numerator.value(), b.denominator.value(), a.denominator.value())
  a.numerator.equals_by_value(b.numerator)
  a.denominator.equals_by_value(b.denominator)
}

pub proof fn sum_is_not_less(total: Fraction, a: Fraction, b: Fraction) {
  require total.value().equals(a.value().plus(b.value()))

  claim not less(total, a)

  prove total.value().minus(a.value()).equals(b.value())
  prove total.value().minus(a.value()).above >= 0
}

pub fn Fraction.is_below(self, other: Fraction) -> Bool {
  claim result == less(self, other)

  if small_product(@numerator, other.denominator) is some(left)
      and small_product(other.numerator, @denominator) is some(right) {
    return left < right
  }

  @numerator.mul(other.denominator).compare(other.numerator.mul(@denominator)) < 0
}

// Every search compares fractions. Most are small, and this doesn't allocate.
fn small_product(first: Nat, second: Nat) -> i128? {
  claim if result is some(product) { product == first.value() * second.value() }

  i128(try Int.of(try first.to_u64())) * i128(try Int.of(try second.to_u64()))
}

pub spec fn exact_sum(fractions: [Fraction]) -> Ratio {
  last = fractions.last() else return ratio.whole(0)
  exact_sum(fractions[..fractions.size - 1]).plus(last.value())
}

pub fn sum(fractions: [Fraction]) -> Fraction {
  claim result.value().equals(exact_sum(fractions))

  var total = Fraction.whole(0)
  for at, each in fractions {
    // The total so far is exact.
    invariant total.value().equals(exact_sum(fractions[..at]))

    spec added = total.value().plus(each.value())
    proof ratio.equal_sums(total.value(), each.value(), exact_sum(fractions[..at]), each.value())
    total = total.plus(each)
    proof ratio.equals_is_transitive(total.value(), added, exact_sum(fractions[..at + 1]))
  }

  total
}

fn Fraction.divided(self) -> big.NatDivision {
  @numerator.div_rem(@denominator) else panic("a denominator isn't zero")
}

// Returns none if the result is too large for an Int.
pub fn Fraction.rounded_up(self) -> Int? {
  parts = @divided()
  parts.quotient.to_integer().add_int(if parts.remainder.is_zero() { 0 } else { 1 }).to_int()
}

// A fraction is written as 12, 2/3 or 12+2/3.
pub Fraction is Shown {
  fn text(self) -> Text {
    parts = @divided()
    if parts.remainder.is_zero() { return "{parts.quotient}" }
    rest = "{parts.remainder}/{@denominator}"
    if parts.quotient.is_zero() { rest } else { "{parts.quotient}+{rest}" }
  }
}

pub Fraction is FromText {
  misfit = "must be a number such as 12, 2/3 or 12+2/3"

  fn read(text: Str) -> Fraction? {
    match text.cut('+') {
      (whole, some(rest)) => (try parse_whole(whole)).plus(try parse_ratio(rest))
      _ => parse_whole(text) else parse_ratio(text)
    }
  }
}

fn parse_whole(text: Str) -> Fraction? { reduced(try parse_digits(text), Nat.from_u64(1)) }

fn parse_ratio(text: Str) -> Fraction? {
  (above, below) = text.cut('/')
  denominator = try parse_digits(try below)
  if denominator.is_zero() { return none }
  reduced(try parse_digits(above), denominator)
}

// There's no limit on the digits, since whatever is printed has to be readable again.
fn parse_digits(text: Str) -> Nat? { Nat.parse_decimal(text, system.no_limit) }
