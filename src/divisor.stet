// Greatest common divisors. `big` has its own, but no proof can use it, since it makes no claim.
import big { Nat }

pub spec fn gcd(a: Int, b: Int) -> Int {
  decreases b

  claim if a >= 0 and b >= 0 { result >= 0 and (result > 0) == (a > 0 or b > 0) }

  if a < 0 or b <= 0 { a } else { gcd(b, a % b) }
}

pub fn greatest_common(first: Nat, second: Nat) -> Nat {
  claim result.value() == gcd(first.value(), second.value())

  if first.to_u64() is some(a) and second.to_u64() is some(b) {
    return Nat.from_u64(greatest_common_small(a, b))
  }

  var a = copy first, b = copy second
  while a.div_rem(b) is some(division) {
    invariant gcd(a.value(), b.value()) == gcd(first.value(), second.value())
    decreases b.value()

    a = b
    b = division.remainder
  }

  a
}

// Most fractions are small, and this doesn't allocate.
fn greatest_common_small(first: u64, second: u64) -> u64 {
  claim result == gcd(first, second)

  var a = first, b = second
  while b != 0 {
    // Each step keeps the common divisors.
    invariant gcd(a, b) == gcd(first, second)
    decreases b

    remainder = a % b
    a = b
    b = remainder
  }

  a
}

pub proof fn gcd_scales(a: Int, b: Int, factor: Int) {
  require a >= 0, b >= 0, factor > 0
  decreases b

  claim gcd(a * factor, b * factor) == gcd(a, b) * factor

  if b > 0 { gcd_scales(b, a % b, factor) }
}
