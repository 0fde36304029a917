test "it agrees with the library's, on numbers of any size that share a factor" (
  a: Nat,
  b: Nat,
  factor: Nat,
) {
  expect greatest_common(a, b) == a.gcd(b)
  expect greatest_common(a.mul(factor), b.mul(factor)) == a.gcd(b).mul(factor)
}
