import ./helpers { shares_of }

expect total(shares_of("Zahra=1/8 Hamad=7/8")) == Fraction.whole(1)

test "a share has a name, and an amount above zero" {
  expect Share.read(each("Ali", "Ali=", "=1", "Ali=0", "Ali=0/3", "Ali=-1")) is none
}
