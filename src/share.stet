import ./fraction { Fraction }
import ./name { Name }

// A founder's athars, or an heir's fraction of an estate.
pub data Share { name: Name, amount: Fraction } where not amount.is_zero()

pub fn total(shares: [Share]) -> Fraction { fraction.sum(shares.map(each => each.amount)) }

pub Share is Shown {
  fn text(self) -> Text { "{@name}={@amount}" }
}

pub Share is FromText {
  misfit = "must be NAME=AMOUNT with an amount above 0, such as Salim=96 or Zahra=1/8"

  fn read(text: Str) -> Share? {
    (before, after) = text.cut_last('=')
    amount = try Fraction.read(try after)
    if amount.is_zero() { return none }
    Share { name: try Name.read(before), amount }
  }
}
