import ./fraction { Fraction }
import ./name { Name, Respelling }

// A founder's athars, or an heir's fraction of an estate.
pub data Share { name: Name, amount: Fraction } where not amount.is_zero()

pub fn total(shares: [Share]) -> Fraction { fraction.sum(shares.map(each => each.amount)) }

pub fn respelled(shares: [Share], respelling: Respelling) -> List<Share> {
  claim are_respelled(result, shares, respelling)

  shares.map(each => Share { ..each, name: respelling.apply(each.name) })
}

// These are the same amounts in the same order, and only the respelled name differs.
pub spec fn are_respelled(now: [Share], was: [Share], respelling: Respelling) -> Bool {
  now.size == was.size and every at, each in now {
    each.name == respelling.apply(was[at].name) and each.amount == was[at].amount
  }
}

pub Share is Shown {
  fn text(self) -> Text { "{@name}={@amount}" }
}

pub Share is FromText {
  misfit = "must be NAME=AMOUNT with an amount above 0, such as Salim=96 or Zahra=1/8"

  fn read(text: Str) -> Share? {
    (before, after) = text.cut_last('=')
    amount = try Fraction.read(try after)
    if amount.is_zero() { return none }
    Share { name: try Name.read(before), amount }
  }
}
