import ./helpers { athars, day, leased, named, shares_of, sold }

fn after(entries: [Entry]) -> Ledger {
  var ledger = Ledger.founded(shares_of("Salim=100 Aisha=284")) else panic("they fill the rotation")
  for at, each in entries { ledger.apply(each, at + 1) }
  ledger
}

fn Ledger.holders(self, date: Str) -> Text {
  @parcels.list.map(parcel => "{parcel.stretch} {parcel.title.holder_on(day(date))}").join(", ")
}

fn winter_lease() -> Entry {
  leased("0..10", "Salim", "Hamad", "2027-01-01", "2027-03-31")
}

test "a buyer can sell on, in one piece, what came from two sellers" {
  ledger = after([
    sold("99+1/2..100", "Salim", "Hamad", "2027-01-01"),
    sold("100..101", "Aisha", "Hamad", "2027-01-01"),
    sold("99+1/2..101", "Hamad", "Zahra", "2027-01-02"),
  ])
  expect ledger.holders("2027-01-02")
    == "0..99+1/2 Salim, 99+1/2..100 Zahra, 100..101 Zahra, 101..384 Aisha"
}

test "a sliver of someone else's time stops a sale or a lease" {
  too_much = "90..100+1/1000000"
  deal = each(
    sold(too_much, "Salim", "Hamad", "2027-01-01"),
    leased(too_much, "Salim", "Hamad", "2027-01-01", "2027-01-01"),
  )
  expect after([deal]) fails Obstacle.not_owner(_, part, actual)
    and part == athars("100..100+1/1000000")
    and actual.owner == named("Aisha")
}

test "leased water returns on the day after the lease's last" {
  ledger = after([winter_lease()])
  expect ledger.holders("2027-03-31") == "0..10 Hamad, 10..100 Salim, 100..384 Aisha"
  expect ledger.holders("2027-04-01") == "0..10 Salim, 10..100 Salim, 100..384 Aisha"
}

test "leased time can't be sold or leased again until it's back" {
  expect after([winter_lease(), sold("9..11", "Salim", "Zahra", "2027-03-31")]) fails :leased_out(
    _, _,
  )
  expect after([winter_lease(), winter_lease()]) fails :leased_out(_, _)
  expect after([winter_lease(), sold("9..11", "Salim", "Zahra", "2027-04-01")]) succeeds
}

test "a tenant can neither sell nor sublet" {
  deal = each(
    sold("0..1", "Hamad", "Zahra", "2027-02-01"),
    leased("0..1", "Hamad", "Zahra", "2027-02-01", "2027-02-09"),
  )
  expect after([winter_lease(), deal]) fails :not_owner(_, _, _)
}
