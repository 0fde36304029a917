import ./helpers { athars, day, died, leased, named, shares_of, sold }

fn after(entries: [Entry]) -> Ledger {
  var ledger = Ledger.founded(shares_of("Salim=100 Aisha=284")) else panic("they fill the rotation")
  for at, each in entries { ledger.apply(each, at + 1) }
  ledger
}

fn Ledger.holders(self, date: Str) -> Text {
  @parcels.overlapping(athars("0..384"))
    .map(parcel => "{parcel.stretch} {parcel.title.holder_on(day(date))}")
    .join(", ")
}

fn winter_lease() -> Entry {
  leased("0..10", "Salim", "Hamad", "2027-01-01", "2027-03-31")
}

test "a buyer can sell on, in one piece, what came from two sellers" {
  ledger = after([
    sold("99+1/2..100", "Salim", "Hamad", "2027-01-01"),
    sold("100..101", "Aisha", "Hamad", "2027-01-01"),
    sold("99+1/2..101", "Hamad", "Zahra", "2027-01-02"),
  ])
  expect ledger.holders("2027-01-02")
    == "0..99+1/2 Salim, 99+1/2..100 Zahra, 100..101 Zahra, 101..384 Aisha"
}

test "a sliver of someone else's time stops a sale or a lease" {
  too_much = "90..100+1/1000000"
  deal = each(
    sold(too_much, "Salim", "Hamad", "2027-01-01"),
    leased(too_much, "Salim", "Hamad", "2027-01-01", "2027-01-01"),
  )
  expect after([deal]) fails Obstacle.not_owner(_, part, actual)
    and part == athars("100..100+1/1000000")
    and actual.owner == named("Aisha")
}

test "leased water returns on the day after the lease's last" {
  ledger = after([winter_lease()])
  expect ledger.holders("2027-03-31") == "0..10 Hamad, 10..100 Salim, 100..384 Aisha"
  expect ledger.holders("2027-04-01") == "0..10 Salim, 10..100 Salim, 100..384 Aisha"
}

test "leased time can't be sold or leased again until it's back" {
  expect after([winter_lease(), sold("9..11", "Salim", "Zahra", "2027-03-31")]) fails :leased_out(
    _, _,
  )
  expect after([winter_lease(), winter_lease()]) fails :leased_out(_, _)
  expect after([winter_lease(), sold("9..11", "Salim", "Zahra", "2027-04-01")]) succeeds
}

test "a tenant can neither sell nor sublet" {
  deal = each(
    sold("0..1", "Hamad", "Zahra", "2027-02-01"),
    leased("0..1", "Hamad", "Zahra", "2027-02-01", "2027-02-09"),
  )
  expect after([winter_lease(), deal]) fails :not_owner(_, _, _)
}

test "heirs divide each stretch of the estate, in the order that they're named" {
  ledger = after([
    sold("200..201", "Aisha", "Salim", "2027-01-01"),
    died("Salim", "Zahra=1/8 Badr=7/8", "2027-02-01"),
  ])
  expect ledger.holders("2027-02-01")
    == "0..12+1/2 Zahra, 12+1/2..100 Badr, 100..200 Aisha, "
      + "200..200+1/8 Zahra, 200+1/8..201 Badr, 201..384 Aisha"
}

test "a lease outlives its owner, doesn't affect the division, and returns to the heirs" {
  ledger = after([winter_lease(), died("Salim", "Zahra=1/20 Badr=19/20", "2027-02-01")])
  expect ledger.holders("2027-03-31") == "0..5 Hamad, 5..10 Hamad, 10..100 Badr, 100..384 Aisha"
  expect ledger.holders("2027-04-01") == "0..5 Zahra, 5..10 Badr, 10..100 Badr, 100..384 Aisha"
}

test "the dead can't give or receive water" {
  deal = each(
    sold("0..1", "Salim", "Aisha", "2027-03-01"),
    sold("200..201", "Aisha", "Salim", "2027-03-01"),
    leased("200..201", "Aisha", "Salim", "2027-03-01", "2027-04-01"),
    died("Aisha", "Salim=1", "2027-03-01"),
    died("Salim", "Badr=1", "2027-03-01"),
  )
  expect after([died("Salim", "Zahra=1", "2027-02-01"), deal]) fails :has_died(_, 1)
}

test "someone who only rents leaves no estate" {
  expect after([winter_lease(), died("Hamad", "Badr=1", "2027-02-01")]) fails :owns_nothing(_)
}

test "a share is still exact after sixty generations of sevenths" {
  var entries: List<Entry> = [died("Salim", "Heir0=1", "2027-01-01")], share = Fraction.whole(100)
  for at in 0..60 {
    entries.push(died("Heir{at}", "Cousin{at}=6/7 Heir{at + 1}=1/7", "2027-01-01"))
    share = share.times(Fraction(1, 7))
  }

  end = Fraction.whole(100)
  expect after(entries).parcels.holdings_of(named("Heir60")) == [Stretch(end.minus(share), end)]
}
