import ./helpers { athars, named, shares_of }

fn two_founders() -> Parcels {
  Parcels.founded(shares_of("Salim=100+1/3 Aisha=283+2/3")) else panic("they fill the rotation")
}

const rotation = athars("0..384")

fn Parcels.all(self) -> List<read Parcel> { @overlapping(rotation) }

fn listing(parcels: [read Parcel]) -> Text {
  parcels.map(parcel => "{parcel.stretch} {parcel.title.owner()}").join(", ")
}

test "the founders' shares have to fill the rotation exactly" {
  expect listing(two_founders().all()) == "0..100+1/3 Salim, 100+1/3..384 Aisha"
  expect Parcels.founded(shares_of(each("", "A=383+99/100", "A=384 B=1/100"))) is none
}

test "a grant cuts the parcels at its ends, and each piece remembers its own past" {
  var parcels = two_founders()
  parcels.grant(athars("100..101"), :ownership(Ownership { owner: named("Hamad"), entry: 1 }))
  expect listing(parcels.all())
    == "0..100 Salim, 100..100+1/3 Hamad, 100+1/3..101 Hamad, 101..384 Aisha"
  expect parcels.all().map(parcel => parcel.past_owners.map(past => "{past.owner}").join(" "))
    == ["", "Salim", "Aisha", ""]
}

test "parcels that only touch a stretch don't overlap it" {
  expect listing(two_founders().overlapping(athars("1..100+1/3"))) == "0..100+1/3 Salim"
  expect listing(two_founders().overlapping(athars("100+1/3..200"))) == "100+1/3..384 Aisha"
}
