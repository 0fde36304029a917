// What a late entry says that it moves between heirs.
import server/scenarios
import ./samples { salims_death }
import ./steward { falaj, with_three_founders }

test "a late sale says what it moves between heirs, down the generations" with scenarios {
  with_three_founders(() => {
    _ = falaj(salims_death)
    _ = falaj("inherit --from Badr Amal=1/2 Said=1/2 --on 2027-03-01")
    expect falaj("sell 0..10 --from Salim --to Hamad --on 2027-01-09").lines() == [
      "Entry 3, 2027-01-09: Salim sells athars 0..10 to Hamad.",
      "  In entry 1, athars 20..25 now pass to Zahra, not to Badr.",
      "  In entry 2, athars 30..32+1/2 now pass to Amal, not to Said.",
    ]
    expect not falaj("history").contains("now pass")
  })
}

test "a late sale that splits an estate moves water both ways" with scenarios {
  with_three_founders(() => {
    _ = falaj(salims_death)
    expect falaj("sell 18..22 --from Salim --to Hamad --on 2027-01-09").lines() == [
      "Entry 2, 2027-01-09: Salim sells athars 18..22 to Hamad.",
      "  In entry 1, athars 9..18 now pass to Badr, not to Zahra.",
      "  In entry 1, athars 22..31 now pass to Zahra, not to Badr.",
    ]
  })
}

test "water that only joins an estate gets no line" with scenarios {
  with_three_founders(() => {
    _ = falaj(salims_death)
    expect falaj("sell 100..104 --from Aisha --to Salim --on 2027-01-09")
      == "Entry 2, 2027-01-09: Aisha sells athars 100..104 to Salim.\n"
  })
}

test "a late inheritance says what it moves between its heir's heirs" with scenarios {
  with_three_founders(() => {
    _ = falaj("inherit --from Aisha Amal=1/4 Said=3/4 --on 2027-03-01")
    expect falaj("inherit --from Salim Badr=1/2 Aisha=1/2 --on 2027-02-01").lines() == [
      "Entry 2, 2027-02-01: the water of Salim passes to Badr (1/2), Aisha (1/2).",
      "  In entry 1, athars 75..90 now pass to Said, not to Amal.",
    ]
  })
}

test "a move is told whole, though a lease cuts it and both heirs leave it to one person that day"
    with scenarios {
  with_three_founders(() => {
    _ = falaj("lease 21..22 --from Salim --to Nasser --on 2027-01-10 --through 2027-04-30")
    _ = falaj(salims_death)
    _ = falaj("inherit --from Zahra Amal=1 --on 2027-02-01")
    _ = falaj("inherit --from Badr Amal=1 --on 2027-02-01")
    expect falaj("sell 0..10 --from Salim --to Hamad --on 2027-01-31").lines()[1..]
      == ["  In entry 2, athars 20..25 now pass to Zahra, not to Badr."]
  })
}

test "moves are listed by their inheritances' dates, and not by number or athars" with scenarios {
  with_three_founders(() => {
    _ = falaj("inherit --from Salim Zahra=1/2 Badr=1/2 --on 2027-03-01")
    _ = falaj("inherit --from Aisha Amal=1/2 Said=1/2 --on 2027-02-01")
    expect falaj("sell 30..40 --from Salim --to Aisha --on 2027-01-09").lines()[1..] == [
      "  In entry 2, athars 135..140 now pass to Said, not to Amal.",
      "  In entry 1, athars 15..20 now pass to Badr, not to Zahra.",
    ]
  })
}
