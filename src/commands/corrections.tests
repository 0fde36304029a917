// Replacing an entry by `--corrects`, and `strike`.
import server/scenarios { write_file }
import ./samples {
  both_sales_struck, earlier_register, june_sale, khalfans_lease, salims_death, ten_athars, thirds,
}
import ./steward { check_complaint, falaj, with_register, with_three_founders }

test "a deal only corrects an entry with both a number and a reason" with scenarios {
  deal = each(june_sale, khalfans_lease, salims_death)
  with_three_founders(() => {
    _ = falaj(deal)
    for (arguments, exit_code, complaint) in [
      ("--corrects 1", 2, "give both"),
      ("--why slip", 2, "give both"),
      ("--corrects 0 --why slip", 2, "at least 1"),
      ("--corrects 1 --corrects 1 --why slip", 2, "given twice"),
      ("--corrects 1 --why ''", 2, "not blank"),
      ("--corrects 1 --why 'a\nb'", 2, "one line"),
      ("--corrects 2 --why slip", 1, "there is no entry 2"),
      ("--corrects 1 --why slip", 1, "changes nothing"),
    ] {
      check_complaint("{deal} {arguments}", exit_code, complaint)
    }
  })
}

test "a sale mistyped as 2072 is made a lease, frees the inheritance, and is corrected again"
    with scenarios {
  with_three_founders(() => {
    _ = falaj("sell 0..4 --from Salim --to Hamad --on 2072-01-09")
    check_complaint(salims_death, 1, "undermine")
    lease = "lease 0..4 --from Salim --to Hamad --on 2027-01-09 --through 2027-04-30"
    expect falaj("{lease} --corrects 1 --why 'it was a lease, in 2027'").lines() == [
      "Correction 1 (it was a lease, in 2027):",
      "  Was: Entry 1, 2072-01-09: Salim sells athars 0..4 to Hamad.",
      "  Now: Entry 1, 2027-01-09: Salim leases athars 0..4 to Hamad through 2027-04-30.",
    ]
    expect falaj(salims_death).starts_with("Entry 2,")
    expect falaj(ten_athars).contains("Was: Entry 1, 2027-01-09: Salim leases")
    expect falaj("history").lines()[1]
      == "Entry 1, 2027-01-09: Salim sells athars 0..10 to Hamad. (correction 2)"
  })
}

test "striking needs different numbers from 1 up, and a reason of one line" with scenarios {
  with_register(() => {
    _ = falaj(june_sale)
    for (arguments, complaint) in [
      ("--why slip", "the number of an entry"),
      ("0 --why slip", "at least 1"),
      ("1 -1 --why slip", "at least 1"),
      ("1 2 1 --why slip", "given twice"),
      ("1", "--why is needed"),
      ("1 --why ' '", "not blank"),
      ("1 --why 'a\nb'", "one line"),
    ] {
      check_complaint("strike {arguments}", 2, complaint)
    }
  })
}

test "struck entries leave the history, and stay in the journal" with scenarios {
  with_register(() => {
    write_file("falaj.json", earlier_register)
    before = falaj("journal")
    told = falaj("strike 3 2 --why 'both were mistakes'")
    expect told.lines() == [
      "Correction 1 (both were mistakes):",
      "  Struck: Entry 2, 2027-01-09: Hamad sells athars 0..2 to AbdulRahman.",
      "  Struck: Entry 3, 2027-02-01: the water of Salim passes to Zahra (1/2), Badr (1/2).",
    ]
    expect falaj("history").lines() == before.lines()[..2]
    expect falaj("journal") == before + told
    expect falaj("trace 4..40 --on 2027-03-01").contains("held by Salim")
    check_complaint("strike 1 2 --why again", 1, "entry 2 is already struck out")
    check_complaint("strike 1 4 --why more", 1, "there is no entry 4")
  })
}

test "an earlier version's register is corrected, and its journal tells how" with scenarios {
  with_register(() => {
    write_file("falaj.json", earlier_register)
    before = falaj("history")
    var told = falaj(ten_athars)
    check_complaint("strike 1 --why 'the sale fell through'", 1, "AbdulRahman")
    told.add(falaj(thirds))
    told.add(falaj(both_sales_struck))
    told.add(
      falaj("lease 40..44 --from Aisha --to 'Abdul Rahman' --on 2027-01-10 --through 2027-04-30")
    )
    expect told.trim() == """
      Correction 1 (the deed says ten athars):
        Was: Entry 1, 2027-01-09: Salim sells athars 0..4 to Hamad.
        Now: Entry 1, 2027-01-09: Salim sells athars 0..10 to Hamad.
        In entry 3, athars 22..25 now pass to Zahra, not to Badr.
      Correction 2 (the family agreed on thirds):
        Was: Entry 3, 2027-02-01: the water of Salim passes to Zahra (1/2), Badr (1/2).
        Now: Entry 3, 2027-02-01: the water of Salim passes to Zahra (1/3), Badr (2/3).
        In entry 3, athars 20..25 now pass to Badr, not to Zahra.
      Correction 3 (both sales fell through):
        Struck: Entry 1, 2027-01-09: Salim sells athars 0..10 to Hamad.
        Struck: Entry 2, 2027-01-09: Hamad sells athars 0..2 to AbdulRahman.
        In entry 3, athars 13+1/3..20 now pass to Badr, not to Zahra.
      Entry 4, 2027-01-10: Aisha leases athars 40..44 to Abdul Rahman through 2027-04-30.
      """
    expect falaj("history").trim() == """
      Opened 2027-01-01, with these athars: Salim (40), Aisha (200), Khalfan (144).
      Entry 4, 2027-01-10: Aisha leases athars 40..44 to Abdul Rahman through 2027-04-30.
      Entry 3, 2027-02-01: the water of Salim passes to Zahra (1/3), Badr (2/3). (correction 2)
      """
    expect falaj("journal") == before + told
  })
}
