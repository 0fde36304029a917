// Recording deals, and listing them in `history` and `journal`.
import server/scenarios { write_file }
import ./samples { earlier_register, june_sale, salims_death }
import ./steward { check_complaint, falaj, refusal_of, saved, with_register, with_three_founders }

// Salim's tenant is one of his heirs.
fn record_a_tenant_heir() {
  _ = falaj("lease 0..10 --from Salim --to Badr --on 2027-01-10 --through 2027-04-30")
  _ = falaj("inherit --from Salim Badr=1/7 Zahra=6/7 --on 2027-02-01")
}

test "entries are kept, and listed by date" with scenarios {
  with_register(() => {
    expect falaj(june_sale) == "Entry 1, 2027-06-01: Salim sells athars 0..4 to Hamad.\n"
    _ = falaj("inherit --from Salim Zahra=1/8 'بدر بن سالم=7/8' --on 2027-07-01")
    _ = falaj("lease 50..101/2 --from Aisha --to Hamad --on 2027-02-01 --through 2027-04-30")
    expect falaj("history").lines() == [
      "Opened 2027-01-01, with these athars: Salim (40), Aisha (344).",
      "Entry 3, 2027-02-01: Aisha leases athars 50..50+1/2 to Hamad through 2027-04-30.",
      "Entry 1, 2027-06-01: Salim sells athars 0..4 to Hamad.",
      "Entry 2, 2027-07-01: the water of Salim passes to Zahra (1/8), بدر بن سالم (7/8).",
    ]
  })
}

test "a refused entry is explained, and changes nothing" with scenarios {
  with_register(() => {
    _ = falaj(june_sale)
    expect refusal_of("sell 3..9 --from Salim --to Zahra --on 2027-05-01")
      == "it would undermine a later entry.\n"
        + "  Entry 1, 2027-06-01: Salim sells athars 0..4 to Hamad.\n"
        + "  But with the new entry, on 2027-06-01 athars 3..4 belong to Zahra (the new entry), "
        + "not to Salim."
  })
}

test "a sale on the day of a death is refused once the inheritance is in" with scenarios {
  with_three_founders(() => {
    record_a_tenant_heir()
    check_complaint(
      "sell 20..24 --from Salim --to Hamad --on 2027-02-01",
      1,
      "on 2027-02-01 Salim has already died (entry 2).",
    )
  })
}

test "an heir who is also the tenant can't sell until the lease ends, and then holds as an heir"
    with scenarios {
  with_three_founders(() => {
    record_a_tenant_heir()
    check_complaint(
      "sell 0..4 --from Badr --to Hamad --on 2027-03-01",
      1,
      "on 2027-03-01 athars 0..4 are leased to Badr through 2027-04-30 (entry 1).",
    )
    expect falaj("turns --on 2027-05-01 --days 1").trim() == """
      2027-05-01: rotation 16, day 1
      From      Until     Athars     Holder  Why
      06:00     08:51:26  0..5+5/7   Badr    inherited from Salim on 2027-02-01 (entry 2)
      08:51:26  02:00+1   5+5/7..40  Zahra   inherited from Salim on 2027-02-01 (entry 2)
      02:00+1   06:00+1   40..48     Aisha   founding share
      """
  })
}

test "a lease is accepted even if its athars never flow during it" with scenarios {
  with_three_founders(() => {
    expect falaj("lease 40..44 --from Aisha --to Nasser --on 2027-01-02 --through 2027-01-08")
      == "Entry 1, 2027-01-02: Aisha leases athars 40..44 to Nasser through 2027-01-08.\n"
    expect not falaj("turns --on 2027-01-01 --days 16").contains("Nasser")
  })
}

test "the journal repeats each entry with its moves, in the order recorded" with scenarios {
  with_three_founders(() => {
    var told = falaj("history")
    expect falaj("journal") == told
    for arguments in [
      salims_death,
      "sell 0..10 --from Salim --to Hamad --on 2027-01-09",
      "sell 30..40 --from Salim --to Hamad --on 2027-01-08",
    ] {
      told.add(falaj(arguments))
      expect falaj("journal") == told
    }

    expect told.count("athars 20..25 now pass") == 2
  })
}

test "the journal of an earlier version's register begins with its entries" with scenarios {
  with_register(() => {
    write_file("falaj.json", earlier_register)
    listed = falaj("history")
    expect falaj("journal") == listed and saved() == earlier_register
    told = falaj("sell 30..40 --from Salim --to Hamad --on 2027-01-08")
    expect falaj("journal") == listed + told
  })
}
