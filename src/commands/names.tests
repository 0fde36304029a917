// Which names are refused: near matches, then unseen characters, then retired spellings.
import server/scenarios { write_file }
import ./samples { june_sale, salim_respelled, salims_death }
import ./steward { check_complaint, falaj, refusal_of, saved, with_register, with_three_founders }

test "a name that's joined up, or pasted from elsewhere, doesn't make a second person"
    with scenarios {
  (known, given) = each(
    ("عبد الله", "عبدالله"),
    ("AbdulRahman", "Abdul Rahman"),
    ("Hamad", "Ha\u{200b}mad"),
    ("سالم", "\u{feb3}\u{fe8e}\u{fedf}\u{fee2}"),  // as a PDF gives it
  )
  with_register(() => {
    _ = falaj("sell 0..4 --from Salim --to '{known}' --on 2027-02-01")
    expect refusal_of("sell 4..8 --from Salim --to '{given}' --on 2027-02-01")
      .contains("already written as \"{known}\"")
  })
}

test "a refusal shows how two spellings differ, when they'd print alike" with scenarios {
  with_register(() => {
    _ = falaj("sell 0..4 --from Salim --to 'Abu\u{a0}Ali' --on 2027-02-01")
    expect refusal_of("sell 0..4 --from 'Abu Ali' --to Aisha --on 2027-03-01")
      == `"Abu Ali" is already written as "Abu<U+00A0>Ali".`
  })
}

test "a hyphen for a space makes another person" with scenarios {
  with_three_founders(() => {
    _ = falaj("sell 0..4 --from Salim --to Al-Harthi --on 2027-06-01")
    expect falaj("sell 4..8 --from Salim --to 'Al Harthi' --on 2027-06-01")
      == "Entry 2, 2027-06-01: Salim sells athars 4..8 to Al Harthi.\n"
  })
}

test "water can't go to a name that the steward can't see or type" with scenarios {
  (given, shown) = each(("\u{200b}", "<U+200B>"), ("\u{feff}Hamad", "<U+FEFF>Hamad"))
  with_register(() => {
    expect refusal_of("sell 0..4 --from Salim --to '{given}' --on 2027-02-01")
      == "\"{shown}\" has a character that can't be seen."
  })
}

test "a braille blank doesn't make a second person, a name or a reason" with scenarios {
  with_register(() => {
    _ = falaj(june_sale)
    for (buyer, complaint) in [
      ("Aisha\u{2800}", `"Aisha<U+2800>" is already written as "Aisha".`),
      ("Badr\u{2800}", `"Badr<U+2800>" has a character that can't be seen.`),
      ("\u{2800}", `"<U+2800>" has a character that can't be seen.`),
    ] {
      check_complaint("sell 4..8 --from Salim --to {buyer} --on 2027-01-09", 1, complaint)
    }

    check_complaint("strike 1 --why \u{2800}", 2, "not blank")
  })
}

test "a joiner at the end of a name doesn't shut out the plain name" with scenarios {
  with_register(() => {
    check_complaint(june_sale.replace("Hamad", "Hamad\u{200d}"), 1, "Hamad<U+200D>")
    _ = falaj(june_sale)
  })
}

test "a mark of direction in a name is refused by its code, and is never printed" with scenarios {
  with_register(() => {
    _ = falaj(june_sale)
    for arguments in [
      "sell 4..8 --from Salim --to NAME --on 2027-01-09",
      "sell 4..8 --from NAME --to Salim --on 2027-01-09 --corrects 1 --why slip",
      "lease 4..8 --from Salim --to NAME --on 2027-01-09 --through 2027-02-01",
      "inherit --from Aisha NAME=1 --on 2027-01-09",
      "respell Salim NAME --why slip",
      "respell Salim NAME --join --why slip",
      "respell NAME Salim --why slip",
      "--register new.json open --on 2027-01-01 NAME=384",
    ] {
      check_complaint(arguments.replace("NAME", "بدر\u{200f}"), 1, `"بدر<U+200F>"`)
    }
  })
}

test "a name that an earlier version saved with a braille blank is joined to the plain one"
    with scenarios {
  with_register(() => {
    _ = falaj("sell 0..4 --from Salim --to Hamad --on 2027-01-09")
    _ = falaj("inherit --from Aisha Badr=1 --on 2027-01-10")
    _ = falaj("respell Salim Salem --why REASON")
    write_file(
      "falaj.json",
      saved().replace("Hamad", "Aisha\u{2800}").replace("REASON", "\u{2800}"),
    )
    expect falaj("respell Aisha\u{2800} Aisha --join --why 'a pasted blank'")
      == "Correction 2 (a pasted blank):\n  Respelled: Aisha\u{2800} is now Aisha.\n"
    expect falaj("trace 0..4 --on 2027-01-10").contains("held by Badr")
  })
}

test "a spelling that was respelled doesn't come back as a second person" with scenarios {
  with_register(() => {
    _ = falaj("sell 0..4 --from Salim --to Ahmed --on 2027-01-09")
    _ = falaj("respell Ahmed Ahmad --why 'as on his deed'")
    sale = "sell 4..8 --from Salim --to Ahmed --on 2027-01-10"
    expect refusal_of(sale) == `"Ahmed" was respelled as "Ahmad" (correction 1).`
    expect falaj("respell Ahmad Ahmed --why 'it was right at first'")
      == "Correction 2 (it was right at first):\n  Respelled: Ahmad is now Ahmed.\n"
    _ = falaj(sale)
  })
}

test "a retired spelling is refused for the giver too, ahead of its likeness to a known name"
    with scenarios {
  with_register(() => {
    _ = falaj("respell Salim SALIM --why capitals")
    for arguments in [june_sale, salims_death] {
      check_complaint(arguments, 1, `"Salim" was respelled as "SALIM" (correction 1).`)
    }
  })
}

test "a retired spelling that was put back by hand can still deal" with scenarios {
  with_register(() => {
    _ = falaj(salim_respelled)
    write_file("falaj.json", saved().replace("Salem=40", "Salim=40"))
    expect saved().contains("replaced_spellings") and falaj(june_sale).starts_with("Entry 1,")
  })
}
