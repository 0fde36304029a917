// What `respell` does, with `--join` and without.
import server/scenarios { write_file }
import ./samples { salim_respelled, salims_death }
import ./steward { check_complaint, falaj, refusal_of, with_register, with_three_founders }

// A file from before the journal kept the opening's line. Three of its names are misspelled.
const misspelled_register = `
  {
    "opening": {"founders": ["Salem=40", "Aisha=200", "Khalfan=144"], "first_day": "2027-01-01"},
    "entries": [
      {"kind": "sale", "stretch": "0..4", "seller": "Salem", "buyer": "Ahmed",
        "date": "2027-01-09"},
      {"kind": "lease", "stretch": "0..2", "owner": "Ahmed", "tenant": "Ahmed Ali",
        "date": "2027-01-10", "last_day": "2027-04-30"},
      {"kind": "sale", "stretch": "40..44", "seller": "Aisha", "buyer": "Ahmad",
        "date": "2027-01-12"},
      {"kind": "inheritance", "deceased": "Salem", "heirs": ["zahra=1/4", "Badr=3/4"],
        "date": "2027-01-20"}
    ],
    "journal": [
      {"topic": {"entry": 1}, "lines": ["Entry 1, 2027-01-09: Salem sells athars 0..4 to Ahmed."]},
      {"topic": {"entry": 2}, "lines": [
        "Entry 2, 2027-01-10: Ahmed leases athars 0..2 to Ahmed Ali through 2027-04-30."]},
      {"topic": {"entry": 3}, "lines": [
        "Entry 3, 2027-01-12: Aisha sells athars 40..44 to Ahmad."]},
      {"topic": {"entry": 4}, "lines": [
        "Entry 4, 2027-01-20: the water of Salem passes to zahra (1/4), Badr (3/4)."]}
    ]
  }
  `

// Returns what the three corrections print.
fn respell_three_names() -> Text {
  falaj("respell Ahmed Ahmad --join --why 'as on his deed'")
    + falaj("respell Salem Salim --why 'as the family writes it'")
    + falaj("respell zahra Zahra --why 'a capital was missed'")
}

test "a respelled name is in the turns and traces of past days, and the journal only grows"
    with scenarios {
  with_register(() => {
    write_file("falaj.json", misspelled_register)
    before = falaj("journal")
    told = respell_three_names()
    expect told.lines() == [
      "Correction 1 (as on his deed):",
      "  Respelled: Ahmed is now Ahmad.",
      "Correction 2 (as the family writes it):",
      "  Respelled: Salem is now Salim.",
      "Correction 3 (a capital was missed):",
      "  Respelled: zahra is now Zahra.",
    ]
    expect falaj("journal") == before + told
    expect falaj("turns --on 2027-01-25 --days 1").trim() == """
      2027-01-25: rotation 4, day 1
      From     Until    Athars  Holder     Why
      06:00    07:00    0..2    Ahmed Ali  leased through 2027-04-30, then back to Ahmad (entry 2)
      07:00    08:00    2..4    Ahmad      bought from Salim on 2027-01-09 (entry 1)
      08:00    12:30    4..13   Zahra      inherited from Salim on 2027-01-20 (entry 4)
      12:30    02:00+1  13..40  Badr       inherited from Salim on 2027-01-20 (entry 4)
      02:00+1  04:00+1  40..44  Ahmad      bought from Aisha on 2027-01-12 (entry 3)
      04:00+1  06:00+1  44..48  Aisha      founding share
      """
    expect falaj("trace 0..6 --on 2027-01-11").trim() == """
      Athars 0..2, held by Ahmed Ali on 2027-01-11:
        Ahmed Ali  leased through 2027-04-30, then back to Ahmad (entry 2)
        Ahmad      bought from Salim on 2027-01-09 (entry 1)
        Salim      founding share

      Athars 2..4, held by Ahmad on 2027-01-11:
        Ahmad  bought from Salim on 2027-01-09 (entry 1)
        Salim  founding share

      Athars 4..6, held by Salim on 2027-01-11:
        Salim  founding share
      """
  })
}

test "history marks each line that a respelling changed with its latest correction" with scenarios {
  with_register(() => {
    write_file("falaj.json", misspelled_register)
    _ = respell_three_names()
    expect falaj("history").trim() == """
      Opened 2027-01-01, with these athars: Salim (40), Aisha (200), Khalfan (144). (correction 2)
      Entry 1, 2027-01-09: Salim sells athars 0..4 to Ahmad. (correction 2)
      Entry 2, 2027-01-10: Ahmad leases athars 0..2 to Ahmed Ali through 2027-04-30. (correction 1)
      Entry 3, 2027-01-12: Aisha sells athars 40..44 to Ahmad.
      Entry 4, 2027-01-20: the water of Salim passes to Zahra (1/4), Badr (3/4). (correction 3)
      """

    // The other kinds of correction share the numbers, and the marks.
    _ = falaj("sell 0..5 --from Salim --to Ahmad --on 2027-01-09 --corrects 1 --why five")
    _ = falaj("strike 4 --why 'he lives'")
    _ = falaj("respell Khalfan Khalfaan --why 'a long vowel'")
    expect falaj("history").trim() == """
      Opened 2027-01-01, with these athars: Salim (40), Aisha (200), Khalfaan (144). (correction 6)
      Entry 1, 2027-01-09: Salim sells athars 0..5 to Ahmad. (correction 4)
      Entry 2, 2027-01-10: Ahmad leases athars 0..2 to Ahmed Ali through 2027-04-30. (correction 1)
      Entry 3, 2027-01-12: Aisha sells athars 40..44 to Ahmad.
      """
  })
}

test "a founder is respelled before there's any entry, and the journal keeps the opening as it was"
    with scenarios {
  with_register(() => {
    opened = falaj("journal")
    told = falaj(salim_respelled)
    expect falaj("history")
      == "Opened 2027-01-01, with these athars: Salem (40), Aisha (344). (correction 1)\n"
    expect falaj("journal") == opened + told
  })
}

test "respelling needs a known name, another name, and a reason of one line" with scenarios {
  with_register(() => {
    write_file("falaj.json", misspelled_register)
    _ = respell_three_names()
    for (arguments, exit_code, complaint) in [
      ("Ahmed Hamad --why 'a second try'", 1, `there is no "Ahmed"`),
      ("Badr AISHA --why 'a slip'", 1, `"AISHA" is already written as "Aisha"`),
      ("Badr Badr --why slip", 1, `"Badr" is already spelled that way`),
      ("Badr Badr --join --why slip", 1, `"Badr" is already spelled that way`),
      ("Badr Zahra --why slip", 1, "With --join"),
      ("Badr Zahra --join --why slip", 1, "would be the same person"),
      ("Badr Bader --join --why slip", 1, `there is no "Bader" in the register to join`),
      ("Badr AISHA --join --why slip", 1, `there is no "AISHA" in the register to join`),
      ("Badr --why slip", 2, "too few arguments for OLD NEW"),
      ("Badr ' Bader' --why slip", 2, "must be a name"),
      ("Badr Bader", 2, "--why is needed"),
      ("Badr Bader --why ' '", 2, "not blank"),
      ("Badr Bader --why 'a\nb'", 2, "one line"),
    ] {
      check_complaint("respell {arguments}", exit_code, complaint)
    }
  })
}

test "one slip in respell doesn't join two people" with scenarios {
  with_three_founders(() => {
    expect refusal_of("respell Salim Aisha --why slip")
      == `"Aisha" is already in the register. `
        + `With --join, "Salim" and "Aisha" would become one person for good.`
  })
}

test "joining two spellings says what it moves between heirs" with scenarios {
  with_three_founders(() => {
    _ = falaj("sell 40..50 --from Aisha --to Salem --on 2027-01-09")
    _ = falaj(salims_death)
    expect falaj("respell Salem Salim --join --why 'one man'").lines() == [
      "Correction 1 (one man):",
      "  Respelled: Salem is now Salim.",
      "  In entry 2, athars 20..25 now pass to Zahra, not to Badr.",
    ]
  })
}

test "two heirs of one inheritance can't be joined" with scenarios {
  with_three_founders(() => {
    _ = falaj(salims_death)
    check_complaint(
      "respell Badr Zahra --join --why 'one person'",
      1,
      "two of those named would be the same person",
    )
  })
}
