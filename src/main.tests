// These tests run the real main on a simulated machine.
import tasks
import server/scenarios {
  check_all_or_nothing, check_concurrent, read_file, run_command, start_command, write_file,
}
import ./commands/steward {
  check_complaint, complaint_of, falaj, opening, refusal_of, saved, with_no_register, with_register,
  with_three_founders,
}

const june_sale = "sell 0..4 --from Salim --to Hamad --on 2027-06-01"

test "entries are kept, and listed by date" with scenarios {
  with_register(() => {
    expect falaj(june_sale) == "Entry 1, 2027-06-01: Salim sells athars 0..4 to Hamad.\n"
    _ = falaj("inherit --from Salim Zahra=1/8 'بدر بن سالم=7/8' --on 2027-07-01")
    _ = falaj("lease 50..101/2 --from Aisha --to Hamad --on 2027-02-01 --through 2027-04-30")
    expect falaj("history").lines() == [
      "Opened 2027-01-01, with these athars: Salim (40), Aisha (344).",
      "Entry 3, 2027-02-01: Aisha leases athars 50..50+1/2 to Hamad through 2027-04-30.",
      "Entry 1, 2027-06-01: Salim sells athars 0..4 to Hamad.",
      "Entry 2, 2027-07-01: the water of Salim passes to Zahra (1/8), بدر بن سالم (7/8).",
    ]
  })
}

test "a refused entry is explained, and changes nothing" with scenarios {
  with_register(() => {
    _ = falaj(june_sale)
    expect refusal_of("sell 3..9 --from Salim --to Zahra --on 2027-05-01")
      == "it would undermine a later entry.\n"
        + "  Entry 1, 2027-06-01: Salim sells athars 0..4 to Hamad.\n"
        + "  But with the new entry, on 2027-06-01 athars 3..4 belong to Zahra (the new entry), "
        + "not to Salim."
  })
}

test "an entry that makes no sense by itself is a mistake in the arguments" with scenarios {
  with_register(() => {
    for (arguments, complaint) in [
      ("sell 0..385 --from Salim --to Hamad", "between 0 and 384"),
      ("sell 0..4 --from Salim --to Salim", "the same person"),
      ("sell 0..4 --from Salim --to ''", "must be a name"),
      ("lease 0..4 --from Salim --to Salim --through 2027-03-01", "the same person"),
      ("lease 0..4 --from Salim --to Hamad --through 2027-01-31", "ends before it begins"),
      ("inherit --from Salim", "add up to 1"),
      ("inherit --from Salim Zahra=1/2 Badr=1/3", "add up to 1"),
      ("inherit --from Salim Zahra=1/2 Zahra=1/2", "named twice"),
      ("inherit --from Salim Salim=1", "can't be an heir"),
      ("open Salim=383", "add up to 384"),
      ("open Salim=384", "exists"),
    ] {
      check_complaint("{arguments} --on 2027-02-01", 2, complaint)
    }
  })
}

test "a missing register isn't made by an entry" with scenarios {
  with_register(() => {
    expect complaint_of("--register other.json {june_sale}", 2)
      == "falaj: other.json: no such file or folder\n"
    expect read_file("other.json") is none
  })
}

test "a damaged register is reported, and left as it is" with scenarios {
  with_register(() => {
    _ = falaj(june_sale)
    good = saved()
    for damaged in [copy good[..50], good.replace("0..4", "0..41"), good.replace("=40", "=39")] {
      write_file("falaj.json", damaged)
      for command in ["history", "sell 50..51 --from Aisha --to Hamad --on 2027-02-01"] {
        expect complaint_of(command, 2).starts_with("falaj: the register is damaged")
      }
    }
  })
}

// Salim sells a little, leases some more and dies. One of his heirs sells to Hamad too.
fn record_a_year() {
  _ = falaj("sell 0..4 --from Salim --to Hamad --on 2027-01-09")
  _ = falaj("lease 30..40 --from Salim --to Nasser --on 2027-01-10 --through 2027-02-02")
  _ = falaj("inherit --from Salim Zahra=1/7 Badr=6/7 --on 2027-01-20")
  _ = falaj("sell 4..6 --from Zahra --to Hamad --on 2027-01-21")
}

test "the turns say who has the water, and why" with scenarios {
  with_register(() => {
    record_a_year()
    expect falaj("turns --on 2027-02-02 --days 2").trim() == """
      2027-02-02: rotation 5, day 1
      From      Until     Athars     Holder  Why
      06:00     08:00     0..4       Hamad   bought from Salim on 2027-01-09 (entry 1)
      08:00     09:00     4..6       Hamad   bought from Zahra on 2027-01-21 (entry 4)
      09:00     10:34:18  6..9+1/7   Zahra   inherited from Salim on 2027-01-20 (entry 3)
      10:34:18  21:00     9+1/7..30  Badr    inherited from Salim on 2027-01-20 (entry 3)
      21:00     02:00+1   30..40     Nasser  leased through 2027-02-02, then back to Badr (entry 2)
      02:00+1   06:00+1   40..48     Aisha   founding share

      2027-02-03: rotation 5, day 2
      From   Until    Athars  Holder  Why
      06:00  06:00+1  48..96  Aisha   founding share
      """
    expect falaj("turns --on 2027-02-10 --days 1").contains("9+1/7..40  Badr")
    expect falaj("turns --on 2027-01-01 --days 1").contains("0..40   Salim")
    expect refusal_of("turns --on 2026-12-31") == "the register only begins on 2027-01-01."
  })
}

test "a turn in the small hours belongs to the day before, and is traced to its founder"
    with scenarios {
  with_register(() => {
    record_a_year()
    expect falaj("who --on 2027-02-03 --at 01:59").trim() == """
      2027-02-02: rotation 5, day 1
      From   Until    Athars  Holder  Why
      21:00  02:00+1  30..40  Nasser  leased through 2027-02-02, then back to Badr (entry 2)

      Athars 30..40, held by Nasser on 2027-02-02:
        Nasser  leased through 2027-02-02, then back to Badr (entry 2)
        Badr    inherited from Salim on 2027-01-20 (entry 3)
        Salim   founding share
      """
    expect falaj("who --on 2027-02-03 --at 02:00").contains("held by Aisha")
    expect falaj("who --on 2027-02-02 --at 10:34:17").contains("held by Zahra")
    expect falaj("who --on 2027-02-02 --at 10:34:18").contains("held by Badr")
    expect run_command("who --on 2027-01-01 --at 05:59").exit_code == 1
    expect run_command("who --on 0000-01-01 --at 00:00").exit_code == 1
    expect run_command("who --at 05:59").exit_code == 2
  })
}

test "a turn that was put together from two pasts is traced through both" with scenarios {
  with_register(() => {
    record_a_year()
    _ = falaj("sell 0..6 --from Hamad --to Aisha --on 2027-03-01")
    expect falaj("trace 1..6 --on 2027-03-01").trim() == """
      Athars 1..4, held by Aisha on 2027-03-01:
        Aisha  bought from Hamad on 2027-03-01 (entry 5)
        Hamad  bought from Salim on 2027-01-09 (entry 1)
        Salim  founding share

      Athars 4..6, held by Aisha on 2027-03-01:
        Aisha  bought from Hamad on 2027-03-01 (entry 5)
        Hamad  bought from Zahra on 2027-01-21 (entry 4)
        Zahra  inherited from Salim on 2027-01-20 (entry 3)
        Salim  founding share
      """
    expect falaj("trace 1..6 --on 2027-01-08")
      == "Athars 1..6, held by Salim on 2027-01-08:\n  Salim  founding share\n"
  })
}

fn wait_until(moment: Str) {
  _ = tasks.sleep((time.parse(moment) else panic("not a time")) - Clock.now())
}

test "the coming turns are a rotation's, from the water day that's under way in Oman"
    with scenarios {
  with_register(() => {
    wait_until("2040-01-06T05:59:00+04:00")
    expect falaj("turns").starts_with("2040-01-05") and falaj("turns").count("rotation") == 8
    wait_until("2040-01-06T06:00:00+04:00")
    expect falaj("turns").starts_with("2040-01-06")
  })
}

test "who and trace go by Oman's clock when they're given no date" with scenarios {
  with_register(() => {
    _ = falaj("sell 0..4 --from Salim --to Hamad --on 2028-01-04")
    wait_until("2028-01-04T05:59:00+04:00")
    expect falaj("who").contains("Athars 336..384, held by Aisha on 2028-01-03")
    expect falaj("trace 0..4").starts_with("Athars 0..4, held by Salim on 2028-01-03")
    wait_until("2028-01-04T07:59:00+04:00")
    expect falaj("who").contains("Athars 0..4, held by Hamad on 2028-01-04")
    expect falaj("trace 0..4").starts_with("Athars 0..4, held by Hamad on 2028-01-04")
    wait_until("2028-01-04T08:00:00+04:00")
    expect falaj("who").contains("Athars 4..40, held by Salim on 2028-01-04")
  })
}

table Concurrent | arguments: Str {
  sale           | "sell 0..4 --from Salim --to Hamad --on 2027-06-01"
  rival_lease    | "lease 2..6 --from Salim --to Zahra --on 2027-05-01 --through 2027-07-01"
  inheritance    | "inherit --from Aisha Badr=1 --on 2027-03-01"
  listing        | "history"
}

test "two commands at once act as if one ran after the other" (
  first: Concurrent,
  second: Concurrent,
) with scenarios {
  with_register(() => check_concurrent(first.arguments, second.arguments))
}

test "whatever fails, an entry is recorded whole or not at all" with scenarios {
  with_register(() => check_all_or_nothing(june_sale, reads: ["history", "journal"]))
}

test "a name that's joined up, or pasted from elsewhere, doesn't make a second person"
    with scenarios {
  (known, given) = each(
    ("عبد الله", "عبدالله"),
    ("AbdulRahman", "Abdul Rahman"),
    ("Hamad", "Ha\u{200b}mad"),
    ("سالم", "\u{feb3}\u{fe8e}\u{fedf}\u{fee2}"),  // as a PDF gives it
  )
  with_register(() => {
    _ = falaj("sell 0..4 --from Salim --to '{known}' --on 2027-02-01")
    expect refusal_of("sell 4..8 --from Salim --to '{given}' --on 2027-02-01")
      .contains("already written as \"{known}\"")
  })
}

test "water can't go to a name that the steward can't see or type" with scenarios {
  (given, shown) = each(("\u{200b}", "<U+200B>"), ("\u{feff}Hamad", "<U+FEFF>Hamad"))
  with_register(() => {
    expect refusal_of("sell 0..4 --from Salim --to '{given}' --on 2027-02-01")
      == "\"{shown}\" has a character that can't be seen."
  })
}

test "a refusal shows how two spellings differ, when they'd print alike" with scenarios {
  with_register(() => {
    _ = falaj("sell 0..4 --from Salim --to 'Abu\u{a0}Ali' --on 2027-02-01")
    expect refusal_of("sell 0..4 --from 'Abu Ali' --to Aisha --on 2027-03-01")
      == `"Abu Ali" is already written as "Abu<U+00A0>Ali".`
  })
}

test "a sale to two buyers isn't recorded as a sale to the second" with scenarios {
  with_register(() => {
    for (arguments, option) in [
      ("sell 0..4 --from Salim --to Hamad --to Badr --on 2027-02-01", "--to"),
      ("inherit --from Salim --from Aisha Badr=1 --on 2027-02-01", "--from"),
      (
        "lease 0..4 --from Salim --to Hamad --on 2027-02-01 --on 2027-03-01 --through 2027-04-01",
        "--on",
      ),
      ("--register other.json {june_sale} --register falaj.json", "--register"),
    ] {
      check_complaint(arguments, 2, "{option} was given twice")
    }
  })
}

test "whatever fails, a register is opened whole or not at all" with scenarios {
  with_no_register(() => check_all_or_nothing(opening, reads: ["history"]))
}

test "an opening never overwrites another that runs at the same time" with scenarios {
  other = each("open --on 2028-01-01 Hamad=384", june_sale)
  with_no_register(() => check_concurrent(opening, other))
}

const salims_death = "inherit --from Salim Zahra=1/2 Badr=1/2 --on 2027-02-01"

test "a late sale says what it moves between heirs, down the generations" with scenarios {
  with_three_founders(() => {
    _ = falaj(salims_death)
    _ = falaj("inherit --from Badr Amal=1/2 Said=1/2 --on 2027-03-01")
    expect falaj("sell 0..10 --from Salim --to Hamad --on 2027-01-09").lines() == [
      "Entry 3, 2027-01-09: Salim sells athars 0..10 to Hamad.",
      "  In entry 1, athars 20..25 now pass to Zahra, not to Badr.",
      "  In entry 2, athars 30..32+1/2 now pass to Amal, not to Said.",
    ]
    expect not falaj("history").contains("now pass")
  })
}

test "a late sale that splits an estate moves water both ways" with scenarios {
  with_three_founders(() => {
    _ = falaj(salims_death)
    expect falaj("sell 18..22 --from Salim --to Hamad --on 2027-01-09").lines() == [
      "Entry 2, 2027-01-09: Salim sells athars 18..22 to Hamad.",
      "  In entry 1, athars 9..18 now pass to Badr, not to Zahra.",
      "  In entry 1, athars 22..31 now pass to Zahra, not to Badr.",
    ]
  })
}

test "water that only joins an estate gets no line" with scenarios {
  with_three_founders(() => {
    _ = falaj(salims_death)
    expect falaj("sell 100..104 --from Aisha --to Salim --on 2027-01-09")
      == "Entry 2, 2027-01-09: Aisha sells athars 100..104 to Salim.\n"
  })
}

test "a late inheritance says what it moves between its heir's heirs" with scenarios {
  with_three_founders(() => {
    _ = falaj("inherit --from Aisha Amal=1/4 Said=3/4 --on 2027-03-01")
    expect falaj("inherit --from Salim Badr=1/2 Aisha=1/2 --on 2027-02-01").lines() == [
      "Entry 2, 2027-02-01: the water of Salim passes to Badr (1/2), Aisha (1/2).",
      "  In entry 1, athars 75..90 now pass to Said, not to Amal.",
    ]
  })
}

test "a move is told whole, though a lease cuts it and both heirs leave it to one person that day"
    with scenarios {
  with_three_founders(() => {
    _ = falaj("lease 21..22 --from Salim --to Nasser --on 2027-01-10 --through 2027-04-30")
    _ = falaj(salims_death)
    _ = falaj("inherit --from Zahra Amal=1 --on 2027-02-01")
    _ = falaj("inherit --from Badr Amal=1 --on 2027-02-01")
    expect falaj("sell 0..10 --from Salim --to Hamad --on 2027-01-31").lines()[1..]
      == ["  In entry 2, athars 20..25 now pass to Zahra, not to Badr."]
  })
}

test "moves are listed by their inheritances' dates, and not by number or athars" with scenarios {
  with_three_founders(() => {
    _ = falaj("inherit --from Salim Zahra=1/2 Badr=1/2 --on 2027-03-01")
    _ = falaj("inherit --from Aisha Amal=1/2 Said=1/2 --on 2027-02-01")
    expect falaj("sell 30..40 --from Salim --to Aisha --on 2027-01-09").lines()[1..] == [
      "  In entry 2, athars 135..140 now pass to Said, not to Amal.",
      "  In entry 1, athars 15..20 now pass to Badr, not to Zahra.",
    ]
  })
}

const khalfans_lease = "lease 40..44 --from Aisha --to Khalfan --on 2027-01-10 --through 2027-04-30"
const lease_terms = "leased through 2027-04-30, then back to Aisha (entry 1)"

test "a lease says that its tenant has died, from the date of the inheritance" with scenarios {
  with_three_founders(() => {
    _ = falaj(khalfans_lease)
    _ = falaj("inherit --from Khalfan Said=1 --on 2027-02-10")
    reason = "{lease_terms}; the tenant has died (entry 2)"
    expect falaj("who --on 2027-02-11 --at 02:30").trim() == """
      2027-02-10: rotation 6, day 1
      From     Until    Athars  Holder   Why
      02:00+1  04:00+1  40..44  Khalfan  {reason}

      Athars 40..44, held by Khalfan on 2027-02-10:
        Khalfan  {reason}
        Aisha    founding share
      """
    expect falaj("trace 40..44 --on 2027-02-09").trim() == """
      Athars 40..44, held by Khalfan on 2027-02-09:
        Khalfan  {lease_terms}
        Aisha    founding share
      """
    turns = falaj("turns --on 2027-02-02 --days 9")
    expect turns.lines().filter(line => line.contains("leased")) == [
      "02:00+1  04:00+1  40..44  Khalfan  {lease_terms}",
      "02:00+1  04:00+1  40..44  Khalfan  {reason}",
    ]
    expect falaj("trace 40..44 --on 2027-04-30").contains(reason)
    expect falaj("trace 40..44 --on 2027-05-01")
      == "Athars 40..44, held by Aisha on 2027-05-01:\n  Aisha  founding share\n"
  })
}

// Returns the standard error of a command whose output nobody reads, and expects it to succeed.
fn falaj_unread(arguments: Str) -> Text {
  command = start_command(arguments)
  command.close_output()
  expect command.wait_for_exit(1m) == 0
  command.stderr()
}

test "an entry that's saved but can't be printed is told in full on standard error" with scenarios {
  arguments = each(
    "sell 0..10 --from Salim --to Hamad --on 2027-01-09",
    khalfans_lease,
    "inherit --from Aisha Salim=1 --on 2027-01-09",
  )
  with_three_founders(() => {
    _ = falaj(salims_death)
    write_file("twin.json", saved())
    receipt = falaj("--register twin.json {arguments}")
    told = falaj_unread(arguments)
    expect told.starts_with("falaj: entry 2 was recorded") and told.ends_with("\n{receipt}")
    expect read_file("twin.json") == saved()
  })
}

test "an opening that's saved but can't be printed is told on standard error" with scenarios {
  with_no_register(() => {
    told = falaj_unread(opening)
    expect told.starts_with("falaj: the register was opened") and told.ends_with(falaj("history"))
  })
}

test "a register isn't opened in the year 0000" with scenarios {
  with_no_register(() => {
    expect complaint_of("open --on 0000-01-01 Salim=384", 2)
      == "falaj: the calendar has no rotation for 0000-01-01: it has no year 0\n"
    expect read_file("falaj.json") is none
  })
}

test "a register that an earlier version opened in the year 0000 can still be used" with scenarios {
  with_register(() => {
    write_file("falaj.json", saved().replace("2027-01-01", "0000-01-01"))
    _ = falaj(june_sale)
    expect falaj("history").starts_with("Opened 0000-01-01")
    expect falaj("trace 0..4 --on 2027-06-01").contains("held by Hamad")
  })
}

test "however early a register is opened, it prints its turns, or else was never saved"
    with scenarios {
  year = each(0, 1, 2, 100, 1582)
  date = "{year.zero_pad(4)}-{each("01-01", "02-28", "12-25", "12-31")}"
  with_no_register(() => {
    exit_code = run_command("open --on {date} Salim=384").exit_code
    if exit_code == 0 {
      expect falaj("turns --on {date}").starts_with("{date}: rotation 1, day 1")
      expect falaj("turns --on 2027-01-01").count("Salim") == 8
    } else {
      expect year == 0 and exit_code == 2 and read_file("falaj.json") is none
    }
  })
}

test "the calendar's last day is printed like any other" with scenarios {
  with_no_register(() => {
    _ = falaj("open --on 2027-01-07 Salim=384")
    expect falaj("turns --on 9999-12-31 --days 1")
      == "9999-12-31: rotation 364009, day 8\n"
        + "From   Until    Athars    Holder  Why\n"
        + "06:00  06:00+1  336..384  Salim   founding share\n\n"
  })
}

test "turns prints each day that the calendar has, and fails just when it's asked for another"
    with scenarios {
  spare_days = each(0..8)  // How many days of 9999 are left after its last whole rotation.
  with_no_register(() => {
    _ = falaj("open --on 9999-12-{(16 - spare_days).zero_pad(2)} Salim=384")
    for left in 1..=3 {
      for days in 1..=4 {
        result = run_command("turns --on 9999-12-{32 - spare_days - left} --days {days}")
        expect result.stdout.count("rotation") == min(days, left)
        expect result.exit_code == if days <= left { 0 } else { 2 }
        missed = if spare_days == 0 { "9999-12-31" } else { "9999-12-{32 - spare_days}" }
        expect result.stderr == if days <= left { "" } else { past_the_calendar(missed) }
      }
    }

    for day in 32 - spare_days..32 {
      expect complaint_of("who --on 9999-12-{day} --at 06:00", 2)
        == past_the_calendar("9999-12-{day}")
    }
  })
}

test "the journal repeats each entry with its moves, in the order recorded" with scenarios {
  with_three_founders(() => {
    var told = falaj("history")
    expect falaj("journal") == told
    for arguments in [
      salims_death,
      "sell 0..10 --from Salim --to Hamad --on 2027-01-09",
      "sell 30..40 --from Salim --to Hamad --on 2027-01-08",
    ] {
      told.add(falaj(arguments))
      expect falaj("journal") == told
    }

    expect told.count("athars 20..25 now pass") == 2
  })
}

// A file from before there was a journal.
const earlier_register = `
  {
    "opening": {"founders": ["Salim=40", "Aisha=200", "Khalfan=144"], "first_day": "2027-01-01"},
    "entries": [
      {"kind": "sale", "stretch": "0..4", "seller": "Salim", "buyer": "Hamad",
        "date": "2027-01-09"},
      {"kind": "sale", "stretch": "0..2", "seller": "Hamad", "buyer": "AbdulRahman",
        "date": "2027-01-09"},
      {"kind": "inheritance", "deceased": "Salim", "heirs": ["Zahra=1/2", "Badr=1/2"],
        "date": "2027-02-01"}
    ]
  }
  `

test "the journal of an earlier version's register begins with its entries" with scenarios {
  with_register(() => {
    write_file("falaj.json", earlier_register)
    listed = falaj("history")
    expect falaj("journal") == listed and saved() == earlier_register
    told = falaj("sell 30..40 --from Salim --to Hamad --on 2027-01-08")
    expect falaj("journal") == listed + told
  })
}

test "struck entries leave the history, and stay in the journal" with scenarios {
  with_register(() => {
    write_file("falaj.json", earlier_register)
    before = falaj("journal")
    told = falaj("strike 3 2 --why 'both were mistakes'")
    expect told.lines() == [
      "Correction 1 (both were mistakes):",
      "  Struck: Entry 2, 2027-01-09: Hamad sells athars 0..2 to AbdulRahman.",
      "  Struck: Entry 3, 2027-02-01: the water of Salim passes to Zahra (1/2), Badr (1/2).",
    ]
    expect falaj("history").lines() == before.lines()[..2]
    expect falaj("journal") == before + told
    expect falaj("trace 4..40 --on 2027-03-01").contains("held by Salim")
    check_complaint("strike 1 2 --why again", 1, "entry 2 is already struck out")
    check_complaint("strike 1 4 --why more", 1, "there is no entry 4")
  })
}

test "striking needs different numbers from 1 up, and a reason of one line" with scenarios {
  with_register(() => {
    _ = falaj(june_sale)
    for (arguments, complaint) in [
      ("--why slip", "the number of an entry"),
      ("0 --why slip", "at least 1"),
      ("1 -1 --why slip", "at least 1"),
      ("1 2 1 --why slip", "given twice"),
      ("1", "--why is needed"),
      ("1 --why ' '", "not blank"),
      ("1 --why 'a\nb'", "one line"),
    ] {
      check_complaint("strike {arguments}", 2, complaint)
    }
  })
}

const ten_athars = "sell 0..10 --from Salim --to Hamad --on 2027-01-09"
  + " --corrects 1 --why 'the deed says ten athars'"

const thirds = "inherit --from Salim Zahra=1/3 Badr=2/3 --on 2027-02-01"
  + " --corrects 3 --why 'the family agreed on thirds'"

const both_sales_struck = "strike 2 1 --why 'both sales fell through'"

const salim_respelled = "respell Salim Salem --why 'as the family writes it'"

test "an earlier version's register is corrected, and its journal tells how" with scenarios {
  with_register(() => {
    write_file("falaj.json", earlier_register)
    before = falaj("history")
    var told = falaj(ten_athars)
    check_complaint("strike 1 --why 'the sale fell through'", 1, "AbdulRahman")
    told.add(falaj(thirds))
    told.add(falaj(both_sales_struck))
    told.add(
      falaj("lease 40..44 --from Aisha --to 'Abdul Rahman' --on 2027-01-10 --through 2027-04-30")
    )
    expect told.trim() == """
      Correction 1 (the deed says ten athars):
        Was: Entry 1, 2027-01-09: Salim sells athars 0..4 to Hamad.
        Now: Entry 1, 2027-01-09: Salim sells athars 0..10 to Hamad.
        In entry 3, athars 22..25 now pass to Zahra, not to Badr.
      Correction 2 (the family agreed on thirds):
        Was: Entry 3, 2027-02-01: the water of Salim passes to Zahra (1/2), Badr (1/2).
        Now: Entry 3, 2027-02-01: the water of Salim passes to Zahra (1/3), Badr (2/3).
        In entry 3, athars 20..25 now pass to Badr, not to Zahra.
      Correction 3 (both sales fell through):
        Struck: Entry 1, 2027-01-09: Salim sells athars 0..10 to Hamad.
        Struck: Entry 2, 2027-01-09: Hamad sells athars 0..2 to AbdulRahman.
        In entry 3, athars 13+1/3..20 now pass to Badr, not to Zahra.
      Entry 4, 2027-01-10: Aisha leases athars 40..44 to Abdul Rahman through 2027-04-30.
      """
    expect falaj("history").trim() == """
      Opened 2027-01-01, with these athars: Salim (40), Aisha (200), Khalfan (144).
      Entry 4, 2027-01-10: Aisha leases athars 40..44 to Abdul Rahman through 2027-04-30.
      Entry 3, 2027-02-01: the water of Salim passes to Zahra (1/3), Badr (2/3). (correction 2)
      """
    expect falaj("journal") == before + told
  })
}

test "a sale mistyped as 2072 is made a lease, frees the inheritance, and is corrected again"
    with scenarios {
  with_three_founders(() => {
    _ = falaj("sell 0..4 --from Salim --to Hamad --on 2072-01-09")
    check_complaint(salims_death, 1, "undermine")
    lease = "lease 0..4 --from Salim --to Hamad --on 2027-01-09 --through 2027-04-30"
    expect falaj("{lease} --corrects 1 --why 'it was a lease, in 2027'").lines() == [
      "Correction 1 (it was a lease, in 2027):",
      "  Was: Entry 1, 2072-01-09: Salim sells athars 0..4 to Hamad.",
      "  Now: Entry 1, 2027-01-09: Salim leases athars 0..4 to Hamad through 2027-04-30.",
    ]
    expect falaj(salims_death).starts_with("Entry 2,")
    expect falaj(ten_athars).contains("Was: Entry 1, 2027-01-09: Salim leases")
    expect falaj("history").lines()[1]
      == "Entry 1, 2027-01-09: Salim sells athars 0..10 to Hamad. (correction 2)"
  })
}

test "a deal only corrects an entry with both a number and a reason" with scenarios {
  deal = each(june_sale, khalfans_lease, salims_death)
  with_three_founders(() => {
    _ = falaj(deal)
    for (arguments, exit_code, complaint) in [
      ("--corrects 1", 2, "give both"),
      ("--why slip", 2, "give both"),
      ("--corrects 0 --why slip", 2, "at least 1"),
      ("--corrects 1 --corrects 1 --why slip", 2, "given twice"),
      ("--corrects 1 --why ''", 2, "not blank"),
      ("--corrects 1 --why 'a\nb'", 2, "one line"),
      ("--corrects 2 --why slip", 1, "there is no entry 2"),
      ("--corrects 1 --why slip", 1, "changes nothing"),
    ] {
      check_complaint("{deal} {arguments}", exit_code, complaint)
    }
  })
}

test "a correction that's saved but can't be printed is told on standard error, and in the journal"
    with scenarios {
  arguments = each(ten_athars, both_sales_struck, salim_respelled)
  with_register(() => {
    write_file("falaj.json", earlier_register)
    write_file("twin.json", earlier_register)
    receipt = falaj("--register twin.json {arguments}")
    told = falaj_unread(arguments)
    expect told.starts_with("falaj: correction 1 was recorded") and told.ends_with("\n{receipt}")
    expect falaj("journal").ends_with(receipt)
  })
}

test "whatever fails, a correction and its place in the journal are saved together or not at all"
    with scenarios {
  arguments = each(ten_athars, both_sales_struck, salim_respelled)
  with_register(() => {
    write_file("falaj.json", earlier_register)
    check_all_or_nothing(arguments, reads: ["history", "journal"])
  })
}

test "a correction and another command at once act as if one ran after the other" with scenarios {
  correction = each(both_sales_struck, salim_respelled)
  other = each(ten_athars, thirds, "sell 2..4 --from Hamad --to Amal --on 2027-03-01", "journal")
  with_register(() => {
    write_file("falaj.json", earlier_register)
    check_concurrent(correction, other)
  })
}

// A file from before the journal kept the opening's line. Three of its names are misspelled.
const misspelled_register = `
  {
    "opening": {"founders": ["Salem=40", "Aisha=200", "Khalfan=144"], "first_day": "2027-01-01"},
    "entries": [
      {"kind": "sale", "stretch": "0..4", "seller": "Salem", "buyer": "Ahmed",
        "date": "2027-01-09"},
      {"kind": "lease", "stretch": "0..2", "owner": "Ahmed", "tenant": "Ahmed Ali",
        "date": "2027-01-10", "last_day": "2027-04-30"},
      {"kind": "sale", "stretch": "40..44", "seller": "Aisha", "buyer": "Ahmad",
        "date": "2027-01-12"},
      {"kind": "inheritance", "deceased": "Salem", "heirs": ["zahra=1/4", "Badr=3/4"],
        "date": "2027-01-20"}
    ],
    "journal": [
      {"topic": {"entry": 1}, "lines": ["Entry 1, 2027-01-09: Salem sells athars 0..4 to Ahmed."]},
      {"topic": {"entry": 2}, "lines": [
        "Entry 2, 2027-01-10: Ahmed leases athars 0..2 to Ahmed Ali through 2027-04-30."]},
      {"topic": {"entry": 3}, "lines": [
        "Entry 3, 2027-01-12: Aisha sells athars 40..44 to Ahmad."]},
      {"topic": {"entry": 4}, "lines": [
        "Entry 4, 2027-01-20: the water of Salem passes to zahra (1/4), Badr (3/4)."]}
    ]
  }
  `

// Returns what the three corrections print.
fn respell_three_names() -> Text {
  falaj("respell Ahmed Ahmad --join --why 'as on his deed'")
    + falaj("respell Salem Salim --why 'as the family writes it'")
    + falaj("respell zahra Zahra --why 'a capital was missed'")
}

test "a respelled name is in the turns and traces of past days, and the journal only grows"
    with scenarios {
  with_register(() => {
    write_file("falaj.json", misspelled_register)
    before = falaj("journal")
    told = respell_three_names()
    expect told.lines() == [
      "Correction 1 (as on his deed):",
      "  Respelled: Ahmed is now Ahmad.",
      "Correction 2 (as the family writes it):",
      "  Respelled: Salem is now Salim.",
      "Correction 3 (a capital was missed):",
      "  Respelled: zahra is now Zahra.",
    ]
    expect falaj("journal") == before + told
    expect falaj("turns --on 2027-01-25 --days 1").trim() == """
      2027-01-25: rotation 4, day 1
      From     Until    Athars  Holder     Why
      06:00    07:00    0..2    Ahmed Ali  leased through 2027-04-30, then back to Ahmad (entry 2)
      07:00    08:00    2..4    Ahmad      bought from Salim on 2027-01-09 (entry 1)
      08:00    12:30    4..13   Zahra      inherited from Salim on 2027-01-20 (entry 4)
      12:30    02:00+1  13..40  Badr       inherited from Salim on 2027-01-20 (entry 4)
      02:00+1  04:00+1  40..44  Ahmad      bought from Aisha on 2027-01-12 (entry 3)
      04:00+1  06:00+1  44..48  Aisha      founding share
      """
    expect falaj("trace 0..6 --on 2027-01-11").trim() == """
      Athars 0..2, held by Ahmed Ali on 2027-01-11:
        Ahmed Ali  leased through 2027-04-30, then back to Ahmad (entry 2)
        Ahmad      bought from Salim on 2027-01-09 (entry 1)
        Salim      founding share

      Athars 2..4, held by Ahmad on 2027-01-11:
        Ahmad  bought from Salim on 2027-01-09 (entry 1)
        Salim  founding share

      Athars 4..6, held by Salim on 2027-01-11:
        Salim  founding share
      """
  })
}

test "respelling needs a known name, another name, and a reason of one line" with scenarios {
  with_register(() => {
    write_file("falaj.json", misspelled_register)
    _ = respell_three_names()
    for (arguments, exit_code, complaint) in [
      ("Ahmed Hamad --why 'a second try'", 1, `there is no "Ahmed"`),
      ("Badr AISHA --why 'a slip'", 1, `"AISHA" is already written as "Aisha"`),
      ("Badr Badr --why slip", 1, `"Badr" is already spelled that way`),
      ("Badr Badr --join --why slip", 1, `"Badr" is already spelled that way`),
      ("Badr Zahra --why slip", 1, "With --join"),
      ("Badr Zahra --join --why slip", 1, "would be the same person"),
      ("Badr Bader --join --why slip", 1, `there is no "Bader" in the register to join`),
      ("Badr AISHA --join --why slip", 1, `there is no "AISHA" in the register to join`),
      ("Badr --why slip", 2, "too few arguments for OLD NEW"),
      ("Badr ' Bader' --why slip", 2, "must be a name"),
      ("Badr Bader", 2, "--why is needed"),
      ("Badr Bader --why ' '", 2, "not blank"),
      ("Badr Bader --why 'a\nb'", 2, "one line"),
    ] {
      check_complaint("respell {arguments}", exit_code, complaint)
    }
  })
}

test "joining two spellings says what it moves between heirs" with scenarios {
  with_three_founders(() => {
    _ = falaj("sell 40..50 --from Aisha --to Salem --on 2027-01-09")
    _ = falaj(salims_death)
    expect falaj("respell Salem Salim --join --why 'one man'").lines() == [
      "Correction 1 (one man):",
      "  Respelled: Salem is now Salim.",
      "  In entry 2, athars 20..25 now pass to Zahra, not to Badr.",
    ]
  })
}

test "history marks each line that a respelling changed with its latest correction" with scenarios {
  with_register(() => {
    write_file("falaj.json", misspelled_register)
    _ = respell_three_names()
    expect falaj("history").trim() == """
      Opened 2027-01-01, with these athars: Salim (40), Aisha (200), Khalfan (144). (correction 2)
      Entry 1, 2027-01-09: Salim sells athars 0..4 to Ahmad. (correction 2)
      Entry 2, 2027-01-10: Ahmad leases athars 0..2 to Ahmed Ali through 2027-04-30. (correction 1)
      Entry 3, 2027-01-12: Aisha sells athars 40..44 to Ahmad.
      Entry 4, 2027-01-20: the water of Salim passes to Zahra (1/4), Badr (3/4). (correction 3)
      """

    // The other kinds of correction share the numbers, and the marks.
    _ = falaj("sell 0..5 --from Salim --to Ahmad --on 2027-01-09 --corrects 1 --why five")
    _ = falaj("strike 4 --why 'he lives'")
    _ = falaj("respell Khalfan Khalfaan --why 'a long vowel'")
    expect falaj("history").trim() == """
      Opened 2027-01-01, with these athars: Salim (40), Aisha (200), Khalfaan (144). (correction 6)
      Entry 1, 2027-01-09: Salim sells athars 0..5 to Ahmad. (correction 4)
      Entry 2, 2027-01-10: Ahmad leases athars 0..2 to Ahmed Ali through 2027-04-30. (correction 1)
      Entry 3, 2027-01-12: Aisha sells athars 40..44 to Ahmad.
      """
  })
}

test "a founder is respelled before there's any entry, and the journal keeps the opening as it was"
    with scenarios {
  with_register(() => {
    opened = falaj("journal")
    told = falaj(salim_respelled)
    expect falaj("history")
      == "Opened 2027-01-01, with these athars: Salem (40), Aisha (344). (correction 1)\n"
    expect falaj("journal") == opened + told
  })
}

test "one slip in respell doesn't join two people" with scenarios {
  with_three_founders(() => {
    expect refusal_of("respell Salim Aisha --why slip")
      == `"Aisha" is already in the register. `
        + `With --join, "Salim" and "Aisha" would become one person for good.`
  })
}

test "a braille blank doesn't make a second person, a name or a reason" with scenarios {
  with_register(() => {
    _ = falaj(june_sale)
    for (buyer, complaint) in [
      ("Aisha\u{2800}", `"Aisha<U+2800>" is already written as "Aisha".`),
      ("Badr\u{2800}", `"Badr<U+2800>" has a character that can't be seen.`),
      ("\u{2800}", `"<U+2800>" has a character that can't be seen.`),
    ] {
      check_complaint("sell 4..8 --from Salim --to {buyer} --on 2027-01-09", 1, complaint)
    }

    check_complaint("strike 1 --why \u{2800}", 2, "not blank")
  })
}

test "a joiner at the end of a name doesn't shut out the plain name" with scenarios {
  with_register(() => {
    check_complaint(june_sale.replace("Hamad", "Hamad\u{200d}"), 1, "Hamad<U+200D>")
    _ = falaj(june_sale)
  })
}

test "a mark of direction in a name is refused by its code, and is never printed" with scenarios {
  with_register(() => {
    _ = falaj(june_sale)
    for arguments in [
      "sell 4..8 --from Salim --to NAME --on 2027-01-09",
      "sell 4..8 --from NAME --to Salim --on 2027-01-09 --corrects 1 --why slip",
      "lease 4..8 --from Salim --to NAME --on 2027-01-09 --through 2027-02-01",
      "inherit --from Aisha NAME=1 --on 2027-01-09",
      "respell Salim NAME --why slip",
      "respell Salim NAME --join --why slip",
      "respell NAME Salim --why slip",
      "--register new.json open --on 2027-01-01 NAME=384",
    ] {
      check_complaint(arguments.replace("NAME", "بدر\u{200f}"), 1, `"بدر<U+200F>"`)
    }
  })
}

test "a name that an earlier version saved with a braille blank is joined to the plain one"
    with scenarios {
  with_register(() => {
    _ = falaj("sell 0..4 --from Salim --to Hamad --on 2027-01-09")
    _ = falaj("inherit --from Aisha Badr=1 --on 2027-01-10")
    _ = falaj("respell Salim Salem --why REASON")
    write_file(
      "falaj.json",
      saved().replace("Hamad", "Aisha\u{2800}").replace("REASON", "\u{2800}"),
    )
    expect falaj("respell Aisha\u{2800} Aisha --join --why 'a pasted blank'")
      == "Correction 2 (a pasted blank):\n  Respelled: Aisha\u{2800} is now Aisha.\n"
    expect falaj("trace 0..4 --on 2027-01-10").contains("held by Badr")
  })
}

test "a spelling that was respelled doesn't come back as a second person" with scenarios {
  with_register(() => {
    _ = falaj("sell 0..4 --from Salim --to Ahmed --on 2027-01-09")
    _ = falaj("respell Ahmed Ahmad --why 'as on his deed'")
    sale = "sell 4..8 --from Salim --to Ahmed --on 2027-01-10"
    expect refusal_of(sale) == `"Ahmed" was respelled as "Ahmad" (correction 1).`
    expect falaj("respell Ahmad Ahmed --why 'it was right at first'")
      == "Correction 2 (it was right at first):\n  Respelled: Ahmad is now Ahmed.\n"
    _ = falaj(sale)
  })
}

test "a retired spelling is refused for the giver too, ahead of its likeness to a known name"
    with scenarios {
  with_register(() => {
    _ = falaj("respell Salim SALIM --why capitals")
    for arguments in [june_sale, salims_death] {
      check_complaint(arguments, 1, `"Salim" was respelled as "SALIM" (correction 1).`)
    }
  })
}

test "a retired spelling that was put back by hand can still deal" with scenarios {
  with_register(() => {
    _ = falaj(salim_respelled)
    write_file("falaj.json", saved().replace("Salem=40", "Salim=40"))
    expect saved().contains("replaced_spellings") and falaj(june_sale).starts_with("Entry 1,")
  })
}

fn past_the_calendar(date: Str) -> Text {
  "falaj: the calendar has no rotation for {date}: it ends after the year 9999\n"
}

test "a day whose rotation runs past the year 9999 is explained in plain words" with scenarios {
  with_register(() => {
    for arguments in ["turns --on 9999-12-31 --days 1", "who --on 9999-12-31 --at 07:00"] {
      expect complaint_of(arguments, 2) == past_the_calendar("9999-12-31")
    }
  })
}

test "a hyphen for a space makes another person" with scenarios {
  with_three_founders(() => {
    _ = falaj("sell 0..4 --from Salim --to Al-Harthi --on 2027-06-01")
    expect falaj("sell 4..8 --from Salim --to 'Al Harthi' --on 2027-06-01")
      == "Entry 2, 2027-06-01: Salim sells athars 4..8 to Al Harthi.\n"
  })
}

// Salim's tenant is one of his heirs.
fn record_a_tenant_heir() {
  _ = falaj("lease 0..10 --from Salim --to Badr --on 2027-01-10 --through 2027-04-30")
  _ = falaj("inherit --from Salim Badr=1/7 Zahra=6/7 --on 2027-02-01")
}

test "an heir who is also the tenant can't sell until the lease ends, and then holds as an heir"
    with scenarios {
  with_three_founders(() => {
    record_a_tenant_heir()
    check_complaint(
      "sell 0..4 --from Badr --to Hamad --on 2027-03-01",
      1,
      "on 2027-03-01 athars 0..4 are leased to Badr through 2027-04-30 (entry 1).",
    )
    expect falaj("turns --on 2027-05-01 --days 1").trim() == """
      2027-05-01: rotation 16, day 1
      From      Until     Athars     Holder  Why
      06:00     08:51:26  0..5+5/7   Badr    inherited from Salim on 2027-02-01 (entry 2)
      08:51:26  02:00+1   5+5/7..40  Zahra   inherited from Salim on 2027-02-01 (entry 2)
      02:00+1   06:00+1   40..48     Aisha   founding share
      """
  })
}

test "a sale on the day of a death is refused once the inheritance is in" with scenarios {
  with_three_founders(() => {
    record_a_tenant_heir()
    check_complaint(
      "sell 20..24 --from Salim --to Hamad --on 2027-02-01",
      1,
      "on 2027-02-01 Salim has already died (entry 2).",
    )
  })
}

test "a lease is accepted even if its athars never flow during it" with scenarios {
  with_three_founders(() => {
    expect falaj("lease 40..44 --from Aisha --to Nasser --on 2027-01-02 --through 2027-01-08")
      == "Entry 1, 2027-01-02: Aisha leases athars 40..44 to Nasser through 2027-01-08.\n"
    expect not falaj("turns --on 2027-01-01 --days 16").contains("Nasser")
  })
}

test "two heirs of one inheritance can't be joined" with scenarios {
  with_three_founders(() => {
    record_a_tenant_heir()
    check_complaint(
      "respell Badr Zahra --join --why 'one person'",
      1,
      "two of those named would be the same person",
    )
  })
}

test "--join may be given twice, since it takes no value" with scenarios {
  with_register(() => {
    expect falaj("respell Salim Aisha --join --join --why 'one person'")
      == "Correction 1 (one person):\n  Respelled: Salim is now Aisha.\n"
  })
}

test "a file whose history doesn't hold is reported with the entry that's in the way"
    with scenarios {
  with_register(() => {
    _ = falaj(june_sale)
    write_file("falaj.json", saved().replace(`"0..4"`, `"0..41"`))
    check_complaint("history", 2, "athars 40..41 belong to Aisha (founding share), not to Salim")
  })
}
