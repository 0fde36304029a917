import ./fraction { Fraction }
import ./helpers { day, died, joining, leased, respelling, shares_of, sold, unseen_chars }
import ./name { Name }
import ./share { Share }
import ./stretch { rotation_end }

// The first version of the program wrote this file, apart from its line breaks.
const first_format = `
  {
    "opening": {"founders": ["Salim=40+1/3", "عائشة=343+2/3"], "first_day": "2027-01-01"},
    "entries": [
      {"kind": "sale", "stretch": "0..14+1/2", "seller": "Salim", "buyer": "Hamad",
        "date": "2027-06-01"},
      {"kind": "lease", "stretch": "20..30", "owner": "Salim", "tenant": "Nasser",
        "date": "2027-02-01", "last_day": "2027-04-30"},
      {"kind": "inheritance", "deceased": "Salim", "heirs": ["Zahra=1/7", "Badr=6/7"],
        "date": "2027-07-01"}
    ]
  }
  `

test "a file from the first version is read as it was written" {
  archive = decode(first_format)
  history = archive.history()
  expect history.opening
    == Opening { founders: shares_of("Salim=121/3 عائشة=1031/3"), first_day: day("2027-01-01") }
  expect history.entries == [
    sold("0..29/2", "Salim", "Hamad", "2027-06-01"),
    leased("20..30", "Salim", "Nasser", "2027-02-01", "2027-04-30"),
    died("Salim", "Zahra=2/14 Badr=6/7", "2027-07-01"),
  ]
}

test "two spellings that an earlier version took for two people can still be used" {
  twin = each("Abu\u{a0}Ali", "AbuAli", "Abu Ali\u{200b}", "\u{ff21}bu Ali")
  var archive = decode(first_format.replace("Hamad", "Abu Ali").replace("Nasser", twin))
  expect archive.record(sold("0..1", "Abu Ali", twin, "2027-06-02")).topic == :entry(4)
  expect decode(first_format.replace("Nasser", "hamad")) fails Damaged { .. }
}

test "any name and any fraction are read back as they were saved" (
  spelling: Text,
  above: u64,
  below: u64,
) {
  name =
    Name.read(each(spelling, `a"b\c`, "A=1/2", "بدر بن سالم", "\u{feff}", "\u{200e}")) else return
  amount = Fraction.read("{above}1/{max(above, below)}2") else panic("not a fraction")
  founders: List<Share> = [
    Share { name, amount },
    Share { name, amount: rotation_end.minus(amount) },
  ]
  opening = Opening { founders, first_day: day("2027-01-01") }

  // It starts from a file, since that may have names which a new register would refuse.
  saved = `{"opening": {"first_day": "2027-01-01", "founders": FOUNDERS}, "entries": []}`
  file = saved.replace("FOUNDERS", json.encode(founders))
  if "{name}".chars.any(char => char.is_unsafe_to_print()) {
    // No version has saved a mark of direction.
    expect decode(file) fails Damaged { .. }
    expect Register.open(opening) fails :unseen_char(_)
  } else {
    expect decode(encode(decode(file))).history().opening == opening
  }
}

test "a name with an unseen character, which an earlier version accepted, can still be used" {
  hidden = each("Hamad\u{200b}", "\u{200b}")
  var archive = decode(first_format.replace("Hamad", hidden))
  expect archive.record(sold("0..1", hidden, "Nasser", "2027-06-02")).topic == :entry(4)
}

test "a journal that would send a terminal control codes is damaged" {
  var archive = decode(first_format)
  _ = archive.record(sold("0..1", "Hamad", "Nasser", "2027-06-02"))
  expect decode(encode(archive)).journal() == archive.journal()
  expect decode(encode(archive).replace("Entry 4", `\u001b[2J`)) fails Damaged { .. }
}

test "a file that has lost an entry without a correction is damaged" {
  damaged = each(
    first_format.replace(`"entries": [`, `"entries": [null,`),
    first_format.replace(
      `"entries"`,
      `"journal": [{"topic": {"entry": 4}, "lines": []}], "entries"`,
    ),
  )
  _ = decode(damaged) catch damage {
    expect damage.reason.ends_with("is missing.")
    return
  }

  panic("it was read")
}

test "a correction may keep a name that only an earlier version would have accepted" {
  name = each("Nas ser", "Hamad\u{200b}")
  var history = copy decode(first_format.replace("Hamad", name)).history()
  history.correct(:replace(1, sold("0..1", "Salim", name, "2027-06-02")))
  expect history.entry(1).date() == day("2027-06-02")
}

// The first version with a journal wrote this file, apart from its line breaks.
const second_format = `
  {
    "opening": {"founders": ["Salim=384"], "first_day": "2027-01-01"},
    "entries": [null],
    "journal": [
      {"topic": {"entry": 1}, "lines": ["Entry 1, 2027-01-09: Salim sells athars 0..4 to Hamad."]},
      {"topic": {"correction": [1, [1]]}, "lines": [
        "Correction 1 (slip):", "  Struck: Entry 1, 2027-01-09: Salim sells athars 0..4 to Hamad."]}
    ]
  }
  `

test "an earlier version's journal begins with the opening, whose line is saved with the next entry" {
  var archive = decode(each(first_format, second_format))
  before = archive.journal()
  opened = wording.opening_line(archive.history().opening)
  expect before[0].lines == [opened] and before[1].topic == :entry(1)

  receipt = archive.record(sold("15..16", "Salim", "Nasser", "2027-01-02"))
  expect encode(archive).contains(opened)
  expect decode(encode(archive)).journal() == before + [receipt]
}

test "two spellings that an earlier version took for two people can be joined, either way" {
  twin = each("AbuAli", "Abu Ali\u{200b}")
  (from, to) = each((twin, "Abu Ali"), ("Abu Ali", twin))
  var history = copy decode(first_format.replace("Hamad", from).replace("Nasser", to)).history()
  expect history.respell(respelling(from, "abu ali")) fails :near_match(_, _)
  history.respell(joining(from, to))
  expect history == decode(first_format.replace("Hamad", to).replace("Nasser", to)).history()
}

test "a respelling in the journal doesn't account for an entry that's lost" {
  var archive = decode(first_format)
  _ = archive.respell(
    respelling("Nasser", "Nasir"),
    Reason.read("a slip") else panic("not a reason"),
  )
  saved = json.encode(archive)
  expect decode(saved).journal() == archive.journal()
  expect decode(saved.replace(json.encode(archive.history().entry(2)), "null")) fails Damaged {
    reason: "entry 2 is missing.",
  }
}

test "any unseen character that an earlier version saved in a name can be used, and then mended" {
  set_time_limit(120s)
  for char in unseen_chars().filter(char => not char.is_unsafe_to_print()) {
    var history = copy decode(first_format.replace("Hamad", "Hamad{char}")).history()
    _ = history.record(sold("0..1", "Hamad{char}", "Nasser", "2027-06-02"))
    history.respell(respelling("Hamad{char}", "Hamad"))
    expect history.entry(4) == sold("0..1", "Hamad", "Nasser", "2027-06-02")
  }
}

test "a file with a mark of direction in a name is damaged, and the mark isn't printed" {
  (name, mark) = (each("Salim", "Hamad", "Nasser", "Badr"), "\u{202e}")
  expect decode(first_format.replace(name, "{name}{mark}")) fails Damaged { reason }
    and reason == "\"{name}<U+202E>\" has a character that can't be seen."
}
