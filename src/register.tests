import unicode
import ./fraction { Fraction }
import ./helpers {
  chars_with, day, died, joining, leased, named, register_with, respelling, shares_of, sold,
  unseen_chars,
}
import ./wording

// Records the entries in this order, and says why the last one is refused.
fn outcome(entries: [Entry]) -> Text {
  var history = register_with(entries[..entries.size - 1])
  _ = history.record(entries[entries.size - 1]) catch refusal {
    return wording.history_refusal(refusal)
  }

  "accepted"
}

fn june_sale() -> Entry { sold("0..4", "Salim", "Hamad", "2027-06-01") }

const undermines_june_sale = "it would undermine a later entry.\n"
  + "  Entry 1, 2027-06-01: Salim sells athars 0..4 to Hamad.\n"
  + "  But with the new entry, on 2027-06-01 "

test "a late sale, lease or inheritance that undermines a later sale is explained" {
  expect outcome([june_sale(), sold("3..9", "Salim", "Zahra", "2027-05-01")])
    == undermines_june_sale + "athars 3..4 belong to Zahra (the new entry), not to Salim."
  expect outcome([june_sale(), leased("3..9", "Salim", "Zahra", "2027-05-01", "2027-06-01")])
    == undermines_june_sale + "athars 3..4 are leased to Zahra through 2027-06-01 (the new entry)."
  expect outcome([june_sale(), died("Salim", "Zahra=1", "2027-05-01")])
    == undermines_june_sale + "Salim has already died (the new entry)."
}

test "a late entry that undermines nothing takes its place by date" {
  history = register_with([
    june_sale(),
    sold("4..9", "Salim", "Zahra", "2027-05-01"),
    leased("0..4", "Salim", "Zahra", "2027-01-01", "2027-05-31"),
  ])
  expect history.numbers_by_date() == [3, 2, 1]
}

test "a late sale of other time can undermine an heir's sale, by moving the heirs' boundaries" {
  expect outcome([
    died("Salim", "Zahra=1/2 Badr=1/2", "2027-03-01"),
    sold("40..50", "Zahra", "Hamad", "2027-06-01"),
    sold("90..100", "Salim", "Aisha", "2027-02-01"),
  ]).ends_with("on 2027-06-01 athars 45..50 belong to Badr (entry 1), not to Zahra.")
}

test "entries of one date take effect as they were recorded" {
  expect outcome([june_sale(), sold("0..4", "Hamad", "Zahra", "2027-06-01")]) == "accepted"
  expect outcome([june_sale(), june_sale()])
    == "on 2027-06-01 athars 0..4 belong to Hamad (entry 1), not to Salim."
}

test "time can't be sold before it's bought" {
  expect outcome([june_sale(), sold("0..4", "Hamad", "Zahra", "2027-05-31")])
    == "on 2027-05-31 athars 0..4 belong to Salim (founding share), not to Hamad."
}

test "an entry may be dated far ahead, but not before the opening" {
  expect outcome([sold("0..4", "Salim", "Hamad", "9999-12-31")]) == "accepted"
  expect outcome([june_sale(), sold("8..9", "Salim", "Hamad", "2026-12-31")])
    == "the register only begins on 2027-01-01."
}

test "a name keeps its spelling" {
  expect outcome([sold("0..4", "Salim", "aisha", "2027-01-01")])
    == `"aisha" is already written as "Aisha".`
}

test "a no-break or a wide space doesn't make a second person" {
  (variant, shown) = each(
    ("Abu\u{a0}Ali", "Abu<U+00A0>Ali"),
    ("Abu \u{2003}Ali", "Abu <U+2003>Ali"),
    ("abu  ali", "abu  ali"),
  )
  expect outcome([
    sold("0..4", "Salim", "Abu Ali", "2027-01-01"),
    sold("4..8", "Salim", variant, "2027-01-01"),
  ]) == "\"{shown}\" is already written as \"Abu Ali\"."

  founders =
    ["Abu Ali", variant].map(name => Share { name: named(name), amount: Fraction.whole(192) })
  expect Register.open(Opening { founders, first_day: day("2027-01-01") }) fails :near_match(_, _)
}

fn is_taken_for(given: Str, known: Str) -> Bool {
  var history = register_with([sold("0..4", "Salim", known, "2027-01-01")])
  _ = history.record(sold("4..8", "Salim", given, "2027-01-01")) catch refusal {
    return refusal == :near_match(named(given), named(known))
  }

  false
}

test "no space or unseen character makes a second person, wherever it's put" {
  (before, after) = each(("Abdul", "Rahman"), ("عبد", "الله"), ("Abu ", "Ali"), ("Rene", "\u{301}"))
  for char in chars_with("White_Space") + unseen_chars() {
    for spelling in ["{char}{before}{after}", "{before}{char}{after}", "{before}{after}{char}"] {
      if Name.read(spelling) is not none { expect is_taken_for(spelling, "{before}{after}") }
    }
  }
}

test "no other form of the same letters makes a second person" {
  set_time_limit(120s)
  for letter in chars_with("Letter").filter(char => not unicode.is_default_ignorable(char)) {
    spelling = "Abu {letter}x"
    for other in [unicode.nfd(spelling), unicode.nfkc(spelling), unicode.fold_full(spelling)] {
      if other != spelling {
        expect is_taken_for(spelling, other) and is_taken_for(other, spelling)
      }
    }
  }
}

test "names with other letters or digits are other people" {
  for (first, second) in [
    ("Salim", "Salima"),
    ("Said 1", "Said 2"),
    ("حمد", "أحمد"),
    ("Ali", "Ila"),
  ] {
    history = register_with([
      sold("0..4", "Salim", "{first} bin Ali", "2027-01-01"),
      sold("4..8", "Salim", "{second} bin Ali", "2027-01-01"),
    ])
    expect history.entries.size == 2
  }
}

// What's said of the name as a buyer's, a tenant's, an heir's and a founder's, and as a respelling.
fn outcomes_for(name: Str) -> List<Text> {
  opening = Opening { founders: shares_of("{name}=384"), first_day: day("2027-01-01") }
  var opened = "accepted"
  _ = Register.open(opening) catch refusal { opened = wording.history_refusal(refusal) }
  [
    outcome([sold("0..4", "Salim", name, "2027-01-01")]),
    outcome([leased("0..4", "Salim", name, "2027-01-01", "2027-01-01")]),
    outcome([died("Salim", "Badr=1/2 {name}=1/2", "2027-01-01")]),
    opened,
    respelling_outcome(respelling("Salim", name), []),
  ]
}

test "a new name has nothing unseen in it, apart from the joiners that Persian is written with" {
  set_time_limit(120s)
  (before, after) = each(("علی", "رضا"), ("", "رضا"), ("علی", ""), ("", ""))
  for char in unseen_chars() {
    is_fit = char is '\u{200c}' | '\u{200d}' and before != "" and after != ""
    code = "<U+{Int(char).hex(4).upper_ascii()}>"
    for said in outcomes_for("{before}{char}{after}") {
      if is_fit {
        expect said == "accepted"
      } else {
        expect said.contains(code) and said.ends_with("has a character that can't be seen.")
      }
    }
  }
}

// What a reader can make out of a refusal.
fn as_seen(refusal: HistoryRefusal) -> List<Char> {
  unicode.nfkc(wording.history_refusal(refusal))
    .char_list()
    .filter(char => { not unicode.is_default_ignorable(char) })
}

test "a reader can always tell the two spellings in a refusal apart" {
  for char in chars_with("Letter") + chars_with("Format") + chars_with("Space_Separator") {
    given = Name.read("Abu{char}Ali") else continue
    for other in [unicode.nfd("{given}"), unicode.nfkc("{given}"), "AbuAli"] {
      known = named(other)
      if known != given {
        expect as_seen(:near_match(given, known)) != as_seen(:near_match(known, given))
      }
    }
  }
}

// Says why the correction of these entries is refused.
fn correction_outcome(correction: Correction, entries: [Entry]) -> Text {
  var history = register_with(entries)
  history.correct(correction) catch failure {
    expect history == register_with(entries)
    return match failure {
      HistoryRefusal(refusal) => wording.history_refusal(refusal)
      CorrectionRefusal(refusal) => wording.correction_refusal(refusal)
    }
  }

  "accepted"
}

fn resale() -> Entry { sold("0..2", "Hamad", "Zahra", "2027-06-01") }

test "entries that depend on each other can only be struck together" {
  expect correction_outcome(:strike([1]), [june_sale(), resale()])
    == "an entry would no longer hold.\n"
      + "  Entry 2, 2027-06-01: Hamad sells athars 0..2 to Zahra.\n"
      + "  But with the correction, on 2027-06-01 athars 0..2 belong to Salim (founding share), "
      + "not to Hamad."

  var history = register_with([june_sale(), resale()])
  history.correct(:strike([1, 2]))
  expect history.record(june_sale()) == 3 and history.numbers_by_date() == [3]
}

test "a corrected entry takes effect before those of its date with higher numbers" {
  entries = [sold("9..10", "Salim", "Badr", "2027-07-01"), june_sale()]
  expect correction_outcome(:replace(1, resale()), entries)
    .contains("Entry 1, 2027-06-01: Hamad sells")
  expect correction_outcome(:replace(1, june_sale()), entries)
    .ends_with("athars 0..4 belong to Hamad (entry 1), not to Salim.")
}

test "a correction has to change an entry that stands" {
  var history = register_with([june_sale(), resale()])
  history.correct(:strike([2]))
  expect history.correct(:strike([1, 2])) fails :already_struck(2)
  expect history.correct(:replace(2, resale())) fails :already_struck(2)
  expect history.correct(:strike([1, 3])) fails :no_such_entry(3)
  expect history.correct(:replace(3, resale())) fails :no_such_entry(3)
  same = sold("0..8/2", "Salim", "Hamad", "2027-06-01")
  expect history.correct(:replace(1, same)) fails :unchanged(1)
  expect history.numbers_by_date() == [1]
}

test "striking an inheritance undoes the death, and frees the heirs' names" {
  var history = register_with([died("Salim", "hamad=1", "2027-05-01")])
  history.correct(:strike([1]))
  expect history.record(june_sale()) == 2
}

test "replacing an entry can change a name's capitals, unless another entry has that name" {
  slip = sold("0..4", "Salim", "hamad", "2027-06-01")
  other = sold("8..9", "Salim", "hamad", "2027-06-01")
  expect correction_outcome(:replace(1, june_sale()), [slip]) == "accepted"
  taken = `"Hamad" is already written as "hamad".`
  expect correction_outcome(:replace(1, june_sale()), [slip, other]) == taken
  expect correction_outcome(:replace(2, june_sale()), [other, slip]) == taken
}

test "a correction's names and date are checked as a new entry's are" {
  for (buyer, date, why) in [
    ("aisha", "2027-06-01", `"aisha" is already written as "Aisha".`),
    ("Hamad\u{200b}", "2027-06-01", `"Hamad<U+200B>" has a character that can't be seen.`),
    ("Hamad", "2026-12-31", "the register only begins on 2027-01-01."),
  ] {
    expect correction_outcome(:replace(1, sold("0..4", "Salim", buyer, date)), [june_sale()]) == why
  }
}

// Says why the respelling is refused, after these entries.
fn respelling_outcome(change: Respelling, entries: [Entry]) -> Text {
  var history = register_with(entries)
  history.respell(change) catch failure {
    expect history == register_with(entries)
    return match failure {
      HistoryRefusal(refusal) => wording.history_refusal(refusal)
      RespellingRefusal(refusal) => wording.respelling_refusal(refusal)
    }
  }

  "accepted"
}

// The person has every part that an entry can give, beside someone with a longer name.
fn life_of(person: Str) -> List<Entry> {
  [
    sold("0..4", "Salim", person, "2027-01-09"),
    leased("0..2", person, "Ahmed Ali", "2027-01-10", "2027-04-30"),
    leased("100..102", "Aisha", person, "2027-01-10", "2027-04-30"),
    sold("3..4", person, "Aisha", "2027-01-11"),
    died("Salim", "Zahra=1/4 {person}=3/4", "2027-02-01"),
    died(person, "Badr=1", "2027-03-01"),
  ]
}

test "a respelled history is the one that had the name right from the start" {
  right = each("Ahmad", "AHMED", "أحمد")
  var history = register_with(life_of("Ahmed"))
  history.respell(respelling("Ahmed", right))
  expect history == register_with(life_of(right))
  expect history.respell(respelling("Ahmed", "Hamad")) fails :unknown_name(_)
}

test "a founder can be respelled, even as another, and keeps the same athars" {
  (right, change) =
    each(("Salem", respelling("Salim", "Salem")), ("Aisha", joining("Salim", "Aisha")))
  var history = register_with([])
  history.respell(change)
  expect history.opening
    == Opening { founders: shares_of("{right}=100 Aisha=284"), first_day: day("2027-01-01") }
}

test "the old spelling has to be known exactly, and the new one is checked as any new name is" {
  for (from, to, why) in [
    ("hamad", "Hamed", `there is no "hamad" in the register.`),
    ("Ham", "Hamed", `there is no "Ham" in the register.`),
    ("Hamad\u{200b}", "Hamed", `there is no "Hamad<U+200B>" in the register.`),
    ("Hamad", "Hamad", `"Hamad" is already spelled that way, so the correction changes nothing.`),
    ("Hamad", "AISHA", `"AISHA" is already written as "Aisha".`),
    ("Salim", "Ha mad", `"Ha mad" is already written as "Hamad".`),
    ("Hamad", "Hamad\u{200b}", `"Hamad<U+200B>" has a character that can't be seen.`),
  ] {
    expect respelling_outcome(respelling(from, to), [june_sale()]) == why
  }
}

test "a struck entry's names aren't known, and it doesn't stand in a respelling's way" {
  var history = register_with([june_sale(), sold("8..9", "Salim", "Aisha", "2027-06-01")])
  history.correct(:strike([1, 2]))
  expect history.respell(respelling("Hamad", "Hamed")) fails :unknown_name(_)
  expect history.respell(joining("Salim", "Hamad")) fails :nobody_to_join(_)
  history.respell(joining("Salim", "Aisha"))
  expect history.entries == [none, none]
}

test "two spellings can't be joined if one entry has both, and the earliest such is quoted" {
  (entry, who) = each(
    (sold("0..4", "Salim", "Hamad", "2027-02-01"), "the seller and the buyer"),
    (leased("0..4", "Salim", "Hamad", "2027-02-01", "2027-02-01"), "the owner and the tenant"),
    (died("Aisha", "Hamad=1/3 Badr=1/3 Salim=1/3", "2027-02-01"), "two of those named"),
  )
  join = each(joining("Salim", "Hamad"), joining("Hamad", "Salim"))
  death = died("Salim", "Hamad=1", "2027-07-01")
  expect respelling_outcome(join, [death]).ends_with("two of those named would be the same person.")
  expect respelling_outcome(join, [death, entry])
    == "an entry would no longer hold.\n  {wording.entry_line(2, entry)}\n"
      + "  But with the correction, {who} would be the same person."
}

test "two spellings can't be joined if one deals or dies after the other has died" {
  later =
    each(sold("100..104", "Aisha", "Hamad", "2027-03-01"), died("Aisha", "Amal=1", "2027-03-01"))
  expect respelling_outcome(joining("Salim", "Aisha"), [
    died("Salim", "Badr=1", "2027-03-01"),
    later,
  ])
    == "an entry would no longer hold.\n  {wording.entry_line(2, later)}\n"
      + "  But with the correction, on 2027-03-01 Aisha has already died (entry 1)."
}

test "two estates can't be joined if that undermines an heir's sale" {
  expect respelling_outcome(joining("Aisha", "Salim"), [
    died("Salim", "Zahra=1/2 Badr=1/2", "2027-03-01"),
    sold("50..60", "Badr", "Hamad", "2027-06-01"),
  ]).ends_with("on 2027-06-01 athars 50..60 belong to Zahra (entry 1), not to Badr.")
}
