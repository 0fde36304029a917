// Draws respellings, and compares all that's then printed with a box of deeds that had the name
// right from the start.
import json
import random { Rng }
import server/scenarios { write_file }
import ../commands/steward { refusal_of, with_no_register }
import ../deed_box { Broken, Deed, DeedBox }
import ../helpers { named }
import ../register { Register }
import ../wording
import ./comparing { check_reports, printed }
import ./drawing { draw_bereaved_village, draw_deal }
import ./expected { box_on, deal_days, numbered }

// Edits the saved text, as one might by hand. It's none if an entry then names someone twice.
fn rewritten(village: Register, from: Str, to: Str) -> Register? {
  text = json.encode(village).replace("\"{from}\"", "\"{to}\"").replace("\"{from}=", "\"{to}=")
  json.try_decode<Register>(text)
}

fn is_known(village: Register, name: Str) -> Bool { rewritten(village, name, "Nobody") != village }

fn founders_of(village: Register) -> Text {
  village.opening.founders.map(founder => "{founder}").join(" ")
}

// Every deed keeps its athars, so this differs from the rewritten village's only by true moves.
fn relabeled(box: DeedBox, from: Str, to: Str) -> DeedBox {
  deeds = box.deeds.map(deed => {
    if deed.holder == named(from) { Deed { ..deed, holder: named(to) } } else { deed }
  })

  DeedBox { ..box, deeds }
}

// Returns what the steward is told. The village only changes if that's a receipt.
fn try_respelling(edit village: Register, from: Str, to: Str, ordinal: Int) -> List<Text> {
  plain = "respell {from} {to} --why 'a slip'"
  joining = "{plain} --join"
  (command, mistaken) = if is_known(village, to) { (joining, plain) } else { (plain, joining) }
  complaint = refusal_of(mistaken)
  if is_known(village, from) and from != to {
    expect complaint.contains("\"{to}\"")
    expect complaint.ends_with(if is_known(village, to) { "for good." } else { "to join." })
  }

  right = rewritten(village, from, to) else {
    why = refusal_of(command)
    expect why.ends_with("would be the same person.")
    return [why]
  }

  if right == village {
    why = refusal_of(command)
    expect why.contains("\"{from}\"")
    return [why]
  }

  // The box calls its last entry the new one, and here there is none.
  box = box_on(right.entries + [none], deal_days, founders_of(right)) catch Broken(broken) {
    blamed = numbered(right.entries, broken.number)
    why = refusal_of(command)
    expect why
      == "an entry would no longer hold.\n  {wording.entry_line(broken.number, blamed)}\n"
        + "  But with the correction, on {blamed.date()} {broken.reason}."
    return [why]
  }

  earlier = relabeled(box_on(village.entries, deal_days, founders_of(village)), from, to)
  lines: List<Text> = ["Correction {ordinal} (a slip):", "Respelled: {from} is now {to}."]
  receipt = lines + box.moves_since(earlier)
  expect printed(command) == receipt
  village = right
  receipt
}

fn listing(village: Register) -> List<Text> {
  [wording.opening_line(village.opening)]
    + village.numbers_by_date().map(number => wording.entry_line(number, village.entry(number)))
}

// Returns all that the steward was told. P1 is among the names, and so are P10 to P15.
fn respell_a_village(edit rng: Rng) -> List<Text> {
  var village = draw_bereaved_village(edit rng)
  for _ in 0..rng.below(10) {
    _ = village.record(draw_deal(edit rng, village.entries).0) catch _ {}
  }

  write_file("falaj.json", json.encode(village))
  var journal = printed("journal"), history = listing(village), told = List<Text>(), count = 0
  for _ in 0..16 {
    before = listing(village)
    lines = try_respelling(edit village, "P{rng.below(16)}", "P{rng.below(16)}", count + 1)
    told.append(lines)
    if listing(village) == before { continue }
    count += 1
    journal.append(lines)
    for at, line in listing(village) {
      if line != before[at] { history[at] = "{line} (correction {count})" }
    }

    expect printed("history") == history
  }

  expect printed("journal") == journal
  check_reports(edit rng, village.entries, founders_of(village))
  told
}

test "after any respellings, all reads as if the names had been right from the start"
    with scenarios {
  set_time_limit(240s)
  with_no_register(() => {
    var told = List<Text>()
    for seed in 0..40 {
      var rng = random.new(u64(seed))
      told.append(respell_a_village(edit rng))
    }

    // Water has moved between heirs, and each of these refusals has been met.
    for words in ["now pass to", "there is no", "that way", "same person", "already died"] {
      expect told.any(line => line.contains(words))
    }
  })
}
