// Draws histories, and compares all that the commands say of them with the box of deeds.
import json
import random { Rng }
import time { Date }
import server/scenarios { write_file }
import ./commands/steward { falaj, refusal_of, with_no_register }
import ./deed_box { Broken, DeedBox, Span }
import ./entry { Entry }
import ./fraction { Fraction }
import ./helpers { day, died, leased, shares_of, sold }
import ./register { Opening, Register }
import ./wording

pub const founders = "P0=20+1/3 P1=27+2/3 P2=48 P0=100/7 P3=273+5/7"

// There are few people and days, so that deals often collide.
const people = 14
pub const deal_days = 10

pub fn nth_day(offset: Int) -> Date { day("2027-01-01").plus_days(offset) else panic("not a date") }

pub fn box_on(entries: [Entry?], offset: Int, opening: Str = founders) -> DeedBox {
  deed_box.replayed(shares_of(opening), entries, nth_day(0).through(nth_day(offset)))
}

pub fn numbered(entries: [Entry?], number: Int) -> Entry {
  entries[number - 1] else panic("it's struck")
}

// It's often all of an earlier deed, and otherwise each end is at a boundary half the time.
fn draw_span(edit rng: Rng, box: DeedBox) -> Span {
  if rng.chance(0.3) { return box.deeds[box.deeds.size - 1 - rng.below(2)].span }
  cells = box.cells(deed_box.rotation())
  at = rng.below(cells.size)
  first = cells[at]
  last = cells[min(at + rng.below(5) / 3, cells.size - 1)]
  Span {
    start: first.start.plus(draw_margin(edit rng, first)),
    end: last.end.minus(draw_margin(edit rng, last)),
  }
}

fn draw_margin(edit rng: Rng, cell: Span) -> Fraction {
  cell.end.minus(cell.start).times(Fraction(rng.below(2), rng.between(3, 5000)))
}

// There are up to five heirs, with any shares.
pub fn draw_heirs(edit rng: Rng, deceased: Str) -> Text {
  living = List.filled_by(people, at => "P{at}").filter(name => name != deceased)
  count = rng.between(1, 5)
  heirs = rng.sample(living, count).map(name => (name, rng.between(1, 1000)))
  total = heirs.sum(heir => heir.1)
  heirs.map(((name, weight)) => "{name}={weight}/{total}").join(" ")
}

// Returns an entry, and the command that records it. The giver usually owns where it begins.
pub fn draw_deal(edit rng: Rng, entries: [Entry?]) -> (Entry, Text) {
  offset = rng.below(deal_days)
  date = "{nth_day(offset)}"
  box = box_on(entries, offset)
  span = draw_span(edit rng, box)
  giver = if rng.chance(0.15) { "P{rng.below(people)}" } else { "{box.owner(span.start).holder}" }
  drawn = "P{rng.below(people)}"
  receiver = if drawn == giver { "Newcomer" } else { drawn }
  terms = "{span.text()} --from {giver} --to {receiver} --on {date}"
  match rng.below(5) {
    0 | 1 => (sold(span.text(), giver, receiver, date), "sell {terms}")
    2 | 3 => {
      last_day = "{nth_day(offset + rng.below(deal_days))}"
      (leased(span.text(), giver, receiver, date, last_day), "lease {terms} --through {last_day}")
    }
    else => {
      heirs = draw_heirs(edit rng, giver)
      (died(giver, heirs, date), "inherit --from {giver} {heirs} --on {date}")
    }
  }
}

// Says why the last of these entries has to be refused, if it does.
pub fn refusal(entries: [Entry?]) -> Text? {
  _ = box_on(entries, deal_days) catch Broken(broken) {
    blamed = numbered(entries, broken.number)
    reason = "on {blamed.date()} {broken.reason}."
    if broken.number == entries.size { return reason }
    line = wording.entry_line(broken.number, blamed)
    return "it would undermine a later entry.\n  {line}\n  But with the new entry, {reason}"
  }

  none
}

// Returns the lines that a command prints, with one space between words and no blank lines.
pub fn printed(arguments: Str) -> List<Text> {
  falaj(arguments)
    .lines()
    .filter(line => not line.is_blank())
    .map(line => line.words().list().join(" "))
}

fn dawn(offset: Int) -> Fraction { Fraction.whole(offset % 8 * 48) }

fn turns_on(box: DeedBox, offset: Int) -> List<Span> {
  whole_day = Span { start: dawn(offset), end: dawn(offset).plus(Fraction.whole(48)) }
  box.joined(whole_day, moment => {
    owner = box.owner(moment)
    (owner.holder, owner.number, box.lease(moment, nth_day(offset))?.number)
  })
}

fn seconds_since_dawn(offset: Int, moment: Fraction) -> Int {
  moment.minus(dawn(offset)).times(Fraction.whole(1800)).rounded_up() else panic("too late")
}

fn clock(seconds: Int) -> Text {
  parts = [(6 + seconds / 3600) % 24, seconds / 60 % 60, seconds % 60]
  parts.map(part => part.zero_pad(2)).join(":")
}

fn timetable(box: DeedBox, offset: Int, turns: [Span]) -> List<Text> {
  rows = turns.map(turn => {
    times = [turn.start, turn.end].map(moment => {
      seconds = seconds_since_dawn(offset, moment)
      clock(seconds).trim_suffix(":00") + if seconds >= 18 * 3600 { "+1" } else { "" }
    })

    "{times.join(" ")} {turn.text()} {box.story(turn.start, nth_day(offset))[0]}"
  })

  heading = "{nth_day(offset)}: rotation {offset / 8 + 1}, day {offset % 8 + 1}"
  [heading, "From Until Athars Holder Why"] + rows
}

pub fn lineage(box: DeedBox, offset: Int, span: Span) -> List<Text> {
  date = nth_day(offset)
  box.joined(span, moment => box.story(moment, date)).flat_map(part => {
    holder = box.lease(part.start, date)?.holder else box.owner(part.start).holder
    ["Athars {part.text()}, held by {holder} on {date}:"] + box.story(part.start, date)
  })
}

fn check_who(box: DeedBox, offset: Int, seconds: Int) {
  moment = dawn(offset).plus(Fraction(seconds, 1800))
  turns = turns_on(box, offset).filter(turn => turn.has(moment))
  date = nth_day(if seconds < 18 * 3600 { offset } else { offset + 1 })
  expect printed("who --on {date} --at {clock(seconds)}")
    == timetable(box, offset, turns) + lineage(box, offset, turns[0])
}

// What the steward has to be told when the last of these entries is accepted.
pub fn receipt(entries: [Entry?]) -> List<Text> {
  earlier = box_on(entries[..entries.size - 1], deal_days)
  heading = wording.entry_line(entries.size, numbered(entries, entries.size))
  [heading] + box_on(entries, deal_days).moves_since(earlier)
}

// Returns the entries that were accepted.
fn record_deals(edit rng: Rng, count: Int) -> List<Entry?> {
  _ = printed("open --on {nth_day(0)} {founders}")
  var entries = List<Entry?>()
  for _ in 0..count {
    (deal, command) = draw_deal(edit rng, entries)
    if refusal(entries + [some(deal)]) is some(why) {
      expect refusal_of(command) == why
    } else {
      entries.push(deal)
      expect printed(command) == receipt(entries)
    }
  }

  entries
}

test "every refusal, turn and trace is the one that the deeds give" (seed: u64) with scenarios {
  set_time_limit(120s)
  with_no_register(() => {
    var rng = random.new(seed)
    entries = record_deals(edit rng, 24)
    check_reports(edit rng, entries)
  })
}

// Compares the turns of every day, and `trace` and `who` on a few.
pub fn check_reports(edit rng: Rng, entries: [Entry?], opening: Str = founders) {
  // By the last rotation of these, every lease has ended.
  boxes = List.filled_by(2 * deal_days + 8, offset => box_on(entries, offset, opening))
  var expected = List<Text>()
  for offset, box in boxes {
    expected.append(timetable(box, offset, turns_on(box, offset)))
  }

  expect printed("turns --on {nth_day(0)} --days {boxes.size}") == expected

  for _ in 0..3 {
    offset = rng.below(2 * deal_days)
    box = boxes[offset]
    for span in [deed_box.rotation(), draw_span(edit rng, box)] {
      expect printed("trace {span.text()} --on {nth_day(offset)}") == lineage(box, offset, span)
    }

    // The seconds on either side of a change of turns are the likeliest to go wrong.
    turn = rng.choice(turns_on(box, offset)) else panic("a day has a turn")
    change = seconds_since_dawn(offset, turn.end)
    check_who(box, offset, change - 1)
    check_who(box, offset, change % (24 * 3600))
  }
}

// This leaves out the commands, so it can try enough histories to meet the rare refusals.
test "every kind of refusal is drawn, and is explained as the deeds explain it" {
  set_time_limit(120s)
  var reasons = List<Text>()
  for seed in 0..150 {
    var rng = random.new(u64(seed))
    var history = Register.open(Opening { founders: shares_of(founders), first_day: nth_day(0) })
    for _ in 0..16 {
      (deal, _) = draw_deal(edit rng, history.entries)
      expected = refusal(history.entries + [some(deal)])
      _ = history.record(deal) catch refused {
        expect expected == wording.history_refusal(refused)
        reasons.push(wording.history_refusal(refused))
        continue
      }

      expect expected is none
    }
  }

  for obstacle in ["belong to", "are leased to", "has already died", "owns no water"] {
    expect reasons.any(why => why.contains(obstacle) and why.starts_with("on "))
    expect reasons.any(why => why.contains(obstacle) and why.starts_with("it would undermine"))
  }
}

// A few owners die in the last days, so that most deals come before their inheritances.
pub fn draw_bereaved_village(edit rng: Rng) -> Register {
  var history = Register.open(Opening { founders: shares_of(founders), first_day: nth_day(0) })
  for _ in 0..6 {
    offset = deal_days - 1 - rng.below(3)
    box = box_on(history.entries, offset)
    deceased = "{box.owner(draw_span(edit rng, box).start).holder}"
    death = died(deceased, draw_heirs(edit rng, deceased), "{nth_day(offset)}")
    if refusal(history.entries + [some(death)]) is none { _ = history.record(death) }
  }

  history
}

test "whatever moves between heirs is told, as the deeds tell it" with scenarios {
  set_time_limit(120s)
  with_no_register(() => {
    var receipts = List<List<Text>>()
    for seed in 0..120 {
      var rng = random.new(u64(seed))
      var history = draw_bereaved_village(edit rng)
      for _ in 0..20 {
        (deal, command) = draw_deal(edit rng, history.entries)
        write_file("falaj.json", json.encode(history))
        _ = history.record(deal) catch _ { continue }
        expected = receipt(history.entries)
        expect printed(command) == expected
        receipts.push(expected)
      }
    }

    // A sale and an inheritance have each moved the water of several inheritances at once.
    for kind in ["sells athars", "the water of"] {
      expect receipts.any(lines => {
        lines[0].contains(kind) and Set.of(lines[1..].map(line => "{line.cut(',').0}")).size > 1
      })
    }
  })
}

// Few drawn tenants die before their lease ends, so this draws many, and looks at those that do.
test "a tenant's death is told on just the days that the deeds tell it" with scenarios {
  set_time_limit(120s)
  with_no_register(() => {
    var deaths = 0
    for seed in 0..60 {
      var rng = random.new(u64(seed))
      var history = draw_bereaved_village(edit rng)
      for _ in 0..12 {
        _ = history.record(draw_deal(edit rng, history.entries).0) catch _ {}
      }

      write_file("falaj.json", json.encode(history))
      for (deceased, number) in box_on(history.entries, deal_days).deaths {
        date = history.entry(number).date()
        for deal in history.entries {
          if deal is :lease(lease) and lease.tenant == deceased and date <= lease.last_day {
            leased_span = Span { start: lease.stretch.start, end: lease.stretch.end }
            check_every_day(history.entries, leased_span)
            deaths += 1
          }
        }
      }
    }

    expect deaths >= 10
  })
}

fn check_every_day(entries: [Entry?], traced: Span) {
  for offset in 0..2 * deal_days {
    box = box_on(entries, offset)
    date = nth_day(offset)
    expect printed("trace {traced.text()} --on {date}") == lineage(box, offset, traced)
    expect printed("turns --on {date} --days 1") == timetable(box, offset, turns_on(box, offset))
  }
}
