// Draws the deals and villages that the tests in this folder try.
import random { Rng }
import ../deed_box { DeedBox, Span }
import ../entry { Entry }
import ../fraction { Fraction }
import ../helpers { died, leased, nth_day, shares_of, sold }
import ../register { Opening, Register }
import ./expected { box_on, deal_days, founders, refusal }

// There are few people, so that deals often collide.
const people = 14

// It's often all of an earlier deed, and otherwise each end is at a boundary half the time.
pub fn draw_span(edit rng: Rng, box: DeedBox) -> Span {
  if rng.chance(0.3) { return box.deeds[box.deeds.size - 1 - rng.below(2)].span }
  cells = box.cells(deed_box.rotation())
  at = rng.below(cells.size)
  first = cells[at]
  last = cells[min(at + rng.below(5) / 3, cells.size - 1)]
  Span {
    start: first.start.plus(draw_margin(edit rng, first)),
    end: last.end.minus(draw_margin(edit rng, last)),
  }
}

fn draw_margin(edit rng: Rng, cell: Span) -> Fraction {
  cell.end.minus(cell.start).times(Fraction(rng.below(2), rng.between(3, 5000)))
}

// There are up to five heirs, with any shares.
pub fn draw_heirs(edit rng: Rng, deceased: Str) -> Text {
  living = List.filled_by(people, at => "P{at}").filter(name => name != deceased)
  count = rng.between(1, 5)
  heirs = rng.sample(living, count).map(name => (name, rng.between(1, 1000)))
  total = heirs.sum(heir => heir.1)
  heirs.map(((name, weight)) => "{name}={weight}/{total}").join(" ")
}

// Returns an entry, and the command that records it. The giver usually owns where it begins.
pub fn draw_deal(edit rng: Rng, entries: [Entry?]) -> (Entry, Text) {
  offset = rng.below(deal_days)
  date = "{nth_day(offset)}"
  box = box_on(entries, offset)
  span = draw_span(edit rng, box)
  giver = if rng.chance(0.15) { "P{rng.below(people)}" } else { "{box.owner(span.start).holder}" }
  drawn = "P{rng.below(people)}"
  receiver = if drawn == giver { "Newcomer" } else { drawn }
  terms = "{span.text()} --from {giver} --to {receiver} --on {date}"
  match rng.below(5) {
    0 | 1 => (sold(span.text(), giver, receiver, date), "sell {terms}")
    2 | 3 => {
      last_day = "{nth_day(offset + rng.below(deal_days))}"
      (leased(span.text(), giver, receiver, date, last_day), "lease {terms} --through {last_day}")
    }
    else => {
      heirs = draw_heirs(edit rng, giver)
      (died(giver, heirs, date), "inherit --from {giver} {heirs} --on {date}")
    }
  }
}

// A few owners die in the last days, so that most deals come before their inheritances.
pub fn draw_bereaved_village(edit rng: Rng) -> Register {
  var history = Register.open(Opening { founders: shares_of(founders), first_day: nth_day(0) })
  for _ in 0..6 {
    offset = deal_days - 1 - rng.below(3)
    box = box_on(history.entries, offset)
    deceased = "{box.owner(draw_span(edit rng, box).start).holder}"
    death = died(deceased, draw_heirs(edit rng, deceased), "{nth_day(offset)}")
    if refusal(history.entries + [some(death)]) is none { _ = history.record(death) }
  }

  history
}
