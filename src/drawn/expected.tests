// Words what the box of deeds says as the commands should print it.
import ../deed_box { Broken, DeedBox, Span }
import ../entry { Entry }
import ../fraction { Fraction }
import ../helpers { nth_day, shares_of }
import ../wording

pub const founders = "P0=20+1/3 P1=27+2/3 P2=48 P0=100/7 P3=273+5/7"

// Every drawn deal is dated within this many days, so that deals often collide.
pub const deal_days = 10

pub fn box_on(entries: [Entry?], offset: Int, opening: Str = founders) -> DeedBox {
  deed_box.replayed(shares_of(opening), entries, nth_day(0).through(nth_day(offset)))
}

pub fn numbered(entries: [Entry?], number: Int) -> Entry {
  entries[number - 1] else panic("it's struck")
}

// Says why the last of these entries has to be refused, if it does.
pub fn refusal(entries: [Entry?]) -> Text? {
  _ = box_on(entries, deal_days) catch Broken(broken) {
    blamed = numbered(entries, broken.number)
    reason = "on {blamed.date()} {broken.reason}."
    if broken.number == entries.size { return reason }
    line = wording.entry_line(broken.number, blamed)
    return "it would undermine a later entry.\n  {line}\n  But with the new entry, {reason}"
  }

  none
}

// What the steward has to be told when the last of these entries is accepted.
pub fn receipt(entries: [Entry?]) -> List<Text> {
  earlier = box_on(entries[..entries.size - 1], deal_days)
  heading = wording.entry_line(entries.size, numbered(entries, entries.size))
  [heading] + box_on(entries, deal_days).moves_since(earlier)
}

pub fn dawn(offset: Int) -> Fraction { Fraction.whole(offset % 8 * 48) }

pub fn turns_on(box: DeedBox, offset: Int) -> List<Span> {
  whole_day = Span { start: dawn(offset), end: dawn(offset).plus(Fraction.whole(48)) }
  box.joined(whole_day, moment => {
    owner = box.owner(moment)
    (owner.holder, owner.number, box.lease(moment, nth_day(offset))?.number)
  })
}

pub fn seconds_since_dawn(offset: Int, moment: Fraction) -> Int {
  moment.minus(dawn(offset)).times(Fraction.whole(1800)).rounded_up() else panic("too late")
}

pub fn clock(seconds: Int) -> Text {
  parts = [(6 + seconds / 3600) % 24, seconds / 60 % 60, seconds % 60]
  parts.map(part => part.zero_pad(2)).join(":")
}

pub fn timetable(box: DeedBox, offset: Int, turns: [Span]) -> List<Text> {
  rows = turns.map(turn => {
    times = [turn.start, turn.end].map(moment => {
      seconds = seconds_since_dawn(offset, moment)
      clock(seconds).trim_suffix(":00") + if seconds >= 18 * 3600 { "+1" } else { "" }
    })

    "{times.join(" ")} {turn.text()} {box.story(turn.start, nth_day(offset))[0]}"
  })

  heading = "{nth_day(offset)}: rotation {offset / 8 + 1}, day {offset % 8 + 1}"
  [heading, "From Until Athars Holder Why"] + rows
}

pub fn lineage(box: DeedBox, offset: Int, span: Span) -> List<Text> {
  date = nth_day(offset)
  box.joined(span, moment => box.story(moment, date)).flat_map(part => {
    holder = box.lease(part.start, date)?.holder else box.owner(part.start).holder
    ["Athars {part.text()}, held by {holder} on {date}:"] + box.story(part.start, date)
  })
}
