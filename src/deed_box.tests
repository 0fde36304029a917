// A slow, plain model of the register, written from README.md and NOTES.md. It keeps a box of deeds
// and searches them for each moment. It shares only fractions, names and entries with the program.
import time { Date }
import ./entry { Entry }
import ./fraction { Fraction }
import ./name { Name }
import ./share { Share }

pub data Span { start: Fraction, end: Fraction }

pub fn Span.has(self, moment: Fraction) -> Bool {
  not moment.is_below(@start) and moment.is_below(@end)
}

pub fn Span.text(self) -> Text { "{@start}..{@end}" }

// A founder's deed has the number 0, and only a lease has a last day.
pub data Deed { span: Span, holder: Name, number: Int, how: Text, last_day: Date? = none }

pub data DeedBox { deeds: List<Deed> = [], deaths: List<(Name, Int)> = [] }

// The entry that doesn't hold, and why, given that the last entry is the new one.
pub data Broken { number: Int, reason: Text }

// Takes the entries a day at a time, through this one. A struck entry is none.
pub fn replayed(founders: [Share], entries: [Entry?], days: [Date]) -> DeedBox {
  var box = DeedBox {}
  box.hand_out(
    Span { start: Fraction.whole(0), end: Fraction.whole(1) },
    founders,
    0,
    "founding share",
  )
  for day in days {
    for at, each in entries {
      if each is some(entry) and entry.date() == day { box.take_entry(entry, at + 1, entries.size) }
    }
  }

  box
}

fn DeedBox.hand_out(edit self, whole: Span, shares: [Share], number: Int, how: Str) {
  length = whole.end.minus(whole.start)
  var given = Fraction.whole(0)
  for share in shares {
    start = whole.start.plus(length.times(given))
    given = given.plus(share.amount)
    span = Span { start, end: whole.start.plus(length.times(given)) }
    @deeds.push(Deed { span, holder: share.name, number, how })
  }
}

fn DeedBox.take_entry(edit self, entry: Entry, number: Int, newest: Int) {
  people: List<Name> = match entry {
    :sale(sale) => [sale.seller, sale.buyer]
    :lease(lease) => [lease.owner, lease.tenant]
    :inheritance(will) => [will.deceased] + will.heirs.map(heir => heir.name)
  }

  for person in people {
    if @deaths.first_where(death => death.0 == person) is some(death) {
      fail Broken { number, reason: "{person} has already died ({cited(death.1, newest)})" }
    }
  }

  dated = "on {entry.date()} (entry {number})"
  match entry {
    :sale(sale) => {
      span = Span { start: sale.stretch.start, end: sale.stretch.end }
      @check_free(span, sale.seller, sale.date, number, newest)
      @deeds.push(Deed {
        span,
        holder: sale.buyer,
        number,
        how: "bought from {sale.seller} {dated}",
      })
    }
    :lease(lease) => {
      span = Span { start: lease.stretch.start, end: lease.stretch.end }
      @check_free(span, lease.owner, lease.date, number, newest)
      how = "leased through {lease.last_day}"
      @deeds.push(Deed { span, holder: lease.tenant, number, how, last_day: lease.last_day })
    }
    :inheritance(will) => {
      estate = @joined(rotation(), moment => @owner(moment).holder == will.deceased)
        .filter(span => @owner(span.start).holder == will.deceased)
      if estate.is_empty() {
        fail Broken { number, reason: "{will.deceased} owns no water" }
      }

      for span in estate {
        @hand_out(span, will.heirs, number, "inherited from {will.deceased} {dated}")
      }

      @deaths.push((will.deceased, number))
    }
  }
}

fn DeedBox.check_free(self, span: Span, giver: Name, date: Date, number: Int, newest: Int) {
  for cell in @cells(span) {
    owner = @owner(cell.start)
    if owner.holder != giver {
      whose = "{owner.holder} ({cited(owner.number, newest)})"
      fail Broken { number, reason: "athars {cell.text()} belong to {whose}, not to {giver}" }
    }

    if @lease(cell.start, date) is some(lease) and lease.last_day is some(last_day) {
      terms = "{lease.holder} through {last_day} ({cited(lease.number, newest)})"
      fail Broken { number, reason: "athars {cell.text()} are leased to {terms}" }
    }
  }
}

fn cited(number: Int, newest: Int) -> Text {
  if number == 0 {
    "founding share"
  } else if number == newest {
    "the new entry"
  } else {
    "entry {number}"
  }
}

pub fn rotation() -> Span { Span { start: Fraction.whole(0), end: Fraction.whole(384) } }

// Cuts the span wherever any deed begins or ends.
pub fn DeedBox.cells(self, span: Span) -> List<Span> {
  var cuts: List<Fraction> = [span.start, span.end]
  for deed in @deeds {
    for cut in [deed.span.start, deed.span.end] {
      if span.has(cut) { cuts.push_unique(cut) }
    }
  }

  cuts.sort_with((a, b) => a.is_below(b))
  List.filled_by(cuts.size - 1, at => Span { start: cuts[at], end: cuts[at + 1] })
}

// Joins the neighboring cells of which the same is said.
pub fn DeedBox.joined<T: Equal>(self, span: Span, said_of: fn(Fraction) -> T) -> List<Span> {
  cells = @cells(span)
  cells
    .chunks_by(cell => said_of(cell.start))
    .map(run => Span { start: run[0].start, end: run[run.size - 1].end })
}

// The deeds of a moment's owners, newest first.
pub fn DeedBox.owners(self, moment: Fraction) -> List<Deed> {
  @deeds.filter(deed => deed.last_day is none and deed.span.has(moment)).reversed()
}

pub fn DeedBox.owner(self, moment: Fraction) -> Deed { @owners(moment)[0] }

pub fn DeedBox.lease(self, moment: Fraction, date: Date) -> Deed? {
  running =
    @deeds.filter(deed => deed.last_day is some(last) and date <= last and deed.span.has(moment))
  expect running.size <= 1
  running.first()
}

// Says who has a moment and why, and then who owned it before, a line for each.
pub fn DeedBox.story(self, moment: Fraction, date: Date) -> List<Text> {
  owners = @owners(moment).map(deed => "{deed.holder} {deed.how}")
  lease = @lease(moment, date) else return owners
  var why = "{lease.how}, then back to {@owner(moment).holder} (entry {lease.number})"
  for (deceased, number) in @deaths {
    if deceased == lease.holder { why.add("; the tenant has died (entry {number})") }
  }

  ["{lease.holder} {why}"] + owners
}

fn DeedBox.heir(self, inheritance: Int, moment: Fraction) -> Name? {
  @deeds.first_where(deed => deed.number == inheritance and deed.span.has(moment))?.holder
}

// Says what each inheritance gave to one heir in the `earlier` box, and gives to another in this.
pub fn DeedBox.moves_since(self, earlier: DeedBox) -> List<Text> {
  var lines = List<Text>()
  for (_, number) in @deaths {
    if not earlier.deaths.any(death => death.1 == number) { continue }
    both = DeedBox { deeds: (earlier.deeds + @deeds).filter(deed => deed.number == number) }
    for span in both.joined(rotation(), at => (earlier.heir(number, at), @heir(number, at))) {
      was = earlier.heir(number, span.start) else continue
      now = @heir(number, span.start) else continue
      if was != now {
        lines.push("In entry {number}, athars {span.text()} now pass to {now}, not to {was}.")
      }
    }
  }

  lines
}
