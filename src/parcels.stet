// The rotation, cut into parcels. All of a parcel has the same title and the same past.
part proofs/parcels

import ./acquisitions { Acquisitions }
import ./block_list { BlockList }
import ./fraction { Fraction, less }
import ./index_range { IndexRange }
import ./name { Name }
import ./ratio
import ./share { Share }
import ./stretch { Stretch, rotation_end }
import ./title { EntryNumber, Grant, Ownership, Title }

// `past_owners` begins with the founder.
pub data Parcel { stretch: Stretch, title: Title, past_owners: List<Ownership> = [] }

pub type Parcels { list: BlockList<Parcel>, acquisitions: Acquisitions }
  claim fill_rotation(@list.items)
  claim is_indexed(@list.items, @acquisitions)

// Every moment can be found by its present owner, and by the entry that gave it to them.
spec fn is_indexed(list: [Parcel], acquisitions: Acquisitions) -> Bool {
  opaque
  every parcel in list {
    every moment: Fraction {
      if parcel.stretch.covers(moment) { acquisitions.have(parcel.title.ownership, moment) }
    }
  }
}

// The parcels lie end to end, from the rotation's start to its end.
spec fn fill_rotation(list: [Parcel]) -> Bool {
  list.size > 0
    and list[0].stretch.start.is_zero()
    and list[list.size - 1].stretch.end == rotation_end
    and every i in 1..list.size { list[i - 1].stretch.end == list[i].stretch.start }
}

// The parcel that a moment of the rotation is in, for claims.
pub spec fn Parcels.parcel_at(self, moment: Fraction) -> Parcel {
  @list.items[index_at(@list.items, moment)]
}

pub spec fn Parcels.title_at(self, moment: Fraction) -> Title { @parcel_at(moment).title }

// Who owned a moment before its present owner, beginning with the founder.
pub spec fn Parcels.past_at(self, moment: Fraction) -> [Ownership] {
  @parcel_at(moment).past_owners
}

// The moment's past is as it was, followed by its previous owner if it has changed hands.
pub spec fn Parcels.remembers(
  self,
  before: Parcels,
  moment: Fraction,
  has_changed_hands: Bool,
) -> Bool {
  previous = before.title_at(moment).ownership
  @past_at(moment)
    == if has_changed_hands { before.past_at(moment) + [previous] } else { before.past_at(moment) }
}

spec fn index_at(list: [Parcel], moment: Fraction) -> Int {
  claim list.is_empty() or 0 <= result < list.size

  list.find_where(parcel => less(moment, parcel.stretch.end)) else 0
}

// Every moment of water is in exactly one parcel, and so has exactly one holder.
pub proof fn one_parcel_for_each_moment(parcels: Parcels, moment: Fraction) {
  require less(moment, rotation_end)

  spec list = parcels.list.items
  claim any parcel in list {
    parcel.stretch.covers(moment) and parcel.title == parcels.title_at(moment)
  }

  claim every i in 0..list.size {
    every j in 0..i {
      not (list[i].stretch.covers(moment) and list[j].stretch.covers(moment))
    }
  }

  locate(list, moment)
}

spec fn Parcel.is_founded_by(self, founder: Share) -> Bool {
  opaque
  @stretch.length().equals(founder.amount.value())
    and @title == Title { ownership: Ownership { owner: founder.name, entry: none } }
    and @past_owners.is_empty()
}

// Lays the founders' shares end to end. Returns none unless they fill the rotation exactly.
pub fn Parcels.founded(founders: [Share]) -> Parcels? {
  claim if result is some(parcels) {
    parcels.list.items.size == founders.size
      and every at, parcel in parcels.list.items { parcel.is_founded_by(founders[at]) }
  }

  var list = BlockList<Parcel>(), acquisitions = Acquisitions(), start = Fraction.whole(0)
  for done, founder in founders {
    // There's a parcel for each founder so far, and they lie end to end.
    invariant list.size == done and is_indexed(list.items, acquisitions)

    // Each parcel is its own founder's share.
    invariant every at, parcel in list.items { parcel.is_founded_by(founders[at]) }
    invariant if done == 0 {
      start.is_zero()
    } else {
      list.items[0].stretch.start.is_zero() and list.items[done - 1].stretch.end == start
    }

    invariant every i in 1..done { list.items[i - 1].stretch.end == list.items[i].stretch.start }

    stretch = try Stretch.of(start, start.plus(founder.amount))
    proof ratio.minus_undoes_plus(stretch.end.value(), start.value(), founder.amount.value())
    start = stretch.end
    ownership = Ownership { owner: founder.name, entry: none }
    acquisitions.add(ownership, stretch)
    list.insert(done, Parcel { stretch, title: Title { ownership } })
  }

  if list.size == 0 or start != rotation_end { none } else { Parcels { list, acquisitions } }
}

// Returns the parcels that share a moment with the stretch.
pub fn Parcels.overlapping(self, stretch: Stretch) -> List<read Parcel> {
  claim every moment: Fraction {
    if stretch.covers(moment) {
      any parcel in result { parcel.title == @title_at(moment) }
    }
  } by {
    prove @list.items[index_at(@list.items, moment)].stretch.covers(moment)
  }

  claim every moment: Fraction {
    every parcel in result {
      if parcel.stretch.covers(moment) { parcel.title == @title_at(moment) }
    }
  } by {
    locate(@list.items, moment)
  }

  (first, end) = @overlap(stretch)
  found = List.filled_by(end - first, at => @list.item(first + at))
  prove every i in first..end { found[i - first] == @list.items[i] }
  found
}

// Returns each unbroken stretch that the person owns, in order. `estate.are_holdings` shows that
// these are just the holdings that an inheritance has to divide.
pub fn Parcels.holdings_of(self, person: Name) -> List<Stretch> {
  claim stretch.are_apart(result)
  claim every moment: Fraction {
    (any owned in result { owned.covers(moment) })
      == (less(moment, rotation_end) and @title_at(moment).ownership.owner == person)
  }

  acquired = @acquisitions.of_owner(person)
  candidates = acquired.map(stretch => {
    (first, end) = @overlap(stretch)
    IndexRange { first, end }
  })

  prove every i, parcel in @list.items {
    if parcel.title.ownership.owner == person { index_range.includes(candidates, i) }
  } by {
    prove @acquisitions.have(parcel.title.ownership, parcel.stretch.start)
  }

  ranges = index_range.passing_among(candidates, at => @list.item(at).title.owner() == person)
  @stretches_of(ranges)
}

fn Parcels.stretches_of(self, ranges: [IndexRange]) -> List<Stretch> {
  proved require index_range.are_apart(ranges)

  claim stretch.are_apart(result)
  claim every moment: Fraction {
    (any each in result { each.covers(moment) })
      == (less(moment, rotation_end)
        and index_range.includes(ranges, index_at(@list.items, moment)))
  }

  stretches = ranges.map(range => @stretch_of(range))
  prove every j in 0..ranges.size {
    every i in 0..j { less(stretches[i].end, stretches[j].start) }
  } by {
    in_order(@list.items, ranges[i].end, ranges[j].first)
    gap = @list.items[ranges[i].end].stretch
    prove stretches[i].end == gap.start and less(gap.start, gap.end)
    prove not less(stretches[j].start, gap.end)
  }

  stretches
}

fn Parcels.stretch_of(self, range: IndexRange) -> Stretch {
  require range.first < range.end <= @list.size

  claim result.start == @list.items[range.first].stretch.start
  claim result.end == @list.items[range.end - 1].stretch.end
  claim every moment: Fraction {
    result.covers(moment)
      == (less(moment, rotation_end) and range.has(index_at(@list.items, moment)))
  } by {
    all_in_order(@list.items)
    locate(@list.items, moment)
    at = index_at(@list.items, moment)
    if less(moment, rotation_end) { prove (at < range.first) == less(moment, result.start) }
  }

  Stretch(@list.item(range.first).stretch.start, @list.item(range.end - 1).stretch.end)
}

// Returns the stretches whose ownership the entry granted, in the order that it granted them.
pub fn Parcels.granted_by(self, number: EntryNumber) -> [Stretch] {
  claim every moment: Fraction {
    if less(moment, rotation_end) and @title_at(moment).ownership.entry == number {
      any granted in result { granted.covers(moment) }
    }
  } by {
    locate(@list.items, moment)
  }

  @acquisitions.of_entry(number)
}

// A stretch whose parcels all look the same in some view of them.
pub data Run<View> { stretch: Stretch, seen: View }

// Cuts the stretch wherever the view of its parcels changes, and nowhere else.
pub fn Parcels.runs<View: Equal + Copy>(
  self,
  stretch: Stretch,
  view: fn(Parcel) -> View,
) -> List<Run<View>> {
  claim stretch.is_filled_by(result.map(run => run.stretch))
  claim every run in result {
    every moment: Fraction {
      if run.stretch.covers(moment) { view(@parcel_at(moment)) == run.seen }
    }
  }

  claim every i in 1..result.size { result[i - 1].seen != result[i].seen }

  (first, end) = @overlap(stretch)
  proof overlap_has_both_ends(self, stretch, first, end)
  var runs = List<Run<View>>(), from = first
  while from < end {
    decreases end - from
    invariant first <= from <= end and runs.is_empty() == (from == first)
    invariant if runs.last() is some(last) {
      runs[0].stretch.start == stretch.start
        and if from == end {
          last.stretch.end == stretch.end
        } else {
          last.stretch.end == @list.items[from].stretch.start
            and last.seen != view(@list.items[from])
        }
    }

    // The runs so far lie end to end, and neighbors differ.
    invariant every i in 1..runs.size {
      runs[i - 1].stretch.end == runs[i].stretch.start and runs[i - 1].seen != runs[i].seen
    }

    invariant every run in runs {
      every moment: Fraction {
        if run.stretch.covers(moment) { view(@parcel_at(moment)) == run.seen }
      }
    }

    seen = view(@list.item(from))
    var until = from + 1
    while until < end and view(@list.item(until)) == seen {
      decreases end - until
      invariant from < until <= end and every i in from..until { view(@list.items[i]) == seen }

      until += 1
    }

    part = Stretch(
      if from == first { stretch.start } else { @list.item(from).stretch.start },
      if until == end { stretch.end } else { @list.item(until).stretch.start },
    )
    prove every moment: Fraction {
      if part.covers(moment) { view(@parcel_at(moment)) == seen }
    } by {
      locate_between(@list.items, from, until, moment)
    }

    runs.push(Run { stretch: part, seen })
    from = until
  }

  runs
}

fn Parcels.overlap(self, stretch: Stretch) -> (Int, Int) {
  claim 0 <= result.0 <= @list.size and 0 <= result.1 <= @list.size
  claim every i, parcel in @list.items {
    (result.0 <= i < result.1) == parcel.stretch.overlaps(stretch)
  }

  var end = @count_ended_by(stretch.end)
  if end < @list.size and @list.item(end).stretch.start.is_below(stretch.end) { end += 1 }
  (@count_ended_by(stretch.start), end)
}

// Just the first `count` parcels end at or before the moment.
spec fn Parcels.have_ended_by(self, count: Int, moment: Fraction) -> Bool {
  0 <= count <= @list.size
    and every i, parcel in @list.items { (i >= count) == less(moment, parcel.stretch.end) }
}

fn Parcels.count_ended_by(self, moment: Fraction) -> Int {
  claim @have_ended_by(result, moment)

  proof all_in_order(@list.items)
  count = @list.partition_point(parcel => not moment.is_below(parcel.stretch.end))
  prove count == 0 or not less(moment, @list.items[count - 1].stretch.end)
  count
}

// Changes the title to exactly this stretch.
pub fn Parcels.grant(edit self, stretch: Stretch, grant: Grant) {
  claim every moment: Fraction {
    if less(moment, rotation_end) {
      was = (old self).title_at(moment)
      @title_at(moment) == if stretch.covers(moment) { was.after(grant) } else { was }
    }
  }

  claim every moment: Fraction {
    if less(moment, rotation_end) {
      @remembers(old self, moment, stretch.covers(moment) and grant is :ownership(_))
    }
  }

  first = @cut_at(stretch.start)
  end = @cut_at(stretch.end)
  spec before = @list.items
  proof just_these_are_inside(before, first, end, stretch)

  if grant is :ownership(ownership) { @acquisitions.add(ownership, stretch) }
  for at in first..end {
    invariant have_accepted(@list.items, before, first, at, grant)

    @list.change(at, (edit parcel) => parcel.accept(grant))
  }

  proof grant_is_exact(before, @list.items, first, end, stretch, grant)
}

// No boundary has moved, and just the parcels from `first` up to `end` have a new title.
spec fn have_accepted(
  list: [Parcel],
  before: [Parcel],
  first: Int,
  end: Int,
  grant: Grant,
) -> Bool {
  list.size == before.size and every i, parcel in list {
    if first <= i < end { parcel.has_accepted(before[i], grant) } else { parcel == before[i] }
  }
}

spec fn Parcel.has_accepted(self, before: Parcel, grant: Grant) -> Bool {
  passed_on = before.past_owners + [before.title.ownership]
  @stretch == before.stretch
    and @title == before.title.after(grant)
    and @past_owners == if grant is :ownership(_) { passed_on } else { before.past_owners }
}

fn Parcel.accept(edit self, grant: Grant) {
  claim @has_accepted(old self, grant)

  match grant {
    :ownership(ownership) => @past_owners.push(replace(edit @title.ownership, ownership))
    :tenancy(tenancy) => @title.latest_tenancy = tenancy
  }
}

spec fn Parcels.is_cut_at(self, moment: Fraction) -> Bool {
  every parcel in @list.items { not parcel.stretch.straddles(moment) }
}

// Splits the parcel that `cut` is inside, if there is one. No moment's title or past changes.
// Returns how many parcels come before the cut.
fn Parcels.cut_at(edit self, cut: Fraction) -> Int {
  claim @is_cut_at(cut) and @have_ended_by(result, cut)
  claim every moment: Fraction {
    every count: Int {
      if less(moment, cut) and (old self).have_ended_by(count, moment) {
        @have_ended_by(count, moment)
      }
    }
  }

  claim every moment: Fraction {
    if (old self).is_cut_at(moment) { @is_cut_at(moment) }
  }

  claim every moment: Fraction {
    if less(moment, rotation_end) {
      @title_at(moment) == (old self).title_at(moment)
        and @past_at(moment) == (old self).past_at(moment)
    }
  }

  at = @count_ended_by(cut)
  if at == @list.size or not @list.item(at).stretch.start.is_below(cut) { return at }

  earlier = Stretch(@list.item(at).stretch.start, cut)
  later = Parcel { ..@list.item(at), stretch: Stretch(cut, @list.item(at).stretch.end) }
  @list.change(at, (edit parcel) => parcel.stretch = earlier)
  @list.insert(at + 1, later)
  proof split_is_sound(old self, @list.items, at, cut)
  proof split_changes_no_moment(old self, self, at, cut)
  at + 1
}
