part of parcels

proof fn locate(list: [Parcel], moment: Fraction) {
  require fill_rotation(list)

  claim every i in 0..list.size {
    list[i].stretch.covers(moment) == (less(moment, rotation_end) and i == index_at(list, moment))
  }

  all_in_order(list)
}

proof fn all_in_order(list: [Parcel]) {
  require fill_rotation(list)

  claim every j in 0..list.size {
    every i in 0..j { not less(list[j].stretch.start, list[i].stretch.end) }
  } by {
    in_order(list, i, j)
  }
}

proof fn in_order(list: [Parcel], i: Int, j: Int) {
  require fill_rotation(list), 0 <= i < j < list.size
  decreases j

  claim not less(list[j].stretch.start, list[i].stretch.end)

  if i < j - 1 { in_order(list, i, j - 1) }
}

proof fn overlap_has_both_ends(parcels: Parcels, stretch: Stretch, first: Int, end: Int) {
  require 0 <= first <= parcels.list.size, 0 <= end <= parcels.list.size
  require every i, parcel in parcels.list.items {
    (first <= i < end) == parcel.stretch.overlaps(stretch)
  }

  claim first < end
  claim not less(stretch.start, parcels.list.items[first].stretch.start)
  claim not less(parcels.list.items[end - 1].stretch.end, stretch.end)

  prove parcels.list.items[index_at(parcels.list.items, stretch.start)].stretch.overlaps(stretch)

  if end < parcels.list.size {
    next = parcels.list.items[end].stretch
    prove less(stretch.start, next.end)
  }
}

proof fn locate_between(list: [Parcel], from: Int, until: Int, moment: Fraction) {
  require fill_rotation(list), 0 <= from < until <= list.size
  require not less(moment, list[from].stretch.start), less(moment, list[until - 1].stretch.end)

  claim from <= index_at(list, moment) < until

  all_in_order(list)
}

// Once both ends of a stretch are cut, the parcels between the cuts are the ones inside it.
proof fn just_these_are_inside(list: [Parcel], first: Int, end: Int, stretch: Stretch) {
  require every i, parcel in list {
    not parcel.stretch.straddles(stretch.start)
      and not parcel.stretch.straddles(stretch.end)
      and (i >= first) == less(stretch.start, parcel.stretch.end)
      and (i >= end) == less(stretch.end, parcel.stretch.end)
  }

  claim are_inside(list, first, end, stretch)
}

spec fn are_inside(list: [Parcel], first: Int, end: Int, stretch: Stretch) -> Bool {
  every i, parcel in list {
    every moment: Fraction {
      if parcel.stretch.covers(moment) { (first <= i < end) == stretch.covers(moment) }
    }
  }
}

// If just the parcels inside a stretch accept a grant, it changes just the stretch's moments.
proof fn grant_is_exact(
  before: [Parcel],
  after: [Parcel],
  first: Int,
  end: Int,
  stretch: Stretch,
  grant: Grant,
) {
  require fill_rotation(before), are_inside(before, first, end, stretch)
  require have_accepted(after, before, first, end, grant)

  claim fill_rotation(after)
  claim every moment: Fraction {
    if less(moment, rotation_end) {
      was = before[index_at(before, moment)]
      now = after[index_at(after, moment)]
      if stretch.covers(moment) { now.has_accepted(was, grant) } else { now == was }
    }
  } by {
    locate(before, moment)
    index = index_at(before, moment)
    prove (first <= index < end) == stretch.covers(moment)
  }
}

// `after` is `before` with the parcel at this position cut in two.
spec fn is_split(before: [Parcel], after: [Parcel], at: Int, cut: Fraction) -> Bool {
  0 <= at < before.size
    and before[at].stretch.straddles(cut)
    and after.size == before.size + 1
    and after[at].stretch.start == before[at].stretch.start
    and after[at].stretch.end == cut
    and after[at + 1].stretch.start == cut
    and after[at + 1].stretch.end == before[at].stretch.end
    and every i, parcel in after {
      if at <= i <= at + 1 {
        parcel.title == before[at].title and parcel.past_owners == before[at].past_owners
      } else {
        parcel == before[if i < at { i } else { i - 1 }]
      }
    }
}

// After a split, all that Parcels claims is true again.
proof fn split_is_sound(before: Parcels, after: [Parcel], at: Int, cut: Fraction) {
  require is_split(before.list.items, after, at, cut)

  claim fill_rotation(after) and is_indexed(after, before.acquisitions)

  prove every i, parcel in after {
    every moment: Fraction {
      if parcel.stretch.covers(moment) { before.acquisitions.have(parcel.title.ownership, moment) }
    }
  } by {
    whole = before.list.items[if i <= at { i } else { i - 1 }]
    prove whole.stretch.covers(moment) and whole.title == parcel.title
  }
}

// Each moment keeps its title and its past, and the earlier cuts stay where they were.
proof fn split_changes_no_moment(before: Parcels, after: Parcels, at: Int, cut: Fraction) {
  require is_split(before.list.items, after.list.items, at, cut)

  claim every moment: Fraction {
    if before.is_cut_at(moment) { after.is_cut_at(moment) }
  } by {
    prove not before.list.items[at].stretch.straddles(moment)
  }

  claim every moment: Fraction {
    if less(moment, rotation_end) {
      after.title_at(moment) == before.title_at(moment)
        and after.past_at(moment) == before.past_at(moment)
    }
  } by {
    locate(before.list.items, moment)
    locate(after.list.items, moment)
    was = index_at(before.list.items, moment)
    now = if was < at or (was == at and less(moment, cut)) { was } else { was + 1 }
    prove after.list.items[now].stretch.covers(moment)
  }

  claim every moment: Fraction {
    every count: Int {
      if less(moment, cut) and before.have_ended_by(count, moment) {
        after.have_ended_by(count, moment)
      }
    }
  } by {
    prove less(moment, before.list.items[at].stretch.end) and count <= at
  }
}
