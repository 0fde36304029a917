part of parcels

proof fn locate(list: [Parcel], moment: Fraction) {
  require fill_rotation(list)

  claim every i in 0..list.size {
    list[i].stretch.covers(moment) == (less(moment, rotation_end) and i == index_at(list, moment))
  }

  all_in_order(list)
}

proof fn all_in_order(list: [Parcel]) {
  require fill_rotation(list)

  claim every j in 0..list.size {
    every i in 0..j { not less(list[j].stretch.start, list[i].stretch.end) }
  } by {
    in_order(list, i, j)
  }
}

proof fn in_order(list: [Parcel], i: Int, j: Int) {
  require fill_rotation(list), 0 <= i < j < list.size
  decreases j

  claim not less(list[j].stretch.start, list[i].stretch.end)

  if i < j - 1 { in_order(list, i, j - 1) }
}

proof fn overlap_has_both_ends(parcels: Parcels, stretch: Stretch, first: Int, end: Int) {
  require 0 <= first <= parcels.list.size, 0 <= end <= parcels.list.size
  require every i, parcel in parcels.list.items {
    (first <= i < end) == parcel.stretch.overlaps(stretch)
  }

  claim first < end
  claim not less(stretch.start, parcels.list.items[first].stretch.start)
  claim not less(parcels.list.items[end - 1].stretch.end, stretch.end)

  prove parcels.list.items[index_at(parcels.list.items, stretch.start)].stretch.overlaps(stretch)

  if end < parcels.list.size {
    next = parcels.list.items[end].stretch
    prove less(stretch.start, next.end)
  }
}

proof fn locate_between(list: [Parcel], from: Int, until: Int, moment: Fraction) {
  require fill_rotation(list), 0 <= from < until <= list.size
  require not less(moment, list[from].stretch.start), less(moment, list[until - 1].stretch.end)

  claim from <= index_at(list, moment) < until

  all_in_order(list)
}

// A piece that neither end of a stretch cuts through is wholly inside it, or wholly outside.
proof fn inside_or_outside(piece: Stretch, stretch: Stretch, moment: Fraction) {
  require piece.covers(moment), not piece.straddles(stretch.start), not piece.straddles(stretch.end)

  claim stretch.covers(moment) == piece.overlaps(stretch)
}
