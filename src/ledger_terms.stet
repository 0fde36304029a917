// The terms that the ledger's claims are written in. None of this runs.
part of ledger

// Everyone in the entry is alive, and whoever gives the water has it to give.
pub spec fn Ledger.allows(self, entry: Entry) -> Bool {
  opaque
  (every person: Name {
    if entry.names(person) { not @deaths.has(person) }
  })
    and match entry {
      :sale(sale) => @holds(sale.seller, sale.stretch, sale.date)
      :lease(lease) => @holds(lease.owner, lease.stretch, lease.date)
      :inheritance(inheritance) => owns_any(@parcels, inheritance.deceased)
    }
}

// This is how things stand once the entry has taken effect, if they stood as `before`.
pub spec fn Ledger.follows(self, before: Ledger, entry: Entry, number: EntryNumber) -> Bool {
  opaque
  (every person: Name {
    @deaths.get(person)
      == if entry is :inheritance(inheritance) and inheritance.deceased == person {
        some(number)
      } else {
        before.deaths.get(person)
      }
  })
    and keeps_lineage(before.parcels, @parcels)
    and match entry {
      :sale(sale) => is_sold(before.parcels, @parcels, sale, number)
      :lease(lease) => is_leased(before.parcels, @parcels, lease, number)
      :inheritance(inheritance) => is_inherited(before.parcels, @parcels, inheritance, number)
    }
}

// The obstacle is about this entry, and all that it says is true.
pub spec fn Ledger.is_stopped_by(self, entry: Entry, obstacle: Obstacle) -> Bool {
  opaque
  if obstacle is :has_died(person, inheritance) {
    return entry.names(person) and @deaths.get(person) == inheritance
  }

  match entry {
    :sale(sale) => @is_in_the_way(obstacle, sale.seller, sale.stretch, sale.date)
    :lease(lease) => @is_in_the_way(obstacle, lease.owner, lease.stretch, lease.date)
    :inheritance(inheritance) => obstacle == :owns_nothing(inheritance.deceased)
      and not owns_any(@parcels, inheritance.deceased)
  }
}

// The person is the owner, and any lease ended before this date.
spec fn is_free_for(title: Title, person: Name, date: Date) -> Bool {
  title.ownership.owner == person
    and if title.latest_tenancy is some(lease) {
      lease.last_day.day_number() < date.day_number()
    } else {
      true
    }
}

spec fn Ledger.holds(self, person: Name, stretch: Stretch, date: Date) -> Bool {
  every moment: Fraction {
    if stretch.covers(moment) { is_free_for(@parcels.title_at(moment), person, date) }
  }
}

// The obstacle names some of the stretch, and says who really owns that part, or who has leased it.
spec fn Ledger.is_in_the_way(
  self,
  obstacle: Obstacle,
  giver: Name,
  stretch: Stretch,
  date: Date,
) -> Bool {
  match obstacle {
    :not_owner(claimant, part, actual) => claimant == giver
      and actual.owner != giver
      and every moment: Fraction {
        if part.covers(moment) {
          stretch.covers(moment) and @parcels.title_at(moment).ownership == actual
        }
      }
    :leased_out(part, tenancy) => date.day_number() <= tenancy.last_day.day_number()
      and every moment: Fraction {
        if part.covers(moment) {
          stretch.covers(moment) and @parcels.title_at(moment).latest_tenancy == tenancy
        }
      }
    :has_died(_, _) | :owns_nothing(_) => false
  }
}

// The buyer owns the stretch by this entry, and nothing else has changed.
spec fn is_sold(before: Parcels, after: Parcels, sale: Sale, entry: EntryNumber) -> Bool {
  every moment: Fraction {
    was = before.title_at(moment)
    sold = Title { ..was, ownership: Ownership { owner: sale.buyer, entry } }
    if less(moment, rotation_end) {
      after.title_at(moment) == if sale.stretch.covers(moment) { sold } else { was }
    }
  }
}

// The tenant has the stretch by this entry, and nothing else has changed.
spec fn is_leased(before: Parcels, after: Parcels, lease: Lease, entry: EntryNumber) -> Bool {
  every moment: Fraction {
    was = before.title_at(moment)
    leased = Title {
      ..was,
      latest_tenancy: Tenancy { tenant: lease.tenant, last_day: lease.last_day, entry },
    }

    if less(moment, rotation_end) {
      after.title_at(moment) == if lease.stretch.covers(moment) { leased } else { was }
    }
  }
}

spec fn is_inherited(
  before: Parcels,
  after: Parcels,
  inheritance: Inheritance,
  entry: EntryNumber,
) -> Bool {
  deceased = inheritance.deceased
  heirs_get_their_shares = every stretch: Stretch {
    if is_holding(before, deceased, stretch) {
      is_shared_out(after, stretch, inheritance.heirs, entry)
    }
  }

  only_heirs_gain = every moment: Fraction {
    if owns(before, deceased, moment) {
      any heir in inheritance.heirs { owns(after, heir.name, moment) }
    } else if less(moment, rotation_end) {
      after.title_at(moment) == before.title_at(moment)
    }
  }

  heirs_get_their_shares
    and only_heirs_gain
    and not owns_any(after, deceased)
    and has_same_leases(before, after)
}

// Whatever someone else owned, or a tenant still had on this date, is as it was.
spec fn spares_others(before: Ledger, after: Ledger, giver: Name, date: Date) -> Bool {
  every moment: Fraction {
    if less(moment, rotation_end)
        and not is_free_for(before.parcels.title_at(moment), giver, date) {
      after.parcels.title_at(moment) == before.parcels.title_at(moment)
    }
  }
}

spec fn has_same_leases(before: Parcels, after: Parcels) -> Bool {
  every moment: Fraction {
    if less(moment, rotation_end) {
      after.title_at(moment).latest_tenancy == before.title_at(moment).latest_tenancy
    }
  }
}

// Wherever the water has a new owner, the previous one joins its past. No other past changes.
spec fn keeps_lineage(before: Parcels, after: Parcels) -> Bool {
  every moment: Fraction {
    has_changed_hands = after.title_at(moment).ownership != before.title_at(moment).ownership
    if less(moment, rotation_end) { after.remembers(before, moment, has_changed_hands) }
  }
}
