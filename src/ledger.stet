// The rules for each kind of entry. A Ledger is how things stand after some entries, which have to
// be applied in the order of their dates.
part ledger_terms

import time { Date }
import ./entry { Entry, Inheritance, Lease, Sale }
import ./estate { is_holding, is_shared_out, owns, owns_any }
import ./fraction { Fraction, less }
import ./name { Name }
import ./parcels { Parcels }
import ./share { Share }
import ./stretch { Stretch, rotation_end }
import ./title { EntryNumber, Ownership, Tenancy, Title }

pub type Ledger { pub readonly parcels: Parcels, deaths: Map<Name, EntryNumber> = Map() }

// Why an entry can't be applied.
pub type Obstacle =
  | not_owner(claimant: Name, stretch: Stretch, actual: Ownership)
  | leased_out(stretch: Stretch, tenancy: Tenancy)
  | has_died(person: Name, inheritance: EntryNumber)
  | owns_nothing(person: Name)

// Returns none unless the founders' shares fill the rotation exactly.
pub fn Ledger.founded(founders: [Share]) -> Ledger? {
  claim if result is some(ledger) {
    identical(some(ledger.parcels), Parcels.founded(founders)) and ledger.deaths.is_empty()
  }

  Ledger { parcels: try Parcels.founded(founders) }
}

// Returns the person's inheritance, if they've died.
pub fn Ledger.death_of(self, person: Name) -> EntryNumber? { @deaths.get(person) }

pub fn Ledger.apply(edit self, entry: Entry, number: EntryNumber) {
  claim succeeds == (old self).allows(entry)
  claim if succeeds { @follows(old self, entry, number) }
  claim if fails obstacle {
    identical(self, old self) and (old self).is_stopped_by(entry, obstacle)
  }

  for person in entry.people() {
    if @deaths.get(person) is some(inheritance) { fail Obstacle.has_died(person, inheritance) }
  }

  match entry {
    :sale(sale) => @sell(sale, number)
    :lease(lease) => @lease(lease, number)
    :inheritance(inheritance) => @inherit(inheritance, number)
  }
}

// What `apply` makes of a copy, which is how a claim can call it.
pub fn Ledger.after(self, entry: Entry, number: EntryNumber) -> Ledger? {
  var next = copy self
  next.apply(entry, number) catch _ { return none }
  next
}

fn Ledger.sell(edit self, sale: Sale, number: EntryNumber) {
  claim if succeeds { is_sold(old @parcels, @parcels, sale, number) }
  claim keeps_lineage(old @parcels, @parcels)
  claim if fails obstacle {
    identical(self, old self) and @is_in_the_way(obstacle, sale.seller, sale.stretch, sale.date)
  }

  // A sale goes through exactly when the seller holds all of the time.
  claim succeeds == (old self).holds(sale.seller, sale.stretch, sale.date)

  // Nobody but the seller loses anything by it.
  claim spares_others(old self, self, sale.seller, sale.date)

  @check_holds(sale.seller, sale.stretch, sale.date)
  @parcels.grant(sale.stretch, :ownership(Ownership { owner: sale.buyer, entry: number }))
}

fn Ledger.lease(edit self, lease: Lease, number: EntryNumber) {
  claim if succeeds { is_leased(old @parcels, @parcels, lease, number) }
  claim keeps_lineage(old @parcels, @parcels)
  claim if fails obstacle {
    identical(self, old self) and @is_in_the_way(obstacle, lease.owner, lease.stretch, lease.date)
  }

  // A lease goes through exactly when the owner holds all of the time.
  claim succeeds == (old self).holds(lease.owner, lease.stretch, lease.date)

  // Nobody but the owner loses anything by it.
  claim spares_others(old self, self, lease.owner, lease.date)

  @check_holds(lease.owner, lease.stretch, lease.date)
  granted = Tenancy { tenant: lease.tenant, last_day: lease.last_day, entry: number }
  @parcels.grant(lease.stretch, :tenancy(granted))
}

fn Ledger.check_holds(self, person: Name, stretch: Stretch, date: Date) {
  claim succeeds == @holds(person, stretch, date)
  claim if fails obstacle { @is_in_the_way(obstacle, person, stretch, date) }

  for parcel in @parcels.overlapping(stretch) {
    part = parcel.stretch.clipped_to(stretch)
    prove every moment: Fraction {
      if part.covers(moment) {
        stretch.covers(moment) and @parcels.title_at(moment) == parcel.title
      }
    }

    if parcel.title.owner() != person {
      fail Obstacle.not_owner(person, part, parcel.title.ownership)
    }

    if parcel.title.tenancy_on(date) is some(tenancy) { fail Obstacle.leased_out(part, tenancy) }
  }
}

// Each unbroken stretch of the estate is divided by itself, so every heir gets a part of each.
fn Ledger.inherit(edit self, inheritance: Inheritance, number: EntryNumber) {
  // An inheritance goes through exactly when there's some water to leave.
  claim succeeds == owns_any(old @parcels, inheritance.deceased)

  claim if succeeds { is_inherited(old @parcels, @parcels, inheritance, number) }
  claim keeps_lineage(old @parcels, @parcels)
  claim every person: Name {
    @deaths.get(person)
      == if succeeds and person == inheritance.deceased {
        some(number)
      } else {
        (old @deaths).get(person)
      }
  }

  claim if fails obstacle {
    identical(self, old self) and obstacle == :owns_nothing(inheritance.deceased)
  }

  // No tenant is turned out by an owner's death, and no lease is prolonged.
  claim has_same_leases(old @parcels, @parcels)

  holdings = @parcels.holdings_of(inheritance.deceased)
  proof estate.are_holdings(@parcels, inheritance.deceased, holdings)
  if holdings.is_empty() { fail Obstacle.owns_nothing(inheritance.deceased) }

  prove holdings[0].covers(holdings[0].start)
  for at, holding in holdings {
    invariant has_same_leases(old @parcels, @parcels)
    invariant every i in 0..at {
      is_shared_out(@parcels, holdings[i], inheritance.heirs, number)
    }

    invariant every moment: Fraction {
      if any done in holdings[..at] { done.covers(moment) } {
        any heir in inheritance.heirs { owns(@parcels, heir.name, moment) }
      } else if less(moment, rotation_end) {
        @parcels.title_at(moment) == (old @parcels).title_at(moment)
      }
    }

    invariant keeps_lineage(old @parcels, @parcels)

    prove every moment: Fraction {
      if holding.covers(moment) {
        owns(old @parcels, inheritance.deceased, moment)
          and @parcels.title_at(moment) == (old @parcels).title_at(moment)
      }
    }

    spec before = @parcels
    estate.divide(edit @parcels, holding, inheritance.heirs, number)
    prove every i in 0..at {
      is_shared_out(@parcels, holdings[i], inheritance.heirs, number)
    } by {
      prove not less(holding.start, holdings[i].end)
      estate.stays_shared_out(before, @parcels, holdings[i], inheritance.heirs, number)
    }
  }

  @deaths[inheritance.deceased] = number
}
