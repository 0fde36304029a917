// What the steward records. Each entry takes effect as the water day of its date begins.
import cli
import json { Json }
import time { Date }
import ./fraction { Fraction }
import ./name { Name, Respelling }
import ./share { Share }
import ./stretch { Stretch }

pub data Sale { stretch: Stretch, seller: Name, buyer: Name, date: Date }
  where seller != buyer, "the seller and the buyer are the same person"

pub data Lease { stretch: Stretch, owner: Name, tenant: Name, date: Date, last_day: Date }
  where owner != tenant, "the owner and the tenant are the same person",
    not last_day.is_before(date), "the lease ends before it begins"

pub data Inheritance { deceased: Name, heirs: List<Share>, date: Date }
  where share.total(heirs) == Fraction.whole(1), "the heirs' shares have to add up to 1",
    Set.of(heirs.map(heir => heir.name)).size == heirs.size, "an heir is named twice",
    not heirs.any(heir => heir.name == deceased), "the deceased can't be an heir"

pub type Entry = sale(Sale) | lease(Lease) | inheritance(Inheritance)

pub Entry is Json { tag = :member("kind") }

pub Sale is cli.Cli {
  stretch as "STRETCH", seller as "--from SELLER", buyer as "--to BUYER", date as "--on DATE"
}

pub Lease is cli.Cli {
  stretch as "STRETCH", owner as "--from OWNER", tenant as "--to TENANT"
  date as "--on DATE", last_day as "--through DATE"
}

pub Inheritance is cli.Cli {
  deceased as "--from DECEASED", heirs as "HEIR=FRACTION", date as "--on DATE"
}

pub fn Entry.date(self) -> Date {
  // The replay's claims go by this date too, so it's pinned down here.
  claim if self is :sale(sale) { result == sale.date }
  claim if self is :lease(lease) { result == lease.date }
  claim if self is :inheritance(inheritance) { result == inheritance.date }

  match self {
    :sale(sale) => sale.date
    :lease(lease) => lease.date
    :inheritance(inheritance) => inheritance.date
  }
}

pub spec fn Entry.names(self, person: Name) -> Bool {
  match self {
    :sale(sale) => person == sale.seller or person == sale.buyer
    :lease(lease) => person == lease.owner or person == lease.tenant
    :inheritance(inheritance) => person == inheritance.deceased
      or any heir in inheritance.heirs { person == heir.name }
  }
}

pub fn Entry.people(self) -> List<Name> {
  claim every person: Name { result.has(person) == @names(person) }

  match self {
    :sale(sale) => [sale.seller, sale.buyer]
    :lease(lease) => [lease.owner, lease.tenant]
    :inheritance(inheritance) => [inheritance.deceased] + inheritance.heirs.map(heir => heir.name)
  }
}

// No entry can name one person twice, so one that has both spellings can't be respelled.
pub fn Entry.has_both(self, respelling: Respelling) -> Bool {
  claim result == (@names(respelling.from) and @names(respelling.to))

  @people().has(respelling.from) and @people().has(respelling.to)
}

pub fn Entry.respelled(self, respelling: Respelling) -> Entry {
  claim result.is_respelled(self, respelling)

  match self {
    :sale(sale) => :sale(Sale {
      ..sale,
      seller: respelling.apply(sale.seller),
      buyer: respelling.apply(sale.buyer),
    })
    :lease(lease) => :lease(Lease {
      ..lease,
      owner: respelling.apply(lease.owner),
      tenant: respelling.apply(lease.tenant),
    })
    :inheritance(inheritance) => :inheritance(Inheritance {
      ..inheritance,
      deceased: respelling.apply(inheritance.deceased),
      heirs: share.respelled(inheritance.heirs, respelling),
    })
  }
}

// This is the same deal as `was`, and only the respelled name differs.
pub spec fn Entry.is_respelled(self, was: Entry, respelling: Respelling) -> Bool {
  @date() == was.date() and match was {
    :sale(sale) => self is :sale(now)
      and now.stretch == sale.stretch
      and now.seller == respelling.apply(sale.seller)
      and now.buyer == respelling.apply(sale.buyer)
    :lease(lease) => self is :lease(now)
      and now.stretch == lease.stretch
      and now.last_day == lease.last_day
      and now.owner == respelling.apply(lease.owner)
      and now.tenant == respelling.apply(lease.tenant)
    :inheritance(inheritance) => self is :inheritance(now)
      and now.deceased == respelling.apply(inheritance.deceased)
      and share.are_respelled(now.heirs, inheritance.heirs, respelling)
  }
}
