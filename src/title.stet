// Who has the right to some water, and by which entry.
import time { Date }
import ./name { Name }

// Entries are numbered from 1, in the order that they were recorded.
pub type EntryNumber = Int where it >= 1

// A founder's has no entry.
pub data Ownership { owner: Name, entry: EntryNumber? }

pub data Tenancy { tenant: Name, last_day: Date, entry: EntryNumber }

// A lease lies on top of the ownership, and lapses by its date alone. So nothing has to be recorded
// for the water to return.
pub data Title { ownership: Ownership, latest_tenancy: Tenancy? = none }

pub fn Title.owner(self) -> read Name { @ownership.owner }

pub fn Title.tenancy_on(self, date: Date) -> Tenancy? {
  tenancy = try @latest_tenancy
  if date.is_after(tenancy.last_day) { none } else { tenancy }
}

// Leaves out a lease that has lapsed.
pub fn Title.as_of(self, date: Date) -> Title {
  claim result.ownership == @ownership
  claim if @latest_tenancy is some(lease) and date.day_number() <= lease.last_day.day_number() {
    result.latest_tenancy == lease
  } else {
    result.latest_tenancy is none
  }

  Title { ownership: @ownership, latest_tenancy: @tenancy_on(date) }
}

// Returns who gets the water.
pub fn Title.holder_on(self, date: Date) -> Name {
  // The tenant has the water through the lease's last day, and then it returns to its owner.
  claim if @latest_tenancy is some(lease) and date.day_number() <= lease.last_day.day_number() {
    result == lease.tenant
  } else {
    result == @ownership.owner
  }

  if @tenancy_on(date) is some(tenancy) { tenancy.tenant } else { @owner() }
}

pub type Grant = ownership(Ownership) | tenancy(Tenancy)

pub spec fn Title.after(self, grant: Grant) -> Title {
  match grant {
    :ownership(ownership) => Title { ..self, ownership }
    :tenancy(tenancy) => Title { ..self, latest_tenancy: tenancy }
  }
}
