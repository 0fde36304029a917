// What the steward records. Each entry takes effect as the water day of its date begins.
import time { Date }
import ./name { Name }
import ./stretch { Stretch }

pub data Sale { stretch: Stretch, seller: Name, buyer: Name, date: Date }
  where seller != buyer, "the seller and the buyer are the same person"

pub data Lease { stretch: Stretch, owner: Name, tenant: Name, date: Date, last_day: Date }
  where owner != tenant, "the owner and the tenant are the same person",
    not last_day.is_before(date), "the lease ends before it begins"

pub type Entry = sale(Sale) | lease(Lease)
