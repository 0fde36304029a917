// Lets tests write values as the steward would type them.
import time { Date }
import unicode
import ./entry { Entry, Inheritance, Lease, Sale }
import ./name { Name, Respelling }
import ./register { Opening, Register }
import ./share { Share }
import ./stretch { Stretch }

pub fn named(text: Str) -> Name { Name.read(text) else panic("not a name") }
pub fn athars(text: Str) -> Stretch { Stretch.read(text) else panic("not a stretch") }
pub fn day(text: Str) -> Date { Date.parse(text) else panic("not a date") }

// Counts from the first day of 2027.
pub fn nth_day(offset: Int) -> Date { day("2027-01-01").plus_days(offset) else panic("not a date") }

pub fn shares_of(text: Str) -> List<Share> {
  text.words().map(word => Share.read(word) else panic("not a share"))
}

pub fn sold(stretch: Str, seller: Str, buyer: Str, date: Str) -> Entry {
  :sale(Sale {
    stretch: athars(stretch),
    seller: named(seller),
    buyer: named(buyer),
    date: day(date),
  })
}

pub fn leased(stretch: Str, owner: Str, tenant: Str, date: Str, last_day: Str) -> Entry {
  :lease(Lease {
    stretch: athars(stretch),
    owner: named(owner),
    tenant: named(tenant),
    date: day(date),
    last_day: day(last_day),
  })
}

pub fn died(deceased: Str, heirs: Str, date: Str) -> Entry {
  :inheritance(Inheritance { deceased: named(deceased), heirs: shares_of(heirs), date: day(date) })
}

pub fn respelling(from: Str, to: Str) -> Respelling {
  Respelling { from: named(from), to: named(to), is_join: false }
}

pub fn joining(from: Str, to: Str) -> Respelling {
  Respelling { from: named(from), to: named(to), is_join: true }
}

// Salim has athars 0..100 and Aisha the rest, from the first day of 2027.
pub fn register_with(entries: [Entry]) -> Register {
  var history = Register.open(Opening {
    founders: shares_of("Salim=100 Aisha=284"),
    first_day: day("2027-01-01"),
  })

  for each in entries { _ = history.record(each) }
  history
}

pub fn chars_with(property: Str) -> List<Char> {
  ranges = unicode.property_ranges(property) else panic("not a property")
  var chars = List<Char>()
  for at in 0..ranges.size by 2 {
    for code in ranges[at]..=ranges[at + 1] {
      chars.push(Char.of(u32(code)) else panic("not a character"))
    }
  }

  chars
}

// Every character that README.md says can't be seen.
pub fn unseen_chars() -> List<Char> {
  var chars = chars_with("Default_Ignorable_Code_Point") + chars_with("Format")
  chars.append("\u{2800}\u{fff9}\u{fffa}\u{fffb}\u{fffc}\u{1d159}".char_list())
  Set.of(chars).keys()
}
