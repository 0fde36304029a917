part of shift

proof fn tells_of_histories(
  shifts: [Shift],
  number: EntryNumber,
  was: Register,
  now: Register,
  before: Parcels,
  after: Parcels,
) {
  require is_inheritance(was, number), is_inheritance(now, number)
  require identical(was.parcels_after(number), some(before))
  require identical(now.parcels_after(number), some(after))
  require tell_all(shifts, number, before, after)
  require every shift in shifts {
    shift.inheritance == number and shift.is_true_of(before, after)
  }

  claim account_for(shifts, number, was, now)
  claim every shift in shifts { shift.has_happened(was, now) }
}

proof fn both_still_tell(first: [Shift], second: [Shift], was: Register, now: Register) {
  claim every number: EntryNumber {
    if account_for(first, number, was, now) or account_for(second, number, was, now) {
      account_for(first + second, number, was, now)
    }
  }
}
