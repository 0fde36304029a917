part of shift

proof fn both_still_tell(first: [Shift], second: [Shift], was: Register, now: Register) {
  claim every number: EntryNumber {
    if account_for(first, number, was, now) or account_for(second, number, was, now) {
      account_for(first + second, number, was, now)
    }
  }
}
