part of register

proof fn due_are_first(register: Register, order: [EntryNumber], count: Int, day: Int) {
  require 0 <= count <= order.size
  require every at, number in order { (at < count) == (register.day_of(number) <= day) }
  decreases order.size

  claim order.filter(number => register.day_of(number) <= day) == order[..count]

  if order.size > 0 {
    due_are_first(register, order[..order.size - 1], min(count, order.size - 1), day)
  }
}
