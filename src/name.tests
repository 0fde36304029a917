import ./helpers { named }

test "a name may be in any script, but has to be fit to print" {
  expect "{named("سالم بن علي")}" == "سالم بن علي"
  expect Name.read(each("", " Ali", "Ali ", "A\nli", "A\tli", "A\u{1b}li", "A\u{2028}li")) is none
  expect not named("A\u{202e}li").is_safe_to_print()
}

expect named("Salim bin Ali").key() == named("salim  Bin ali").key()
expect named("Salim").key() != named("Salima").key()

expect named("Rene\u{301} Hamad\u{200c}").spelled_out() == "Rene<U+0301> Hamad<U+200C>"
expect named("René سَالِم").spelled_out() == "René سَالِم"
