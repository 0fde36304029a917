import ./entry { Entry }
import ./helpers { died, register_with, sold }
import ./register { Correction }
import ./wording

fn moves(correction: Correction, entries: [Entry]) -> List<Text> {
  var now = register_with(entries)
  now.correct(correction)
  between(register_with(entries), now).map(wording.shift_line)
}

test "an inheritance that's dated past another is compared with itself, in either direction" {
  aishas = died("Aisha", "Amal=1/2 Said=1/2", "2027-03-01")
  early = died("Salim", "Zahra=1/2 Aisha=1/2", "2027-02-01")
  late = died("Salim", "Zahra=1/2 Badr=1/2", "2027-04-01")
  expect moves(:replace(1, late), [early, aishas]) == [
    "  In entry 2, athars 217..242 now pass to Amal, not to Said.",
    "  In entry 1, athars 50..100 now pass to Badr, not to Aisha.",
  ]
  expect moves(:replace(1, early), [late, aishas]) == [
    "  In entry 1, athars 50..100 now pass to Aisha, not to Badr.",
    "  In entry 2, athars 217..242 now pass to Said, not to Amal.",
  ]
}

test "striking a sale moves water in an inheritance of the same date" {
  expect moves(:strike([1]), [
    sold("0..10", "Salim", "Hamad", "2027-02-01"),
    died("Salim", "Zahra=1/2 Badr=1/2", "2027-02-01"),
  ]) == ["  In entry 2, athars 50..55 now pass to Badr, not to Zahra."]
}

test "water that only leaves or joins an inheritance by a correction isn't a move" {
  sale = sold("0..100", "Salim", "Hamad", "2027-02-01")
  death = died("Salim", "Zahra=1", "2027-02-01")
  expect moves(:replace(1, death), [sale]).is_empty()
  expect moves(:replace(1, sale), [death]).is_empty()
  expect moves(:replace(1, died("Aisha", "Badr=1", "2027-02-01")), [death]).is_empty()
  expect moves(:strike([1]), [death]).is_empty()
}
