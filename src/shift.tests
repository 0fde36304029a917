import ./entry { Entry }
import ./helpers { died, joining, register_with, respelling, sold }
import ./register { Correction }
import ./wording

fn moves(correction: Correction, entries: [Entry]) -> List<Text> {
  var now = register_with(entries)
  now.correct(correction)
  between(register_with(entries), now).map(wording.shift_line)
}

fn respelling_moves(change: Respelling, entries: [Entry]) -> List<Text> {
  var now = register_with(entries)
  now.respell(change)
  of_respelling(change, register_with(entries), now).map(wording.shift_line)
}

test "an inheritance that's dated past another is compared with itself, in either direction" {
  aishas = died("Aisha", "Amal=1/2 Said=1/2", "2027-03-01")
  early = died("Salim", "Zahra=1/2 Aisha=1/2", "2027-02-01")
  late = died("Salim", "Zahra=1/2 Badr=1/2", "2027-04-01")
  expect moves(:replace(1, late), [early, aishas]) == [
    "  In entry 2, athars 217..242 now pass to Amal, not to Said.",
    "  In entry 1, athars 50..100 now pass to Badr, not to Aisha.",
  ]
  expect moves(:replace(1, early), [late, aishas]) == [
    "  In entry 1, athars 50..100 now pass to Aisha, not to Badr.",
    "  In entry 2, athars 217..242 now pass to Said, not to Amal.",
  ]
}

test "striking a sale moves water in an inheritance of the same date" {
  expect moves(:strike([1]), [
    sold("0..10", "Salim", "Hamad", "2027-02-01"),
    died("Salim", "Zahra=1/2 Badr=1/2", "2027-02-01"),
  ]) == ["  In entry 2, athars 50..55 now pass to Badr, not to Zahra."]
}

test "water that only leaves or joins an inheritance by a correction isn't a move" {
  sale = sold("0..100", "Salim", "Hamad", "2027-02-01")
  death = died("Salim", "Zahra=1", "2027-02-01")
  expect moves(:replace(1, death), [sale]).is_empty()
  expect moves(:replace(1, sale), [death]).is_empty()
  expect moves(:replace(1, died("Aisha", "Badr=1", "2027-02-01")), [death]).is_empty()
  expect moves(:strike([1]), [death]).is_empty()
}

test "an heir's new spelling is a move with --corrects, but not with respell" {
  death = died("Salim", "zahra=1/2 Badr=1/2", "2027-02-01")
  expect respelling_moves(each(respelling("zahra", "Zahra"), joining("zahra", "Aisha")), [death])
    .is_empty()
  expect respelling_moves(respelling("Salim", "Salem"), [death]).is_empty()
  expect moves(:replace(1, died("Salim", "Zahra=1/2 Badr=1/2", "2027-02-01")), [death])
    == ["  In entry 1, athars 0..50 now pass to Zahra, not to zahra."]
}

test "joining two founders moves water between heirs, even if no entry is reworded" {
  join = each(joining("Aisha", "Salim"), joining("Salim", "Aisha"))
  expect respelling_moves(join, [
    died("Salim", "Zahra=1/2 Badr=1/2", "2027-02-01"),
    died("Zahra", "Amal=1/2 Said=1/2", "2027-03-01"),
  ])
    == [
      "  In entry 1, athars 50..100 now pass to Zahra, not to Badr.",
      "  In entry 2, athars 25..50 now pass to Amal, not to Said.",
    ]
}

test "joining an heir to a neighbor moves water only in their own estate" {
  expect respelling_moves(joining("Aysha", "Aisha"), [
    died("Salim", "Zahra=1/2 Aysha=1/2", "2027-02-01"),
    died("Aisha", "Amal=1/2 Said=1/2", "2027-03-01"),
  ]) == ["  In entry 2, athars 217..242 now pass to Said, not to Amal."]
}
