import ./drawing { is_set }

fn mark_of(mask: LaneMask) -> Text {
  var mark = ""
  add_mark(edit mark, mask)
  mark
}

test "a mark lists the picked lanes in rising order, and is left out if there are none" {
  expect mark_of(LaneMask([2])) == " blanked 2"
  expect mark_of(LaneMask([127, 10, 0, 64, 9])) == " blanked 0,9,10,64,127"
  expect mark_of(LaneMask([])) == ""
}

test "each lane's mark reads back, and so does the longest" {
  for lane in 0..128 {
    expect split_mark("note blanked {lane}") == ("note", LaneMask([lane]))
  }

  all = List.filled_by(128, lane => "{lane}").join(",")
  expect split_mark("note blanked {all}") == ("note", LaneMask { bits: u128.max_value })
}

test "any mark that's written reads back" (mask: LaneMask) {
  lanes = List.filled_by(128, lane => lane).filter(lane => is_set(mask.bits, lane))
  list = lanes.map(lane => "{lane}").join(",")
  expect mark_of(mask) == if lanes.is_empty() { "" } else { " blanked {list}" }
  expect split_mark("note{mark_of(mask)}") == ("note", mask)
}

test "a list that's spelled any other way is left in the note" {
  list = each("", "1,0", "1,1", "01", "+1", "-0", "-1", "1,", ",1", "0,,1", "0, 1", "1,x", "128")
  expect split_mark("note blanked {list}") == ("note blanked {list}", LaneMask([]))
}

test "anything else that isn't exactly a mark is left in the note" {
  ending = each(
    " blanked",
    "blanked 1",
    "  blanked 1",
    "\tblanked 1",
    " blanked  1",
    " blanked\t1",
    " Blanked 1",
    " blanked 1 ; key",
    " blanked 0 blanked 1",
    " blanked {"9".repeat(40)}",
  )

  expect split_mark("note{ending}") == ("note{ending}", LaneMask([]))
}
