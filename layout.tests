test "each lane starts where the one before it ends" {
  layout = Layout([24, 24, 48, 32])
  expect layout.lane_count == 4 and layout.widths() == [24, 24, 48, 32]
  expect layout.field(0) == Field { start: 0, width: 24 }
  expect layout.field(2) == Field { start: 48, width: 48 }
  expect layout.field(3) == Field { start: 96, width: 32 }
}

test "a layout may fill the register, part of it, or none of it" {
  expect Layout([64, 64]).lane_count == 2
  expect Layout(List.filled(128, 1)).lane_count == 128
  expect Layout([48, 48]).lane_count == 2
  expect Layout([]).lane_count == 0
}

test "a width outside 1 to 64 is rejected with its lane" {
  expect Layout([8, each(0, 65, -1, Int.max_value(), Int.min_value()), 8]) fails :bad_width(1)
}

test "a layout of more than 128 bits is rejected with the first lane that doesn't fit" {
  expect Layout([64, 64, 1]) fails :too_wide(2)
  expect Layout([48, 48, 48, 48, 0]) fails :too_wide(2)
  expect Layout(List.filled(129, 1)) fails :too_wide(128)
}

test "a lane that's rejected leaves the layout as it was, and one that fits can still be added" {
  var layout = Layout([64, 60])
  expect layout.add_lane(5) fails :too_wide(2)
  expect layout.widths() == [64, 60]
  expect layout.add_lane(0) fails :bad_width(2)
  expect layout.widths() == [64, 60]
  layout.add_lane(4)
  expect layout == Layout([64, 60, 4])
}
