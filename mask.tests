test "bit i picks lane i" {
  mask = LaneMask([127, 0, 64, 63, 0])
  expect mask.bits == U128 { high: 0x8000_0000_0000_0001, low: 0x8000_0000_0000_0001 }
  expect mask.picks(64) and not mask.picks(1)
  expect not mask.picks(-1) and not mask.picks(128)
  expect LaneMask([]).bits == u128.zero
}

test "a lane that no layout could have is rejected" {
  lane = each(-1, 128)
  expect LaneMask([0, lane]) fails Problem.no_such_lane(lane)
  expect LaneMask([lane, 200, -5]) fails Problem.no_such_lane(lane)
}

test "the search for a picked lane may start anywhere" {
  mask = LaneMask([2, 64, 127])
  expect mask.first_from(each(Int.min_value(), -1, 0, 2)) == 2
  expect mask.first_from(3) == 64 and mask.first_from(65) == 127
  expect mask.first_from(each(128, 129, Int.max_value())) is none
  expect LaneMask([2]).first_from(129) is none
}
