test "bit i picks lane i" {
  mask = LaneMask([127, 0, 64, 63, 0])
  expect mask.bits == U128 { high: 0x8000_0000_0000_0001, low: 0x8000_0000_0000_0001 }
  expect mask.picks(64) and not mask.picks(1)
  expect not mask.picks(-1) and not mask.picks(128)
  expect LaneMask([]).bits == u128.zero
}

test "a lane that no layout could have is rejected" {
  lane = each(-1, 128)
  expect LaneMask([0, lane]) fails Problem.no_such_lane(lane)
}
