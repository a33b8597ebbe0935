import ./drawing { Width, is_set, widths_that_fit }
import ./samples { hex, sample_note }
import ./vecnote { decode, encode }

test "the lanes of a register, worked by hand" {
  note = sample_note()
  expect note.lanes() == [0x54_3210, 0xba_9876, 0x89ab_cdef_fedc, 0x0123_4567]
  expect note.lane(2) == 0x89ab_cdef_fedc
  expect Note.from_lanes(note.layout, note.lanes()) == note
}

test "writing a lane that crosses the middle changes both halves" {
  var note = sample_note()
  note.set_lane(2, 0x1122_3344_5566)
  expect note.register == U128 { high: 0x0123_4567_1122_3344, low: 0x5566_ba98_7654_3210 }
}

test "a lane that the layout doesn't have is rejected" {
  var note = sample_note()
  lane = each(-1, 4, 128, Int.max_value())
  expect note.lane(lane) fails Problem.no_such_lane(lane)
  expect note.set_lane(lane, 0) fails Problem.no_such_lane(lane)
  expect note == sample_note()
}

test "a value that's too large is rejected, and changes nothing" {
  var note = sample_note()
  expect note.set_lane(1, 0x100_0000) fails :value_too_large(1)
  expect note == sample_note()
  expect Note.from_lanes(Layout([64, 1]), [u64.max_value(), 2]) fails :value_too_large(1)
}

test "each of 128 lanes is named when it's the first with a value that's too large" {
  lane = each(0..128)
  layout = Layout(List.filled(128, 1))
  var note = Note { register: u128.zero, layout }
  expect note.set_lane(lane, 2) fails Problem.value_too_large(lane)

  values = List.filled_by(128, other => if other < lane { u64(1) } else { 2 })
  expect Note.from_lanes(layout, values) fails Problem.value_too_large(lane)
}

test "a note needs one value for each lane" {
  expect Note.from_lanes(Layout([8, 8]), [1]) fails :wrong_value_count(2)
  expect Note.from_lanes(Layout([8, 8]), [1, 2, 3]) fails :wrong_value_count(2)
  expect Note.from_lanes(Layout([]), [0]) fails :wrong_value_count(0)
  expect Note.from_lanes(Layout([1, 1, 1]), [2]) fails :wrong_value_count(3)
}

test "a note that's made from lanes has zeros above the last one" {
  expect Note.from_lanes(Layout([4, 8]), [0xa, 0xbc]).register == U128 { low: 0xbca }
}

test "lanes match a model that reads a bit at a time" (register: U128, drawn: List<Width>) {
  widths = widths_that_fit(drawn)
  var note = Note { register, layout: Layout(widths) }, start = 0
  for lane, width in widths {
    var expected = u64(0)
    for k in 0..width {
      if is_set(register, start + k) { expected |= u64(1) << k }
    }

    expect note.lane(lane) == expected
    note.set_lane(lane, expected)
    expect note.register == register
    start += width
  }
}

test "redacting a lane that crosses the middle clears it in both halves" {
  var note = sample_note()
  note.redact(LaneMask([2]))
  expect note.register == U128 { high: 0x0123_4567_0000_0000, low: 0x0000_ba98_7654_3210 }
}

test "redaction clears the bits above the last lane" {
  var note = Note { register: u128.max_value, layout: Layout([48, 48]) }
  note.redact(LaneMask([0]))
  expect note.register == U128 { high: 0x0000_0000_ffff_ffff, low: 0xffff_0000_0000_0000 }
  note.redact(LaneMask([0, 1]))
  expect note.register == u128.zero
}

test "a rejected redaction and a write to a lane both keep the bits above the last lane" {
  var note = decode("{hex}:24,24")
  expect note.redact(LaneMask([2])) fails :no_such_lane(2)
  expect encode(note) == "{hex}:24,24"
  note.set_lane(0, 1)
  expect encode(note) == "0123456789abcdeffedcba9876000001:24,24"
}

test "a note that was cut from 64,64 to 6 shares none of lane 0" {
  var note = decode("{hex}:6")
  note.redact(LaneMask([0]))
  expect encode(note) == "00000000000000000000000000000000:6"
}

test "each of 128 lanes can be redacted" {
  lane = each(0..128)
  var note = Note { register: u128.max_value, layout: Layout(List.filled(128, 1)) }
  note.redact(LaneMask([lane]))
  expect note.register.bit_not() == U128 { low: 1 }.shl(lane)
}

test "a mask for another layout is rejected, and changes nothing" {
  var note = sample_note()
  expect note.redact(LaneMask([0, 4, 9])) fails :no_such_lane(4)
  expect note.redact(LaneMask([127])) fails :no_such_lane(127)
  expect note == sample_note()
}

test "redaction matches a model that goes a bit at a time" (
  register: U128,
  drawn: List<Width>,
  choices: U128,
) {
  widths = widths_that_fit(drawn)
  var picked = List<Int>(), is_hidden = List<Bool>()
  for lane, width in widths {
    if is_set(choices, lane) { picked.push(lane) }
    is_hidden.grow_by(width, is_set(choices, lane))
  }

  is_hidden.grow_to(128, true)
  var note = Note { register, layout: Layout(widths) }
  note.redact(LaneMask(picked))
  for k in 0..128 {
    expect is_set(note.register, k) == (is_set(register, k) and not is_hidden[k])
  }
}
