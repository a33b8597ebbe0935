import u128 { U128 }
import ./samples { sample_note }

const sample_text = "0123456789abcdeffedcba9876543210:24,24,48,32"

test "the format, worked by hand" { expect encode(sample_note()) == sample_text }

test "a register always takes 32 digits, and a layout may have no lanes" {
  expect encode(Note { register: U128 { low: 0xa }, layout: Layout([]) })
    == "0000000000000000000000000000000a:"
  expect encode(Note.from_lanes(Layout([4, 64]), [1, 2])) == "00000000000000000000000000000021:4,64"
}
