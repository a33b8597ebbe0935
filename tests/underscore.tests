// A note may have an underscore between its register's two halves.

import u128 { U128 }
import vecnote { Problem, decode, encode }
import ../drawing { Width, widths_that_fit }
import ../samples { hex, split_hex }

test "a note with the underscore has the same lanes, and is written without it" {
  note = decode("{each(split_hex, split_hex.upper_ascii())}:24,24,48,32")
  expect note.lanes() == [0x54_3210, 0xba_9876, 0x89ab_cdef_fedc, 0x0123_4567]
  expect encode(note) == "{hex}:24,24,48,32"
  expect decode("{split_hex}:").lanes() == []
  expect encode(decode("{split_hex}:")) == "{hex}:"
}

test "any note is the same with the underscore" (register: U128, drawn: List<Width>) {
  list = widths_that_fit(drawn).map(width => "{width}").join(",")
  expect decode("{register.high.hex(16)}_{register.low.hex(16)}:{list}")
    == decode("{register.hex(32)}:{list}")
}

test "an underscore anywhere else in the hex, or a second one, is rejected with its position" {
  expect decode("01234567_89abcdeffedcba9876543210:64") fails :bad_hex(8)
  expect decode("0123456789abcdef__fedcba9876543210:64") fails :bad_hex(17)
  expect decode("0123456789abcdeff_edcba9876543210:64") fails :bad_hex(17)
  expect decode("{hex}_:64") fails :bad_hex(32)

  digits = each(hex, split_hex)
  for at in 0..=digits.size {
    if at != 16 {
      expect decode("{digits[..at]}_{digits[at..]}:64") fails Problem.bad_hex(at)
    }
  }
}

test "too few digits, no colon or too many digits are counted with the underscore" {
  expect decode("0123456789abcdef_fedcba987654321:64") fails :bad_hex(32)
  expect decode("{split_hex}0:64") fails :bad_hex(33)
  for size in 0..=33 { expect decode(split_hex[..size]) fails Problem.bad_hex(size) }
}

test "every byte that isn't a hex digit is rejected with its position, on either side" {
  for at in 0..33 {
    if at == 16 { continue }
    for byte in 0..256 {
      var text = concat([split_hex, ":64"])
      text[at] = u8(byte)
      if "0123456789abcdefABCDEF".bytes.has(u8(byte)) {
        expect encode(decode(text)).bytes == text.lower_ascii().replace("_", "")
      } else {
        expect decode(text) fails Problem.bad_hex(at)
      }
    }
  }
}

test "the widths start at position 34, and have no underscores of their own" {
  expect decode("{split_hex}:64;64") fails :bad_layout(36)
  expect decode("{hex}:64;64") fails :bad_layout(35)
  expect decode("{split_hex}:48,48,48") fails :too_wide(2)
  expect decode("{split_hex}:_64") fails :bad_layout(34)
  expect decode("{split_hex}:6_4") fails :bad_layout(35)
  expect decode("{split_hex}:64,") fails :bad_layout(37)
}
