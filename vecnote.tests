// Writing a note as text, and reading it back.

import ./drawing { Width, hex_of, widths_that_fit }
import ./samples { hex, sample_note, sample_text, split_hex }

test "the format, worked by hand" { expect encode(sample_note()) == sample_text }

test "a register always takes 32 digits, and a layout may have no lanes" {
  expect encode(Note { register: U128 { low: 0xa }, layout: Layout([]) })
    == "0000000000000000000000000000000a:"
  expect encode(Note.from_lanes(Layout([4, 64]), [1, 2])) == "00000000000000000000000000000021:4,64"
}

test "upper-case hex, leading zeros in a width, and an empty layout are accepted" {
  expect decode("0123456789ABCDEFfedcba9876543210:024,24,0048,32") == sample_note()
  expect decode("{hex}:").layout == Layout([])
}

test "a note with the underscore has the same lanes, and is written without it" {
  note = decode("{each(split_hex, split_hex.upper_ascii())}:24,24,48,32")
  expect note.lanes() == [0x54_3210, 0xba_9876, 0x89ab_cdef_fedc, 0x0123_4567]
  expect encode(note) == "{hex}:24,24,48,32"
  expect decode("{split_hex}:").lanes() == []
  expect encode(decode("{split_hex}:")) == "{hex}:"
}

test "any note is the same with the underscore" (register: U128, drawn: List<Width>) {
  list = widths_that_fit(drawn).map(width => "{width}").join(",")
  expect decode("{hex_of(register, "_")}:{list}") == decode("{register.hex(32)}:{list}")
}

test "every byte that isn't a hex digit is rejected with its position" {
  digits = each(hex, split_hex)
  for at, digit in digits.bytes {
    if digit == '_' { continue }
    for byte in 0..256 {
      var text = concat([digits, ":24,24,48,32"])
      text[at] = u8(byte)
      if "0123456789abcdefABCDEF".bytes.has(u8(byte)) {
        expect encode(decode(text)).bytes == text.lower_ascii().replace("_", "")
      } else if at == 16 and byte == '_' {
        // An underscore may be here, but it has taken a digit's place, so the colon comes early.
        expect decode(text) fails :bad_hex(32)
      } else {
        expect decode(text) fails Problem.bad_hex(at)
      }
    }
  }
}

test "hex that's too short or too long is rejected with its position" {
  for size in 0..=32 {
    expect decode(sample_text[..size]) fails Problem.bad_hex(size)
  }

  expect decode("abc:8") fails :bad_hex(3)
  expect decode("0{sample_text}") fails :bad_hex(32)
  expect decode("0x{sample_text}") fails :bad_hex(1)
  expect decode("01é{sample_text}") fails :bad_hex(2)
}

test "too few digits, no colon or too many digits are counted with the underscore" {
  expect decode("0123456789abcdef_fedcba987654321:64") fails :bad_hex(32)
  expect decode("{split_hex}0:64") fails :bad_hex(33)
  for size in 0..=33 { expect decode(split_hex[..size]) fails Problem.bad_hex(size) }
}

test "an underscore anywhere else in the hex, or a second one, is rejected with its position" {
  expect decode("01234567_89abcdeffedcba9876543210:64") fails :bad_hex(8)
  expect decode("0123456789abcdef__fedcba9876543210:64") fails :bad_hex(17)
  expect decode("0123456789abcdeff_edcba9876543210:64") fails :bad_hex(17)
  expect decode("{hex}_:64") fails :bad_hex(32)

  digits = each(hex, split_hex)
  for at in 0..=digits.size {
    if at != 16 {
      expect decode("{digits[..at]}_{digits[at..]}:64") fails Problem.bad_hex(at)
    }
  }
}

test "a malformed list of widths is rejected with its position" {
  expect decode("{hex}:,8") fails :bad_layout(33)
  expect decode("{hex}:-8") fails :bad_layout(33)
  expect decode("{hex}:8;8") fails :bad_layout(34)
  expect decode("{hex}:8\n") fails :bad_layout(34)
  expect decode("{hex}:8,,8") fails :bad_layout(35)
  expect decode("{hex}:8, 8") fails :bad_layout(35)
  expect decode("{hex}:8,") fails :bad_layout(35)
  expect decode("{hex}:24,24,48;32") fails :bad_layout(41)
  expect decode("{hex}:{"1,".repeat(128)}") fails :bad_layout(289)
  expect decode("{hex}:{"0".repeat(70_000)}8;") fails :bad_layout(70_034)
}

test "after an underscore the widths start at position 34, and they have none of their own" {
  expect decode("{split_hex}:64;64") fails :bad_layout(36)
  expect decode("{hex}:64;64") fails :bad_layout(35)
  expect decode("{split_hex}:48,48,48") fails :too_wide(2)
  expect decode("{split_hex}:_64") fails :bad_layout(34)
  expect decode("{split_hex}:6_4") fails :bad_layout(35)
  expect decode("{split_hex}:64,") fails :bad_layout(37)
}

test "a lane that's wrong is named before a stray character that follows it" {
  expect decode("{hex}:48,48,48{each(";32", " ", "\n", ",;")}") fails :too_wide(2)
  expect decode("{hex}:8,65;") fails :bad_width(1)
  expect decode("{hex}:8,0,;") fails :bad_width(1)

  // A zero may be the start of a good width, as in 08, so here it's the x that's wrong.
  expect decode("{hex}:8,0x10") fails :bad_layout(36)
}

// A slow reader that splits the list at its commas, and returns the first thing that's wrong.
fn first_problem_by_model(list: Str) -> Problem? {
  if list == "" { return none }
  var at = 33, total = 0
  for lane, item in list.split(',').list() {
    digits = item[..item.bytes.find_where(byte => not byte.is_digit()) else item.size]
    width = digits.to_int() else 0
    is_number = digits != "" and digits == item
    if width > 64 or (is_number and width == 0) { return :bad_width(lane) }
    if total + width > 128 { return :too_wide(lane) }
    if not is_number { return :bad_layout(at + digits.size) }
    at += item.size + 1
    total += width
  }

  none
}

test "every short list of widths gets the answer that a slow reader gives" {
  start = each("", "24,24,48,", "64,60,", "64,64", "1,".repeat(126))
  var endings: List<Text> = [""]
  for _ in 0..=5 {
    for ending in endings {
      list = start + ending
      if first_problem_by_model(list) is some(problem) {
        expect decode("{hex}:{list}") fails problem
      } else {
        expect decode("{hex}:{list}") succeeds
      }
    }

    endings = endings.flat_map(ending => ["0", "4", "6", ",", ";"].map(next => ending + next))
  }
}

test "widths that don't make a layout are rejected with the first wrong lane" {
  expect decode("{hex}:8,{each("0", "65", "640", "9".repeat(40))},8") fails :bad_width(1)
  expect decode("{hex}:48,48,48,0") fails :too_wide(2)
  expect decode("{hex}:{"1,".repeat(128)}1") fails :too_wide(128)
}

test "decoding undoes encoding" (register: U128, drawn: List<Width>) {
  note = Note { register, layout: Layout(widths_that_fit(drawn)) }
  expect decode(encode(note)) == note
}

test "the longest note reads back" {
  note = Note { register: u128.max_value, layout: Layout(List.filled(128, 1)) }
  expect encode(note).size == 288 and decode(encode(note)) == note
}
