import ./drawing { Width, is_set, widths_that_fit }
import ./samples { hex, sample_note, sample_text }

test "the format, worked by hand" { expect encode(sample_note()) == sample_text }

test "a register always takes 32 digits, and a layout may have no lanes" {
  expect encode(Note { register: U128 { low: 0xa }, layout: Layout([]) })
    == "0000000000000000000000000000000a:"
  expect encode(Note.from_lanes(Layout([4, 64]), [1, 2])) == "00000000000000000000000000000021:4,64"
}

test "upper-case hex, leading zeros in a width, and an empty layout are accepted" {
  expect decode("0123456789ABCDEFfedcba9876543210:024,24,0048,32") == sample_note()
  expect decode("{hex}:").layout == Layout([])
}

test "every byte that isn't a hex digit is rejected with its position" {
  for at in 0..32 {
    for byte in 0..256 {
      var text = copy sample_text.bytes
      text[at] = u8(byte)
      if "0123456789abcdefABCDEF".bytes.has(u8(byte)) {
        expect encode(decode(text)).bytes == text.lower_ascii()
      } else if at == 16 and byte == '_' {
        // An underscore may be here, but it has taken a digit's place, so the colon comes early.
        expect decode(text) fails :bad_hex(32)
      } else {
        expect decode(text) fails Problem.bad_hex(at)
      }
    }
  }
}

test "hex that's too short or too long is rejected with its position" {
  for size in 0..=32 {
    expect decode(sample_text[..size]) fails Problem.bad_hex(size)
  }

  expect decode("abc:8") fails :bad_hex(3)
  expect decode("0{sample_text}") fails :bad_hex(32)
  expect decode("0x{sample_text}") fails :bad_hex(1)
  expect decode("01é{sample_text}") fails :bad_hex(2)
}

test "a malformed list of widths is rejected with its position" {
  expect decode("{hex}:,8") fails :bad_layout(33)
  expect decode("{hex}:-8") fails :bad_layout(33)
  expect decode("{hex}:8;8") fails :bad_layout(34)
  expect decode("{hex}:8\n") fails :bad_layout(34)
  expect decode("{hex}:8,,8") fails :bad_layout(35)
  expect decode("{hex}:8, 8") fails :bad_layout(35)
  expect decode("{hex}:8,") fails :bad_layout(35)
  expect decode("{hex}:24,24,48;32") fails :bad_layout(41)
  expect decode("{hex}:{"1,".repeat(128)}") fails :bad_layout(289)
  expect decode("{hex}:{"0".repeat(70_000)}8;") fails :bad_layout(70_034)
}

test "a lane that's wrong is named before a stray character that follows it" {
  expect decode("{hex}:48,48,48{each(";32", " ", "\n", ",;")}") fails :too_wide(2)
  expect decode("{hex}:8,65;") fails :bad_width(1)
  expect decode("{hex}:8,0,;") fails :bad_width(1)

  // A zero may be the start of a good width, as in 08, so here it's the x that's wrong.
  expect decode("{hex}:8,0x10") fails :bad_layout(36)
}

// A slow reader that splits the list at its commas, and returns the first thing that's wrong.
fn first_problem_by_model(list: Str) -> Problem? {
  if list == "" { return none }
  var at = 33, total = 0
  for lane, item in list.split(',').list() {
    digits = item[..item.bytes.find_where(byte => not byte.is_digit()) else item.size]
    width = digits.to_int() else 0
    is_number = digits != "" and digits == item
    if width > 64 or (is_number and width == 0) { return :bad_width(lane) }
    if total + width > 128 { return :too_wide(lane) }
    if not is_number { return :bad_layout(at + digits.size) }
    at += item.size + 1
    total += width
  }

  none
}

test "every short list of widths gets the answer that a slow reader gives" {
  start = each("", "24,24,48,", "64,60,", "64,64", "1,".repeat(126))
  var endings: List<Text> = [""]
  for _ in 0..=5 {
    for ending in endings {
      list = start + ending
      if first_problem_by_model(list) is some(problem) {
        expect decode("{hex}:{list}") fails problem
      } else {
        expect decode("{hex}:{list}") succeeds
      }
    }

    endings = endings.flat_map(ending => ["0", "4", "6", ",", ";"].map(next => ending + next))
  }
}

test "widths that don't make a layout are rejected with the first wrong lane" {
  expect decode("{hex}:8,{each("0", "65", "640", "9".repeat(40))},8") fails :bad_width(1)
  expect decode("{hex}:48,48,48,0") fails :too_wide(2)
  expect decode("{hex}:{"1,".repeat(128)}1") fails :too_wide(128)
}

test "the messages name the position" {
  expect "{Problem.bad_hex(5)}" == "malformed hex at position 5: expected 32 hex digits and a colon"
  expect "{Problem.bad_layout(35)}"
    == "malformed layout at position 35: expected widths such as 24,48"
}

test "decoding undoes encoding" (register: U128, drawn: List<Width>) {
  note = Note { register, layout: Layout(widths_that_fit(drawn)) }
  expect decode(encode(note)) == note
}

test "the longest note reads back" {
  note = Note { register: u128.max_value, layout: Layout(List.filled(128, 1)) }
  expect encode(note).size == 288 and decode(encode(note)) == note
}

test "a report has the picked lanes blanked in every note, by that note's own layout" {
  report = "{sample_text}\n{"f".repeat(32)}:60,2,4\n"
  expect redact_report(report, LaneMask([0, 2])) == """
    01234567000000000000ba9876000000:24,24,48,32
    00000000000000003000000000000000:60,2,4

    """
}

test "a report has zeros above the last lane, however many lanes there are" {
  count = each(0..=128)
  widths = List.filled(count, "1").join(",")
  report = "{"f".repeat(32)}:{widths}"
  expect redact_report(report, LaneMask(List.filled_by(count, lane => lane)))
    == "{"0".repeat(32)}:{widths}\n"

  kept = u128.max_value.shr(128 - count).hex(32)
  expect redact_report(report, LaneMask([])) == "{kept}:{widths}\n"
}

fn expect_redaction(text: Str, picked: [Int], expected: Str) {
  var note = decode(text)
  note.redact(LaneMask(picked))
  expect encode(note) == expected
  expect redact_report(text, LaneMask(picked)) == "{expected}\n"
}

test "redaction clears the bits above the last lane, alone or in a report, whatever is picked" {
  ones = "f".repeat(32)
  expect_redaction("{hex}:24,24,48", [0], "0000000089abcdeffedcba9876000000:24,24,48")
  expect_redaction("{ones}:1,64,62", [], "7fffffffffffffffffffffffffffffff:1,64,62")
  expect_redaction("{ones}:63", [], "00000000000000007fffffffffffffff:63")
  expect_redaction("{ones}:", [], "00000000000000000000000000000000:")
  expect_redaction("{ones}:64,64", [], "{ones}:64,64")
}

test "a rejected redaction and a write to a lane both keep the bits above the last lane" {
  var note = decode("{hex}:24,24")
  expect note.redact(LaneMask([2])) fails :no_such_lane(2)
  expect encode(note) == "{hex}:24,24"
  note.set_lane(0, 1)
  expect encode(note) == "0123456789abcdeffedcba9876000001:24,24"
}

test "a cut-off note is rejected or redacted, wherever the cut is" {
  mask = LaneMask([2])
  for size in 1..="{hex}:24,24,".size {
    expect redact_report("{sample_text}\n{sample_text[..size]}", mask) fails bad
      and bad.line_number == 2
  }

  expect redact_report("{hex}:24,24,48,", mask) fails BadLine {
    line_number: 1,
    problem: :bad_layout(42),
  }

  expect_redaction("{hex}:24,24,4", [2], "00000000000000000000ba9876543210:24,24,4")
  expect_redaction("{hex}:24,24,48", [2], "00000000000000000000ba9876543210:24,24,48")
  expect_redaction("{hex}:24,24,48,3", [2], "00000007000000000000ba9876543210:24,24,48,3")
  expect_redaction(sample_text, [2], "01234567000000000000ba9876543210:24,24,48,32")
}

test "a report that stops inside the picked lane's width shares none of that lane" {
  expect redact_report("{sample_text}\n{hex}:24,24,4", LaneMask([2])) == """
    01234567000000000000ba9876543210:24,24,48,32
    00000000000000000000ba9876543210:24,24,4

    """
}

test "a note that was cut from 64,64 to 6 shares none of lane 0" {
  var note = decode("{hex}:6")
  note.redact(LaneMask([0]))
  expect encode(note) == "00000000000000000000000000000000:6"
}

test "wherever a report is cut, it's rejected or shares no bit of the whole note's picked lanes" (
  drawn: List<Width>,
  choices: U128,
  is_padded: Bool,
  is_crlf: Bool,
) {
  widths = widths_that_fit(drawn)
  var picked = List<Int>(), is_secret = List<Bool>()
  for lane, width in widths {
    if is_set(choices, lane) { picked.push(lane) }
    is_secret.grow_by(width, is_set(choices, lane))
  }

  list = widths.map(width => width.zero_pad(if is_padded { 3 } else { 1 })).join(",")
  report = "{"f".repeat(32)}:{list}{if is_crlf { "\r\n" } else { "\n" }}".repeat(2)
  mask = LaneMask(picked)
  expect redact_report(report, mask) succeeds
  for size in 0..=report.size {
    shared = redact_report(report[..size], mask) catch _ { continue }
    for line in shared.lines() {
      register = decode(line).register
      for k, secret in is_secret { expect not (secret and is_set(register, k)) }
    }
  }
}

test "a report keeps its line numbers, and gets lower-case hex and LF endings" {
  report = "\u{feff}{sample_text.upper_ascii()}\r\n \r\n{sample_text}"
  expect redact_report(report, LaneMask([])) == "{sample_text}\n\n{sample_text}\n"
  expect redact_report("", LaneMask([0])) == ""
}

test "a report is rejected at its first line that can't be redacted" {
  mask = LaneMask([2])
  expect redact_report("{sample_text}\n\nv1 {sample_text}\n?", mask) fails BadLine {
    line_number: 3,
    problem: :bad_hex(0),
  }

  expect redact_report("{sample_text}\n{hex}:64,64\n", mask) fails BadLine {
    line_number: 2,
    problem: :no_such_lane(2),
  }

  expect "{BadLine { line_number: 2, problem: :no_such_lane(2) }}"
    == "line 2: the layout has no lane 2"
}

test "a line far into a report is rejected with its own number and problem" {
  pairs = each(2, 5, 128, 33_000)
  before = "{sample_text}\r\n\n".repeat(pairs)
  expect redact_report("{before}{hex}:24,24,48;32\n?", LaneMask([2])) fails bad
    and bad == BadLine { line_number: 2 * pairs + 1, problem: :bad_layout(41) }
}

test "what a picked lane held makes no difference to the report that's shared" (
  register: U128,
  drawn: List<Width>,
  choice: u8,
  secret: u64,
) {
  var note = Note { register, layout: Layout(widths_that_fit([24] + drawn)) }
  lane = Int(choice) % note.layout.lane_count
  shared = redact_report(encode(note), LaneMask([lane]))
  note.set_lane(lane, secret & note.layout.field(lane).max_value())
  expect redact_report(encode(note), LaneMask([lane])) == shared
}

test "a message gives the number that its problem holds, however large" (n: Int, line_number: Int) {
  expect "{Problem.bad_hex(n)}".contains(" position {n}:")
  expect "{Problem.bad_layout(n)}".contains(" position {n}:")
  expect "{Problem.bad_width(n)}".starts_with("lane {n} ")
  expect "{Problem.too_wide(n)}".starts_with("lane {n} ")
  expect "{Problem.no_such_lane(n)}".ends_with(" lane {n}")
  expect "{Problem.value_too_large(n)}".ends_with(" lane {n}")
  expect "{BadLine { line_number, problem: :too_wide(n) }}"
    == "line {line_number}: {Problem.too_wide(n)}"
}

test "a message gives the number of values that a layout needs" {
  count = each(0..=128)
  expect "{Problem.wrong_value_count(count)}"
    == "the layout needs {count} {if count == 1 { "value" } else { "values" }}"
}
