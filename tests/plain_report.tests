// Redacting a plain report, which has one note on each line.

import u128 { U128 }
import vecnote { BadLine, LaneMask, Layout, Note, Problem, decode, encode, redact_report }
import ../drawing { Width, picks_of, widths_that_fit }
import ../samples { hex, sample_text, split_hex }

// A note is redacted in the same way alone as in a report.
fn expect_redaction(text: Str, picked: [Int], expected: Str) {
  var note = decode(text)
  note.redact(LaneMask(picked))
  expect encode(note) == expected
  expect redact_report(text, LaneMask(picked)) == "{expected}\n"
}

test "a plain report has the picked lanes blanked in every note, by that note's own layout" {
  report = "{sample_text}\n{"f".repeat(32)}:60,2,4\n"
  expect redact_report(report, LaneMask([0, 2])) == """
    01234567000000000000ba9876000000:24,24,48,32
    00000000000000003000000000000000:60,2,4

    """
}

test "a plain report keeps its line numbers, and gets lower-case hex and LF endings" {
  report = "\u{feff}{sample_text.upper_ascii()}\r\n \r\n{sample_text}"
  expect redact_report(report, LaneMask([])) == "{sample_text}\n\n{sample_text}\n"
  expect redact_report("", LaneMask([0])) == ""
}

test "a plain report may mix the two forms" {
  expect redact_report("{split_hex}:24,24,48,32\n{hex}:24,24,48,32\n", LaneMask([2]))
    == "01234567000000000000ba9876543210:24,24,48,32\n".repeat(2)
}

test "what a picked lane held makes no difference to the report that's shared" (
  register: U128,
  drawn: List<Width>,
  choice: u8,
  secret: u64,
) {
  var note = Note { register, layout: Layout(widths_that_fit([24] + drawn)) }
  lane = Int(choice) % note.layout.lane_count
  shared = redact_report(encode(note), LaneMask([lane]))
  note.set_lane(lane, secret & note.layout.field(lane).max_value())
  expect redact_report(encode(note), LaneMask([lane])) == shared
}

test "a plain report has zeros above the last lane, however many lanes there are" {
  count = each(0..=128)
  widths = List.filled(count, "1").join(",")
  report = "{"f".repeat(32)}:{widths}"
  expect redact_report(report, LaneMask(List.filled_by(count, lane => lane)))
    == "{"0".repeat(32)}:{widths}\n"

  kept = u128.max_value.shr(128 - count).hex(32)
  expect redact_report(report, LaneMask([])) == "{kept}:{widths}\n"
}

test "whatever is picked, redaction clears the bits above the last lane, as it does alone" {
  ones = "f".repeat(32)
  expect_redaction("{hex}:24,24,48", [0], "0000000089abcdeffedcba9876000000:24,24,48")
  expect_redaction("{ones}:1,64,62", [], "7fffffffffffffffffffffffffffffff:1,64,62")
  expect_redaction("{ones}:63", [], "00000000000000007fffffffffffffff:63")
  expect_redaction("{ones}:", [], "00000000000000000000000000000000:")
  expect_redaction("{ones}:64,64", [], "{ones}:64,64")
}

test "a plain report is rejected at its first line that can't be redacted" {
  mask = LaneMask([2])
  expect redact_report("{sample_text}\n\nv1 {sample_text}\n?", mask) fails BadLine {
    line_number: 3,
    problem: :bad_hex(0),
  }

  expect redact_report("{sample_text}\n{hex}:64,64\n", mask) fails BadLine {
    line_number: 2,
    problem: :no_such_lane(2),
  }
}

test "a line far into a plain report is rejected with its own number and problem" {
  pairs = each(2, 5, 128, 33_000)
  before = "{sample_text}\r\n\n".repeat(pairs)
  expect redact_report("{before}{hex}:24,24,48;32\n?", LaneMask([2])) fails bad
    and bad == BadLine { line_number: 2 * pairs + 1, problem: :bad_layout(41) }
}

test "a rejected line prints its number and its problem" (n: Int, line_number: Int) {
  expect "{BadLine { line_number, problem: :too_wide(n) }}"
    == "line {line_number}: {Problem.too_wide(n)}"
  expect "{BadLine { line_number: 2, problem: :no_such_lane(2) }}"
    == "line 2: the layout has no lane 2"
}

test "a cut-off note is rejected or redacted, wherever the cut is" {
  mask = LaneMask([2])
  for size in 1..="{hex}:24,24,".size {
    expect redact_report("{sample_text}\n{sample_text[..size]}", mask) fails bad
      and bad.line_number == 2
  }

  expect redact_report("{hex}:24,24,48,", mask) fails BadLine {
    line_number: 1,
    problem: :bad_layout(42),
  }

  expect_redaction("{hex}:24,24,4", [2], "00000000000000000000ba9876543210:24,24,4")
  expect_redaction("{hex}:24,24,48", [2], "00000000000000000000ba9876543210:24,24,48")
  expect_redaction("{hex}:24,24,48,3", [2], "00000007000000000000ba9876543210:24,24,48,3")
  expect_redaction(sample_text, [2], "01234567000000000000ba9876543210:24,24,48,32")
}

test "a plain report that stops inside the picked lane's width shares none of that lane" {
  expect redact_report("{sample_text}\n{hex}:24,24,4", LaneMask([2])) == """
    01234567000000000000ba9876543210:24,24,48,32
    00000000000000000000ba9876543210:24,24,4

    """
}

test "wherever a plain report is cut, it's rejected or shares no bit of a picked lane" (
  drawn: List<Width>,
  choices: U128,
  is_padded: Bool,
  is_crlf: Bool,
) {
  picks = picks_of(drawn, choices)
  widths = widths_that_fit(drawn)
  list = widths.map(width => width.zero_pad(if is_padded { 3 } else { 1 })).join(",")
  report = "{"f".repeat(32)}:{list}{if is_crlf { "\r\n" } else { "\n" }}".repeat(2)
  mask = LaneMask(picks.lanes)
  expect redact_report(report, mask) succeeds
  for size in 0..=report.size {
    shared = redact_report(report[..size], mask) catch _ { continue }
    for line in shared.lines() {
      expect decode(line).register.bit_and(picks.secret_bits) == u128.zero
    }
  }
}
