// Tries the rules that must always hold on drawn crash reports.

import u128 { U128 }
import vecnote { LaneMask, Plan }
import ../drawing { Picks, Width, hex_of, picks_of }
import ../samples { hex }
import ./crash_helpers { redact }
import ./crash_model { mark_by_model }

// The secret is the picked lanes of `key`, and all of the two notes that are in text lines.
fn report_with(secret: U128, register: U128, picks: Picks, gap: Str, ending: Str) -> Text {
  key = register.bit_and(picks.secret_bits.bit_not()).bit_or(secret.bit_and(picks.secret_bits))
  lines = [
    "saved {hex_of(secret, gap).upper_ascii()}:64,64 here",
    " key = {hex_of(key, gap)}:{picks.widths} ",
    "v2={hex_of(secret, gap)}:8",
  ]

  "\u{feff}{lines.join(ending)}{ending}"
}

test "wherever a crash report is cut, what's shared doesn't depend on its secrets" (
  drawn: List<Width>,
  choices: U128,
  register: U128,
  secret: U128,
  is_crlf: Bool,
) {
  picks = picks_of(drawn, choices)
  plan = Plan([("key", LaneMask(picks.lanes))])
  ending = if is_crlf { "\r\n" } else { "\n" }
  for gap in ["", "_"] {
    first = report_with(secret, register, picks, gap, ending)
    second = report_with(secret.bit_not(), register, picks, gap, ending)
    for size in 0..=first.size {
      expect vecnote.redact_crash_report(first.first_bytes(size), plan)
        == vecnote.redact_crash_report(second.first_bytes(size), plan)
    }
  }
}

test "wherever a good note is cut, it's either listed, or shared as if it were whole" (
  drawn: List<Width>,
  choices: U128,
  register: U128,
) {
  picks = picks_of(drawn, choices)
  plan = Plan([("key", LaneMask(picks.lanes))])
  report = "key={register.hex(32)}:{picks.widths}\r\n"
  whole = vecnote.redact_crash_report(report, plan)
  for size in "key=".size..report.size {
    cut = vecnote.redact_crash_report(report[..size], plan)
    expect cut == whole or (cut.text == "key=[withheld]\n" and cut.withheld.size == 1)
  }
}

// ASCII text in UTF-16 or UTF-32, which has zero bytes before or after each character.
fn widened(text: Str, unit: Str) -> Text {
  text.trim_prefix("\u{feff}").char_list().map(char => unit.replace("c", "{char}")).join("")
}

test "what's shared of a report in UTF-16 or UTF-32 doesn't depend on its secrets" (
  drawn: List<Width>,
  choices: U128,
  register: U128,
  secret: U128,
  is_crlf: Bool,
) {
  picks = picks_of(drawn, choices)
  plan = Plan([("key", LaneMask(picks.lanes))])
  ending = if is_crlf { "\r\n" } else { "\n" }
  for unit in ["c\u{0}", "\u{0}c", "c\u{0}\u{0}\u{0}", "\u{0}\u{0}\u{0}c"] {
    first = widened(report_with(secret, register, picks, "", ending), unit)
    second = widened(report_with(secret.bit_not(), register, picks, "", ending), unit)
    for size in 0..=first.size {
      expect vecnote.redact_crash_report(first[..size], plan)
        == vecnote.redact_crash_report(second[..size], plan)
    }
  }
}

test "a line that's wrapped or has lost its start shares no secret above the last 4 digits" (
  drawn: List<Width>,
  choices: U128,
  register: U128,
) {
  picks = picks_of(drawn, choices)
  plan = Plan([("key", LaneMask(picks.lanes))])
  other = register.bit_xor(picks.secret_bits.shr(16).shl(16))
  for gap in ["", "_"] {
    first = " key = {hex_of(register, gap)}:{picks.widths}\r\n"
    second = " key = {hex_of(other, gap)}:{picks.widths}\r\n"
    for at in 0..=first.size {
      expect vecnote.redact_crash_report(first[at..], plan)
        == vecnote.redact_crash_report(second[at..], plan)
      for wrap in ["\n", "\r\n", "\n  "] {
        expect vecnote.redact_crash_report("{first[..at]}{wrap}{first[at..]}", plan)
          == vecnote.redact_crash_report("{second[..at]}{wrap}{second[at..]}", plan)
      }
    }
  }
}

test "a register keeps just the lanes that neither the plan nor its mark picks" (
  drawn: List<Width>,
  by_plan: U128,
  by_mark: U128,
  register: U128,
) {
  plan = Plan([("key", LaneMask(picks_of(drawn, by_plan).lanes))])
  mark = mark_by_model(picks_of(drawn, by_mark).lanes)
  both = picks_of(drawn, by_plan.bit_or(by_mark))
  shared = vecnote.redact_crash_report("key={register.hex(32)}:{both.widths}{mark}\n", plan)
  kept = register.bit_and(both.kept_bits)
  expect shared.text == "key={kept.hex(32)}:{both.widths}{mark_by_model(both.lanes)}\n"
  expect shared.withheld == []
  expect vecnote.redact_crash_report(shared.text, plan) == shared
}

test "a note that loses its mark to a cut gives nothing away, if redaction wrote the mark" {
  first = redact("acc = {"0".repeat(16)}{"f".repeat(16)}:64,32,32 blanked 0,2\n").text
  expect first == "acc = {"0".repeat(32)}:64,32,32 blanked 0,2\n"
  for size in 0..=first.size { expect not redact(first[..size]).text.contains("f") }
}

// Only the plan keeps a lane secret for certain, as rule 13 in NOTES.md says.
test "a lane that only a hand-written mark picks is shared, if the mark is cut off" {
  expect redact("acc = {hex}:64,64 blanked 0").text
    == "acc = 0123456789abcdef0000000000000000:64,64 blanked 0\n"
  expect redact("acc = {hex}:64,64").text == "acc = {hex}:64,64\n"
}

test "a long report with a large plan keeps each line's number and mask" {
  count = 20_000
  registers = List.filled_by(count, n => "r{n}")
  plan = Plan(List.filled_by(count, n => (registers[n][..], LaneMask([n % 3]))))
  shared = vecnote.redact_crash_report(registers.map(name => "{name}={hex}:64,64\n").join(""), plan)
  notes = [
    "0123456789abcdef0000000000000000:64,64 blanked 0",
    "0000000000000000fedcba9876543210:64,64 blanked 1",
    "[withheld]",
  ]

  expect shared.text == List.filled_by(count, n => "r{n}={notes[n % 3]}\n").join("")
  expect shared.withheld.map(line => line.line_number) == List.filled_by(count / 3, n => 3 * n + 3)
}
