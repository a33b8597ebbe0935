// Tries the rules that must always hold on drawn crash reports, and compares with a slow model.

import u128 { U128 }
import vecnote { LaneMask, Plan, RedactedCrashReport, WithheldLine, WithheldReason }
import ../samples { Width, hex, is_set, planned, split_hex, widths_that_fit }
import ./crash_helpers { redact }

fn mark_by_model(lanes: [Int]) -> Text {
  if lanes.is_empty() { "" } else { " blanked {lanes.map(lane => "{lane}").join(",")}" }
}

// Looks for the mark from the end of the line. Returns what's shared, and the sum of its widths.
fn note_by_model(rest: Str, picked: [Int]) -> (Text, Int) {
  var note = rest, lanes = copy picked
  if rest.cut_last_text(" blanked ") is (before, some(list)) {
    marked = List.filled_by(128, lane => lane).filter(lane => list.split(',').has("{lane}"))
    if not marked.is_empty() and "{before}{mark_by_model(marked)}" == rest {
      note = before
      for lane in marked { lanes.push_unique(lane) }
    }
  }

  var decoded = vecnote.decode(note)
  decoded.redact(LaneMask(lanes))
  (vecnote.encode(decoded) + mark_by_model(lanes.sorted()), decoded.layout.widths().sum())
}

// Tries each of the plan's names at the start of the line.
fn line_by_model(line: Str, has_ending: Bool) -> (Text, WithheldReason?) {
  if line.is_blank() { return ("", none) }
  blanks = ascii_set("\t ")
  for (name, picked) in planned {
    after_name = line.trim_start_chars(blanks).strip_prefix(name) else continue
    after_sign = after_name.trim_chars(blanks).strip_prefix("=") else continue
    rest = after_sign.trim_start_chars(blanks)
    head = line.trim_end_chars(blanks).trim_suffix(rest)
    (note, width) = note_by_model(rest, picked) catch problem {
      return ("{head}[withheld]", :bad_note(problem))
    }

    if not has_ending and width < 128 { return ("{head}[withheld]", :may_be_cut_short) }
    return (head + note, none)
  }

  if is_unsafe_by_model(line, has_ending) { return ("[withheld]", :may_hold_register) }
  (line, none)
}

// Splits the text at all that can't be in a run of hex, and counts each part's digits.
fn runs_by_model(text: [u8]) -> List<Int> {
  shape = text.map(byte => if "0123456789abcdefABCDEF_".has(byte) { byte } else { u8(' ') })
  shape.replace("_", "").split(' ').map(part => part.size)
}

fn is_unsafe_by_model(line: Str, has_ending: Bool) -> Bool {
  parts = line.split(':').list()
  for at in 1..parts.size {
    starts_widths = parts[at].get(0) is some(byte) and byte.is_digit()
    if starts_widths and runs_by_model(parts[at - 1]).last() is some(run) and run > 4 {
      return true
    }
  }

  runs = runs_by_model(line)
  line.contains("\u{0}") or runs.any(run => run > 16) or (not has_ending and runs.last() != 0)
}

fn report_by_model(report: Str) -> RedactedCrashReport {
  var shared = RedactedCrashReport { text: "", withheld: [] }
  for index, whole in report.trim_prefix("\u{feff}").split_inclusive('\n') {
    line = whole.strip_suffix("\r\n") else whole.trim_suffix("\n")
    (text, why) = line_by_model(line, line != whole)
    shared.text.add("{text}\n")
    if why is some(reason) {
      shared.withheld.push(WithheldLine { line_number: index + 1, reason })
    }
  }

  shared
}

const indents: List<Text> = ["", "", " ", "\t ", "\u{feff}", "saved "]
const names: List<Text> = ["v1", "v12", "acc", "v2", "V1", ""]
const signs: List<Text> = ["=", " = ", "\t=  ", " ", "==", ""]
const values: List<Text> = [hex, hex, hex.upper_ascii(), hex[..16], hex[..17], ""]

const split_values: List<Text> = [
  split_hex,
  split_hex.upper_ascii(),
  split_hex[1..],
  split_hex[..32],
  split_hex[..17],
  split_hex.replace("_", "__"),
]

const layouts: List<Text> = [":24,24,48,32", ":8,08,8", ":64,64", ":48,48,48", ":", ""]
const tails: List<Text> = ["", " \t", " blanked 0", " blanked 1,3 ", " blanked 1,0", " é"]
const endings: List<Text> = ["\n", "\n", "\r\n", "\n \n", "\r", ""]

type Choice = Int where 0 <= it < 6

test "a report of drawn lines, cut anywhere, gets the answer that a slow model gives" (
  lines: [[Choice; 7]; 3],
  are_split: [Bool; 3],
) {
  var report = ""
  for index, line in lines {
    hexes = if are_split[index] { split_values } else { values }
    pieces = [indents, names, signs, hexes, layouts, tails, endings]
    for at, choice in line { report.add(pieces[at][choice]) }
  }

  for size in 0..=report.size {
    cut = report.first_bytes(size)
    expect redact(cut) == report_by_model(cut)
  }
}

test "every text of a few pieces gets the answer that the slow model gives" {
  pieces = ["", "F", "7", "abcd", "0123456789ab", "_", ":", "x", "\u{0}"]
  pairs = pieces.flat_map(first => pieces.map(second => first + second))
  for start in pairs {
    for end in pairs {
      for report in ["{start}{end}", "{start}{end}\n", "{start}{end}:8\n"] {
        expect redact(report) == report_by_model(report)
      }
    }
  }
}

// A layout, the lanes that were drawn from it, and which of the register's bits those hold.
data Picks { widths: Text, lanes: List<Int>, secret_bits: U128, kept_bits: U128 }

fn picks_of(drawn: [Width], choices: U128) -> Picks {
  widths = widths_that_fit(drawn)
  list = widths.map(width => "{width}").join(",")
  var picks = Picks { widths: list, lanes: [], secret_bits: u128.zero, kept_bits: u128.zero }
  for lane, width in widths {
    ones = u128.max_value.shr(128 - width).shl(widths[..lane].sum())
    if is_set(choices, lane) {
      picks.lanes.push(lane)
      picks.secret_bits = picks.secret_bits.bit_or(ones)
    } else {
      picks.kept_bits = picks.kept_bits.bit_or(ones)
    }
  }

  picks
}

fn hex_of(register: U128, gap: Str) -> Text { "{register.high.hex(16)}{gap}{register.low.hex(16)}" }

// The secret is the picked lanes of `key`, and all of the two notes that are in text lines.
fn report_with(secret: U128, register: U128, picks: Picks, gap: Str, ending: Str) -> Text {
  key = register.bit_and(picks.secret_bits.bit_not()).bit_or(secret.bit_and(picks.secret_bits))
  lines = [
    "saved {hex_of(secret, gap).upper_ascii()}:64,64 here",
    " key = {hex_of(key, gap)}:{picks.widths} ",
    "v2={hex_of(secret, gap)}:8",
  ]

  "\u{feff}{lines.join(ending)}{ending}"
}

test "wherever a crash report is cut, what's shared doesn't depend on its secrets" (
  drawn: List<Width>,
  choices: U128,
  register: U128,
  secret: U128,
  is_crlf: Bool,
) {
  picks = picks_of(drawn, choices)
  plan = Plan([("key", LaneMask(picks.lanes))])
  ending = if is_crlf { "\r\n" } else { "\n" }
  for gap in ["", "_"] {
    first = report_with(secret, register, picks, gap, ending)
    second = report_with(secret.bit_not(), register, picks, gap, ending)
    for size in 0..=first.size {
      expect vecnote.redact_crash_report(first.first_bytes(size), plan)
        == vecnote.redact_crash_report(second.first_bytes(size), plan)
    }
  }
}

test "wherever a good note is cut, it's either listed, or shared as if it were whole" (
  drawn: List<Width>,
  choices: U128,
  register: U128,
) {
  picks = picks_of(drawn, choices)
  plan = Plan([("key", LaneMask(picks.lanes))])
  report = "key={register.hex(32)}:{picks.widths}\r\n"
  whole = vecnote.redact_crash_report(report, plan)
  for size in "key=".size..report.size {
    cut = vecnote.redact_crash_report(report[..size], plan)
    expect cut == whole or (cut.text == "key=[withheld]\n" and cut.withheld.size == 1)
  }
}

// ASCII text in UTF-16 or UTF-32, which has zero bytes before or after each character.
fn widened(text: Str, unit: Str) -> Text {
  text.trim_prefix("\u{feff}").char_list().map(char => unit.replace("c", "{char}")).join("")
}

test "what's shared of a report in UTF-16 or UTF-32 doesn't depend on its secrets" (
  drawn: List<Width>,
  choices: U128,
  register: U128,
  secret: U128,
  is_crlf: Bool,
) {
  picks = picks_of(drawn, choices)
  plan = Plan([("key", LaneMask(picks.lanes))])
  ending = if is_crlf { "\r\n" } else { "\n" }
  for unit in ["c\u{0}", "\u{0}c", "c\u{0}\u{0}\u{0}", "\u{0}\u{0}\u{0}c"] {
    first = widened(report_with(secret, register, picks, "", ending), unit)
    second = widened(report_with(secret.bit_not(), register, picks, "", ending), unit)
    for size in 0..=first.size {
      expect vecnote.redact_crash_report(first[..size], plan)
        == vecnote.redact_crash_report(second[..size], plan)
    }
  }
}

test "a line that's wrapped or has lost its start shares no secret above the last 4 digits" (
  drawn: List<Width>,
  choices: U128,
  register: U128,
) {
  picks = picks_of(drawn, choices)
  plan = Plan([("key", LaneMask(picks.lanes))])
  other = register.bit_xor(picks.secret_bits.shr(16).shl(16))
  for gap in ["", "_"] {
    first = " key = {hex_of(register, gap)}:{picks.widths}\r\n"
    second = " key = {hex_of(other, gap)}:{picks.widths}\r\n"
    for at in 0..=first.size {
      expect vecnote.redact_crash_report(first[at..], plan)
        == vecnote.redact_crash_report(second[at..], plan)
      for wrap in ["\n", "\r\n", "\n  "] {
        expect vecnote.redact_crash_report("{first[..at]}{wrap}{first[at..]}", plan)
          == vecnote.redact_crash_report("{second[..at]}{wrap}{second[at..]}", plan)
      }
    }
  }
}

test "a register keeps just the lanes that neither the plan nor its mark picks" (
  drawn: List<Width>,
  by_plan: U128,
  by_mark: U128,
  register: U128,
) {
  plan = Plan([("key", LaneMask(picks_of(drawn, by_plan).lanes))])
  mark = mark_by_model(picks_of(drawn, by_mark).lanes)
  both = picks_of(drawn, by_plan.bit_or(by_mark))
  shared = vecnote.redact_crash_report("key={register.hex(32)}:{both.widths}{mark}\n", plan)
  kept = register.bit_and(both.kept_bits)
  expect shared.text == "key={kept.hex(32)}:{both.widths}{mark_by_model(both.lanes)}\n"
  expect shared.withheld == []
  expect vecnote.redact_crash_report(shared.text, plan) == shared
}

test "a note that loses its mark to a cut gives nothing away, if redaction wrote the mark" {
  first = redact("acc = {"0".repeat(16)}{"f".repeat(16)}:64,32,32 blanked 0,2\n").text
  expect first == "acc = {"0".repeat(32)}:64,32,32 blanked 0,2\n"
  for size in 0..=first.size { expect not redact(first[..size]).text.contains("f") }
}

// Only the plan keeps a lane secret for certain, as rule 13 in NOTES.md says.
test "a lane that only a hand-written mark picks is shared, if the mark is cut off" {
  expect redact("acc = {hex}:64,64 blanked 0").text
    == "acc = 0123456789abcdef0000000000000000:64,64 blanked 0\n"
  expect redact("acc = {hex}:64,64").text == "acc = {hex}:64,64\n"
}

test "a long report with a large plan keeps each line's number and mask" {
  count = 20_000
  registers = List.filled_by(count, n => "r{n}")
  plan = Plan(List.filled_by(count, n => (registers[n][..], LaneMask([n % 3]))))
  shared = vecnote.redact_crash_report(registers.map(name => "{name}={hex}:64,64\n").join(""), plan)
  notes = [
    "0123456789abcdef0000000000000000:64,64 blanked 0",
    "0000000000000000fedcba9876543210:64,64 blanked 1",
    "[withheld]",
  ]

  expect shared.text == List.filled_by(count, n => "r{n}={notes[n % 3]}\n").join("")
  expect shared.withheld.map(line => line.line_number) == List.filled_by(count / 3, n => 3 * n + 3)
}
