// A slow model of redacting a crash report, and the tests that compare the package with it.

import vecnote { LaneMask, RedactedCrashReport, WithheldLine, WithheldReason }
import ../samples { hex, planned, split_hex }
import ./crash_helpers { redact }

pub fn mark_by_model(lanes: [Int]) -> Text {
  if lanes.is_empty() { "" } else { " blanked {lanes.map(lane => "{lane}").join(",")}" }
}

// Looks for the mark from the end of the line. Returns what's shared, and the sum of its widths.
fn note_by_model(rest: Str, picked: [Int]) -> (Text, Int) {
  var note = rest, lanes = copy picked
  if rest.cut_last_text(" blanked ") is (before, some(list)) {
    marked = List.filled_by(128, lane => lane).filter(lane => list.split(',').has("{lane}"))
    if not marked.is_empty() and "{before}{mark_by_model(marked)}" == rest {
      note = before
      for lane in marked { lanes.push_unique(lane) }
    }
  }

  var decoded = vecnote.decode(note)
  decoded.redact(LaneMask(lanes))
  (vecnote.encode(decoded) + mark_by_model(lanes.sorted()), decoded.layout.widths().sum())
}

// Tries each of the plan's names at the start of the line.
fn line_by_model(line: Str, is_unended: Bool) -> (Text, WithheldReason?) {
  if line.is_blank() { return ("", none) }
  blanks = ascii_set("\t ")
  for (name, picked) in planned {
    after_name = line.trim_start_chars(blanks).strip_prefix(name) else continue
    after_equals = after_name.trim_chars(blanks).strip_prefix("=") else continue
    rest = after_equals.trim_start_chars(blanks)
    head = line.trim_end_chars(blanks).trim_suffix(rest)
    (note, width) = note_by_model(rest, picked) catch problem {
      return ("{head}[withheld]", :bad_note(problem))
    }

    if is_unended and width < 128 { return ("{head}[withheld]", :may_be_cut_short) }
    return (head + note, none)
  }

  if is_unsafe_by_model(line, is_unended) { return ("[withheld]", :may_hold_register) }
  (line, none)
}

// Splits the text at all that can't be in a run of hex, and counts each part's digits.
fn runs_by_model(text: [u8]) -> List<Int> {
  shape = text.map(byte => if "0123456789abcdefABCDEF_".has(byte) { byte } else { u8(' ') })
  shape.replace("_", "").split(' ').map(part => part.size)
}

fn is_unsafe_by_model(line: Str, is_unended: Bool) -> Bool {
  parts = line.split(':').list()
  for at in 1..parts.size {
    starts_widths = parts[at].get(0) is some(byte) and byte.is_digit()
    if starts_widths and runs_by_model(parts[at - 1]).last() is some(run) and run > 4 {
      return true
    }
  }

  runs = runs_by_model(line)
  line.contains("\u{0}") or runs.any(run => run > 16) or (is_unended and runs.last() != 0)
}

fn report_by_model(report: Str) -> RedactedCrashReport {
  var shared = RedactedCrashReport { text: "", withheld: [] }
  for index, whole in report.trim_prefix("\u{feff}").split_inclusive('\n') {
    line = whole.strip_suffix("\r\n") else whole.trim_suffix("\n")
    (text, why) = line_by_model(line, line == whole)
    shared.text.add("{text}\n")
    if why is some(reason) {
      shared.withheld.push(WithheldLine { line_number: index + 1, reason })
    }
  }

  shared
}

const indents: List<Text> = ["", "", " ", "\t ", "\u{feff}", "saved "]
const names: List<Text> = ["v1", "v12", "acc", "v2", "V1", ""]
const separators: List<Text> = ["=", " = ", "\t=  ", " ", "==", ""]
const values: List<Text> = [hex, hex, hex.upper_ascii(), hex[..16], hex[..17], ""]

const split_values: List<Text> = [
  split_hex,
  split_hex.upper_ascii(),
  split_hex[1..],
  split_hex[..32],
  split_hex[..17],
  split_hex.replace("_", "__"),
]

const layouts: List<Text> = [":24,24,48,32", ":8,08,8", ":64,64", ":48,48,48", ":", ""]
const tails: List<Text> = ["", " \t", " blanked 0", " blanked 1,3 ", " blanked 1,0", " é"]
const endings: List<Text> = ["\n", "\n", "\r\n", "\n \n", "\r", ""]

type Choice = Int where 0 <= it < 6

test "a report of drawn lines, cut anywhere, gets the answer that a slow model gives" (
  lines: [[Choice; 7]; 3],
  are_split: [Bool; 3],
) {
  var report = ""
  for index, line in lines {
    hexes = if are_split[index] { split_values } else { values }
    pieces = [indents, names, separators, hexes, layouts, tails, endings]
    for at, choice in line { report.add(pieces[at][choice]) }
  }

  for size in 0..=report.size {
    cut = report.first_bytes(size)
    expect redact(cut) == report_by_model(cut)
  }
}

test "every text of a few pieces gets the answer that the slow model gives" {
  pieces = ["", "F", "7", "abcd", "0123456789ab", "_", ":", "x", "\u{0}"]
  pairs = pieces.flat_map(first => pieces.map(second => first + second))
  for start in pairs {
    for end in pairs {
      for report in ["{start}{end}", "{start}{end}\n", "{start}{end}:8\n"] {
        expect redact(report) == report_by_model(report)
      }
    }
  }
}
