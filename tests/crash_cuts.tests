// A crash report that was cut short mustn't give away a secret, or show a false lane.

import u128 { U128 }
import vecnote { LaneMask, Plan }
import ../drawing { Width, picks_of }
import ../samples { hex }
import ./crash_helpers { expect_shared, redact, report_with }

test "a last line with no ending is withheld if its widths don't fill the register" {
  expect_shared("v1 = {hex}:24,24,{each("4", "48,3", "48,31")}", "v1 = [withheld]\n", [
    (1, :may_be_cut_short),
  ])
  expect_shared("acc = {hex}:{each("", "24,24 blanked 0", "24,24 ")}", "acc = [withheld]\n", [
    (1, :may_be_cut_short),
  ])
}

test "a last line with no ending keeps its answer if its widths are full, or its note is bad" {
  expect_shared(
    "v1 = {hex}:24,24,48,32",
    "v1 = 01234567000000000000ba9876543210:24,24,48,32 blanked 2\n",
  )
  expect_shared("v1 = 0123456789ab", "v1 = [withheld]\n", [(1, :bad_note(:bad_hex(12)))])
  expect_shared("v1 = {hex}:24,2", "v1 = [withheld]\n", [(1, :bad_note(:no_such_lane(2)))])
  expect_shared("acc = {hex}:24,", "acc = [withheld]\n", [(1, :bad_note(:bad_layout(36)))])
}

test "widths that don't fill the register are shared from a line that's ended" {
  note = "00000007000000000000ba9876543210:24,24,48,3"
  expect_shared("v1 = {hex}:24,24,48,3{each("\n", "\r\n")}", "v1 = {note} blanked 2\n")
}

test "wherever a crash report is cut, what's shared doesn't depend on its secrets" (
  drawn: List<Width>,
  choices: U128,
  register: U128,
  secret: U128,
  is_crlf: Bool,
) {
  picks = picks_of(drawn, choices)
  plan = Plan([("key", LaneMask(picks.lanes))])
  ending = if is_crlf { "\r\n" } else { "\n" }
  for gap in ["", "_"] {
    first = report_with(secret, register, picks, gap, ending)
    second = report_with(secret.bit_not(), register, picks, gap, ending)
    for size in 0..=first.size {
      expect vecnote.redact_crash_report(first.first_bytes(size), plan)
        == vecnote.redact_crash_report(second.first_bytes(size), plan)
    }
  }
}

test "wherever a good note is cut, it's either listed, or shared as if it were whole" (
  drawn: List<Width>,
  choices: U128,
  register: U128,
) {
  picks = picks_of(drawn, choices)
  plan = Plan([("key", LaneMask(picks.lanes))])
  report = "key={register.hex(32)}:{picks.widths}\r\n"
  whole = vecnote.redact_crash_report(report, plan)
  for size in "key=".size..report.size {
    cut = vecnote.redact_crash_report(report[..size], plan)
    expect cut == whole or (cut.text == "key=[withheld]\n" and cut.withheld.size == 1)
  }
}

test "a note that loses its mark to a cut gives nothing away, if redaction wrote the mark" {
  first = redact("acc = {"0".repeat(16)}{"f".repeat(16)}:64,32,32 blanked 0,2\n").text
  expect first == "acc = {"0".repeat(32)}:64,32,32 blanked 0,2\n"
  for size in 0..=first.size { expect not redact(first[..size]).text.contains("f") }
}

// Only the plan keeps a lane secret for certain, as rule 13 in NOTES.md says.
test "a lane that only a hand-written mark picks is shared, if the mark is cut off" {
  expect redact("acc = {hex}:64,64 blanked 0").text
    == "acc = 0123456789abcdef0000000000000000:64,64 blanked 0\n"
  expect redact("acc = {hex}:64,64").text == "acc = {hex}:64,64\n"
}
