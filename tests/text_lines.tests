// Which of a crash report's text lines are withheld, and which are copied.

import vecnote { Plan, redact_crash_report }
import ../samples { hex, sample_plan, split_hex }
import ./crash_helpers { expect_shared }

// The report is one line of text, so it makes no difference whether the plan has any names.
fn expect_withheld(report: Str) {
  for plan in [sample_plan(), Plan([])] {
    expect_shared(report, "[withheld]\n", [(1, :may_hold_register)], plan)
  }
}

// The copy ends in LF, whether or not the report did.
fn expect_copied(report: Str) {
  for plan in [sample_plan(), Plan([])] {
    expect_shared(report, "{report.trim_suffix("\n")}\n", [], plan)
  }
}

test "text that may hold a register is withheld" {
  report = """
    v2 = {hex}:64,64
    V1 = {hex}:24,24,48,32
    saved v1 = {hex}:24,24,48,32
    id 0123456789ABCDEF0
    v2 = 7

    """
  expect_shared(report, "{"[withheld]\n".repeat(4)}v2 = 7\n", [
    (1, :may_hold_register),
    (2, :may_hold_register),
    (3, :may_hold_register),
    (4, :may_hold_register),
  ])
}

test "text that has a zero byte is withheld" {
  wide = "v1 = {hex}:24,24,48,32\n".char_list().map(char => "{char}\u{0}").join("")
  expect_shared(wide, "[withheld]\n[withheld]\n", [
    (1, :may_hold_register),
    (2, :may_hold_register),
  ])
  expect_shared("x\u{0}\u{0}\ndone\n", "[withheld]\ndone\n", [(1, :may_hold_register)])
}

test "text is withheld if a run has over 16 digits, and a run goes on through underscores" {
  line = each(
    "v2 = 123456789abcdef_fedcba9876543210:64,64",
    "v2 = 0123456789abcdef_fedcba98",
    "v2 = 01234567_89abcdef_fedcba98_76543210",
    "v2 = 0123456789abcdef__fedcba9876543210",
    "in ffffffff8000abcd_entry",
    split_hex[1..],
    split_hex[..32],
  )
  expect_withheld("{line}\n")
}

test "a run of up to 16 digits is copied, since its underscores don't count" {
  expect_copied("""
    ffffffff8000abcd: 48 89 e5
    pc = 0xffff_ffff_8000_abcd
    at 0xffffffff_8000abcd
    in ffffffff8000abcd_
    pc = abcd_

    """)
}

test "a note that's split in half and has lost its widths is copied" {
  expect_copied("v2 = {split_hex.replace("_", each(" ", "_ ", " _"))}\n")
}

type Underscores = Int where 0 <= it <= 3

test "underscores after any of its hex digits never change whether text is withheld" (
  gaps: [Underscores; 32],
) {
  var grouped = ""
  for at, digit in hex.char_list() {
    grouped.add("{digit}{"_".repeat(gaps[at])}")
    for ending in ["", "\n", ":64,64\n", " here\n"] {
      expect redact_crash_report("v2 = {grouped}{ending}", Plan([])).withheld
        == redact_crash_report("v2 = {hex[..=at]}{ending}", Plan([])).withheld
    }
  }
}

test "text is withheld if it has over 4 hex digits, a colon and a decimal digit" {
  line = each(
    "fedcba9876543210:24,24,48,32",
    "43210:24,24,48,32",
    "4_3210:8",
    "43210_:8",
    "v2 = 0123456789abcdexfedcba9876543210:24,24,48,32",
    "v2 = 0123456789abcdef fedcba9876543210:64,64",
  )
  expect_withheld("{line}\n")
}

test "times, addresses and a tail that's too short to tell from them are copied" {
  expect_copied("""
    2027-01-07 12:30:45,012 trap at main.c:42
    pci 0000:00:1f.2
    RSP: 0018:ffffc90000013e08
    3210:24,24,48,32
    43210:a 43210:_8 43210 :8 43210:

    """)
}

test "a long address before a line number is withheld, but a host's port and a timestamp aren't" {
  harmless = "listen 10.0.0.1:8080\n2027-01-07T12:30:45\n"
  expect_shared("at 0x00401a2c:12 in main\n{harmless}", "[withheld]\n{harmless}", [
    (1, :may_hold_register),
  ])
}

test "a last line with no ending is withheld if it ends in a run, even after an underscore" {
  expect_withheld(
    each("v2 = 0123456789ab", "pc = abcd_", "in fffffff8000abcd_", "in ffffffff8000abcd__")
  )
  expect_shared("done\r\ndone", "done\n[withheld]\n", [(2, :may_hold_register)])
  expect_shared("done\r\n", "done\n")
}

test "a last line with no ending is copied if it doesn't end in a run" {
  expect_copied(each("end of report", "pc = __", "in trap_", "in ffffffff8000abcd."))
}

test "text that has a note with the underscore is withheld, wherever the note is cut" {
  start = each("", "v2 = ", "saved v1 = ", "reg_", "{hex[..16]}_")
  report = "{start}{each(split_hex, split_hex.upper_ascii())}:64,64 here\r\n"
  for size in start.size + 1..=report.size { expect_withheld(report[..size]) }
}

test "text that holds a note is withheld, whichever character is lost, changed or added" {
  note = "{each(hex, split_hex)}:{each("8", "24,24,48,32")}"
  for at in 0..=note.size {
    for added in ["", "0", "f", "_", ":", ",", "x", " ", "=", "\r", "é"] {
      for rest in [note[at..], note[min(at + 1, note.size)..]] {
        expect_withheld("v2 = {note[..at]}{added}{rest} here\n")
      }
    }
  }
}
