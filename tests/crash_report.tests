// A crash report as a whole: its lines, their endings, and the list of those that were withheld.

import vecnote { LaneMask, Plan }
import ../samples { hex }
import ./crash_helpers { expect_shared, redact }

test "text is copied, and each register is redacted with its own mask and marked" {
  report = """
    Trap at 0xffffffff8000ABCD
    pc = 0x4010
      v1  = {hex}:24,24,48,32
    v12={hex}:32,32,64 \t
    acc = {hex}:24,24
    v1 = {hex}:8,8,8

    """
  shared = """
    Trap at 0xffffffff8000ABCD
    pc = 0x4010
      v1  = 01234567000000000000ba9876543210:24,24,48,32 blanked 2
    v12=0123456789abcdef0000000000000000:32,32,64 blanked 0,1
    acc = 00000000000000000000ba9876543210:24,24
    v1 = 00000000000000000000000000003210:8,8,8 blanked 2

    """
  expect_shared(report, shared)
}

test "line endings, a byte order mark and blank lines are treated as in a plain report" {
  report = "\u{feff}acc = {hex.upper_ascii()}:064,64\r\n   \r\nnaïve text \r\n"
  expect_shared(report, "acc = {hex}:64,64\n\nnaïve text \n")
  expect_shared(each("", "\u{feff}"), "")
  expect_shared("\n\u{a0}\t\nv1=", "\n\nv1=[withheld]\n", [(3, :bad_note(:bad_hex(0)))])
}

test "a CR with no LF after it doesn't end a line" {
  expect_shared("Trap\rv1 = {hex}:24,24,48,32\r", "[withheld]\n", [(1, :may_hold_register)])
}

test "lines that were already withheld stay as they are, and only a register's is listed again" {
  report = "v1 = [withheld]\n[withheld]\n"
  expect_shared(report, report, [(1, :bad_note(:bad_hex(0)))])
}

test "an empty plan withholds every register" {
  expect_shared("v1 = {hex}:24,24,48,32\n", "[withheld]\n", [(1, :may_hold_register)], Plan([]))
}

test "a withheld line prints its number and its reason" {
  expect redact("v1 = {hex}:64,64\n\nv2 = 01").withheld.map(line => "{line}")
    == ["line 1: the layout has no lane 2", "line 3: the text may hold a register"]
  expect redact("v1 = 012\nacc = {hex}:24,\nacc = {hex}:24").withheld.map(line => "{line}") == [
    "line 1: malformed hex at position 3: expected 32 hex digits and a colon",
    "line 2: malformed layout at position 36: expected widths such as 24,48",
    "line 3: the note may be cut short",
  ]
}

test "a long report with a large plan keeps each line's number and mask" {
  count = 20_000
  registers = List.filled_by(count, n => "r{n}")
  plan = Plan(List.filled_by(count, n => (registers[n][..], LaneMask([n % 3]))))
  shared = vecnote.redact_crash_report(registers.map(name => "{name}={hex}:64,64\n").join(""), plan)
  notes = [
    "0123456789abcdef0000000000000000:64,64 blanked 0",
    "0000000000000000fedcba9876543210:64,64 blanked 1",
    "[withheld]",
  ]

  expect shared.text == List.filled_by(count, n => "r{n}={notes[n % 3]}\n").join("")
  expect shared.withheld.map(line => line.line_number) == List.filled_by(count / 3, n => 3 * n + 3)
}
