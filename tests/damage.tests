// A crash report that was damaged on its way here mustn't give away a register.

import vecnote { LaneMask, Plan }
import ../samples { hex }
import ./crash_helpers { expect_shared }

test "both parts of a register line that's wrapped in its hex are withheld" {
  (report, position) = each(
    ("v1 = 012\n3456789abcdef_fedcba9876543210:24,24,48,32\n", 3),
    ("v1 = 0123456789abcdef\nfedcba9876543210:24,24,48,32\n", 16),
  )
  expect_shared(report, "v1 = [withheld]\n[withheld]\n", [
    (1, :bad_note(:bad_hex(position))),
    (2, :may_hold_register),
  ])
}

test "a line that loses the start of its name is read as another register's, if the plan has one" {
  plan = Plan([("vacc", LaneMask([0])), ("acc", LaneMask([]))])
  report = "v\nacc = {hex}:64,64\n"
  expect_shared(report, report, [], plan)
}

test "a last line with no ending is withheld if its widths don't fill the register" {
  expect_shared("v1 = {hex}:24,24,48,{each("3", "31")}", "v1 = [withheld]\n", [
    (1, :may_be_cut_short),
  ])
  expect_shared("acc = {hex}:{each("", "24,24 blanked 0", "24,24 ")}", "acc = [withheld]\n", [
    (1, :may_be_cut_short),
  ])
}

test "a last line with no ending keeps its answer if its widths are full, or its note is bad" {
  expect_shared(
    "v1 = {hex}:24,24,48,32",
    "v1 = 01234567000000000000ba9876543210:24,24,48,32 blanked 2\n",
  )
  expect_shared("v1 = {hex}:24,2", "v1 = [withheld]\n", [(1, :bad_note(:no_such_lane(2)))])
  expect_shared("acc = {hex}:24,", "acc = [withheld]\n", [(1, :bad_note(:bad_layout(36)))])
}

test "widths that don't fill the register are shared from a line that's ended, or a plain report" {
  note = "00000007000000000000ba9876543210:24,24,48,3"
  expect_shared("v1 = {hex}:24,24,48,3{each("\n", "\r\n")}", "v1 = {note} blanked 2\n")
  expect vecnote.redact_report("{hex}:24,24,48,3", LaneMask([2])) == "{note}\n"
}
