// A crash report that was damaged on its way here mustn't give away a register.

import vecnote { LaneMask, Plan }
import ../samples { hex }
import ./crash_helpers { expect_shared }

test "text that has a zero byte is withheld" {
  wide = "v1 = {hex}:24,24,48,32\n".char_list().map(char => "{char}\u{0}").join("")
  expect_shared(wide, "[withheld]\n[withheld]\n", [
    (1, :may_hold_register),
    (2, :may_hold_register),
  ])
  expect_shared("x\u{0}\u{0}\ndone\n", "[withheld]\ndone\n", [(1, :may_hold_register)])
}

test "a run of hex goes on through underscores, and only its digits count" {
  line = each(
    "v2 = 123456789abcdef_fedcba9876543210:64,64",
    "v2 = 0123456789abcdef_fedcba98",
    "v2 = 01234567_89abcdef_fedcba98_76543210",
    "v2 = 0123456789abcdef__fedcba9876543210",
    "ffffffff8000abcd_entry",
  )
  expect_shared("{line}\n", "[withheld]\n", [(1, :may_hold_register)])
}

test "a last line with no ending is withheld if it ends in a run, even after an underscore" {
  expect_shared("pc = abcd_", "[withheld]\n", [(1, :may_hold_register)])
  expect_shared("pc = abcd_\n", "pc = abcd_\n")
  expect_shared("pc = __", "pc = __\n")
}

test "both parts of a register line that's wrapped in its hex are withheld" {
  (report, position) = each(
    ("v1 = 012\n3456789abcdef_fedcba9876543210:24,24,48,32\n", 3),
    ("v1 = 0123456789abcdef\nfedcba9876543210:24,24,48,32\n", 16),
  )
  expect_shared(report, "v1 = [withheld]\n[withheld]\n", [
    (1, :bad_note(:bad_hex(position))),
    (2, :may_hold_register),
  ])
}

test "text is withheld if it has over 4 hex digits, a colon and a decimal digit" {
  line = each(
    "fedcba9876543210:24,24,48,32",
    "43210:24,24,48,32",
    "4_3210:8",
    "43210_:8",
    "v2 = 0123456789abcdexfedcba9876543210:24,24,48,32",
    "v2 = 0123456789abcdef fedcba9876543210:64,64",
  )
  expect_shared("{line}\n", "[withheld]\n", [(1, :may_hold_register)])
}

test "a line that loses the start of its name is read as another register's, if the plan has one" {
  plan = Plan([("vacc", LaneMask([0])), ("acc", LaneMask([]))])
  report = "v\nacc = {hex}:64,64\n"
  expect_shared(report, report, [], plan)
}

test "times, addresses and hex that's too short to tell from them are copied" {
  report = """
    2027-01-07 12:30:45,012 trap at main.c:42
    ffffffff8000abcd: 48 89 e5
    pc = 0xffff_ffff_8000_abcd
    pci 0000:00:1f.2
    RSP: 0018:ffffc90000013e08
    3210:24,24,48,32
    v2 = 0123456789abcdef fedcba9876543210
    43210:a 43210:_8 43210 :8 43210:

    """
  expect_shared(report, report)
}

test "a last line with no ending is withheld if its widths don't fill the register" {
  expect_shared("v1 = {hex}:24,24,48,{each("3", "31")}", "v1 = [withheld]\n", [
    (1, :may_be_cut_short),
  ])
  expect_shared("acc = {hex}:{each("", "24,24 blanked 0", "24,24 ")}", "acc = [withheld]\n", [
    (1, :may_be_cut_short),
  ])
}

test "a last line with no ending keeps its answer if its widths are full, or its note is bad" {
  expect_shared(
    "v1 = {hex}:24,24,48,32",
    "v1 = 01234567000000000000ba9876543210:24,24,48,32 blanked 2\n",
  )
  expect_shared("v1 = {hex}:24,2", "v1 = [withheld]\n", [(1, :bad_note(:no_such_lane(2)))])
  expect_shared("acc = {hex}:24,", "acc = [withheld]\n", [(1, :bad_note(:bad_layout(36)))])
}

test "widths that don't fill the register are shared from a line that's ended, or a plain report" {
  note = "00000007000000000000ba9876543210:24,24,48,3"
  expect_shared("v1 = {hex}:24,24,48,3{each("\n", "\r\n")}", "v1 = {note} blanked 2\n")
  expect vecnote.redact_report("{hex}:24,24,48,3", LaneMask([2])) == "{note}\n"
}
