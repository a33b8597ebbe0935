// A crash report that was damaged on its way here mustn't give away a register.

import vecnote { LaneMask, Plan }

const hex = "0123456789abcdeffedcba9876543210"

fn expect_shared(report: Str, text: Str, listed: [Text] = []) {
  plan = Plan([("v1", LaneMask([2])), ("acc", LaneMask([]))])
  shared = vecnote.redact_crash_report(report, plan)
  expect shared.text == text
  expect shared.withheld.map(line => "{line}") == listed
}

fn as_text(line_number: Int) -> Text { "line {line_number}: the text may hold a register" }

test "text that has a zero byte is withheld" {
  wide = "v1 = {hex}:24,24,48,32\n".char_list().map(char => "{char}\u{0}").join("")
  expect_shared(wide, "[withheld]\n[withheld]\n", [as_text(1), as_text(2)])
  expect_shared("x\u{0}\u{0}\ndone\n", "[withheld]\ndone\n", [as_text(1)])
}

test "a run of hex goes on through underscores, and only its digits count" {
  line = each(
    "v2 = 123456789abcdef_fedcba9876543210:64,64",
    "v2 = 0123456789abcdef_fedcba98",
    "v2 = 01234567_89abcdef_fedcba98_76543210",
    "v2 = 0123456789abcdef__fedcba9876543210",
    "ffffffff8000abcd_entry",
  )
  expect_shared("{line}\n", "[withheld]\n", [as_text(1)])
}

test "a last line with no ending is withheld if it ends in a run, even after an underscore" {
  expect_shared("pc = abcd_", "[withheld]\n", [as_text(1)])
  expect_shared("pc = abcd_\n", "pc = abcd_\n")
  expect_shared("pc = __", "pc = __\n")
}
