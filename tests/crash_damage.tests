// A crash report that was wrapped, lost its start or is in UTF-16 mustn't give away a register.

import u128 { U128 }
import vecnote { LaneMask, Plan }
import ../drawing { Width, hex_of, picks_of }
import ../samples { hex }
import ./crash_helpers { expect_shared, report_with }

test "both parts of a register line that's wrapped in its hex are withheld" {
  (report, position) = each(
    ("v1 = 012\n3456789abcdef_fedcba9876543210:24,24,48,32\n", 3),
    ("v1 = 0123456789abcdef\nfedcba9876543210:24,24,48,32\n", 16),
  )
  expect_shared(report, "v1 = [withheld]\n[withheld]\n", [
    (1, :bad_note(:bad_hex(position))),
    (2, :may_hold_register),
  ])
}

test "a register line that's wrapped in its widths is redacted by those before the wrap" {
  expect_shared(
    "v1 = {hex}:24,24,4\n8,32\n",
    "v1 = 00000000000000000000ba9876543210:24,24,4 blanked 2\n8,32\n",
  )
}

test "a line that loses the start of its name is read as another register's, if the plan has one" {
  plan = Plan([("vacc", LaneMask([0])), ("acc", LaneMask([]))])
  report = "v\nacc = {hex}:64,64\n"
  expect_shared(report, report, [], plan)
}

test "a line that's read as another register's stays secret, if that one picks its lanes too" {
  plan = Plan([("vacc", LaneMask([0])), ("acc", LaneMask([0]))])
  shared = "v\nacc = 0123456789abcdef0000000000000000:64,64 blanked 0\n"
  expect_shared("v\nacc = {hex}:64,64\n", shared, [], plan)
}

test "a line that's wrapped or has lost its start shares no secret above the last 4 digits" (
  drawn: List<Width>,
  choices: U128,
  register: U128,
) {
  picks = picks_of(drawn, choices)
  plan = Plan([("key", LaneMask(picks.lanes))])
  other = register.bit_xor(picks.secret_bits.shr(16).shl(16))
  for gap in ["", "_"] {
    first = " key = {hex_of(register, gap)}:{picks.widths}\r\n"
    second = " key = {hex_of(other, gap)}:{picks.widths}\r\n"
    for at in 0..=first.size {
      expect vecnote.redact_crash_report(first[at..], plan)
        == vecnote.redact_crash_report(second[at..], plan)
      for wrap in ["\n", "\r\n", "\n  "] {
        expect vecnote.redact_crash_report("{first[..at]}{wrap}{first[at..]}", plan)
          == vecnote.redact_crash_report("{second[..at]}{wrap}{second[at..]}", plan)
      }
    }
  }
}

// ASCII text in UTF-16 or UTF-32, which has zero bytes before or after each character.
fn widened(text: Str, unit: Str) -> Text {
  text.trim_prefix("\u{feff}").char_list().map(char => unit.replace("c", "{char}")).join("")
}

test "what's shared of a report in UTF-16 or UTF-32 doesn't depend on its secrets" (
  drawn: List<Width>,
  choices: U128,
  register: U128,
  secret: U128,
  is_crlf: Bool,
) {
  picks = picks_of(drawn, choices)
  plan = Plan([("key", LaneMask(picks.lanes))])
  ending = if is_crlf { "\r\n" } else { "\n" }
  for unit in ["c\u{0}", "\u{0}c", "c\u{0}\u{0}\u{0}", "\u{0}\u{0}\u{0}c"] {
    first = widened(report_with(secret, register, picks, "", ending), unit)
    second = widened(report_with(secret.bit_not(), register, picks, "", ending), unit)
    for size in 0..=first.size {
      expect vecnote.redact_crash_report(first[..size], plan)
        == vecnote.redact_crash_report(second[..size], plan)
    }
  }
}
