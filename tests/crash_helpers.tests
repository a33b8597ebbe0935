// Helpers that the tests of crash reports share.

import u128 { U128 }
import vecnote { Plan, RedactedCrashReport, WithheldReason, redact_crash_report }
import ../drawing { Picks, hex_of }
import ../samples { sample_plan }

pub fn redact(report: Str) -> RedactedCrashReport { redact_crash_report(report, sample_plan()) }

// Expects exactly this text, and just these lines to be listed, each with its number and reason.
pub fn expect_shared(
  report: Str,
  text: Str,
  withheld: [(Int, WithheldReason)] = [],
  plan: Plan = sample_plan(),
) {
  shared = redact_crash_report(report, plan)
  expect shared.text == text
  expect shared.withheld.map(line => (line.line_number, line.reason)) == withheld
}

// The secret is the picked lanes of `key`, and all of the two notes that are in text lines.
pub fn report_with(secret: U128, register: U128, picks: Picks, gap: Str, ending: Str) -> Text {
  key = register.bit_and(picks.secret_bits.bit_not()).bit_or(secret.bit_and(picks.secret_bits))
  lines = [
    "saved {hex_of(secret, gap).upper_ascii()}:64,64 here",
    " key = {hex_of(key, gap)}:{picks.widths} ",
    "v2={hex_of(secret, gap)}:8",
  ]

  "\u{feff}{lines.join(ending)}{ending}"
}
