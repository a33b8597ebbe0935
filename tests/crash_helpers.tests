// How the tests of crash reports make their calls.

import vecnote { Plan, RedactedCrashReport, WithheldReason, redact_crash_report }
import ../samples { sample_plan }

pub fn redact(report: Str) -> RedactedCrashReport { redact_crash_report(report, sample_plan()) }

// Expects exactly this text, and just these lines to be listed, each with its number and reason.
pub fn expect_shared(
  report: Str,
  text: Str,
  withheld: [(Int, WithheldReason)] = [],
  plan: Plan = sample_plan(),
) {
  shared = redact_crash_report(report, plan)
  expect shared.text == text
  expect shared.withheld.map(line => (line.line_number, line.reason)) == withheld
}
