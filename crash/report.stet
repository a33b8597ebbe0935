// Redacts a crash report, which has text and named registers, one line at a time.

part of vecnote

// Returns the report with each of the plan's registers redacted and marked, and each line ended by
// LF. Text is copied. Whatever may hold a secret and can't be redacted is withheld, and listed, and
// so is a note that may have been cut short.
pub fn redact_crash_report(report: Str, plan: Plan) -> RedactedCrashReport {
  spec count = report.lines().size
  claim result.text == text_of_first(count, report, plan)
  claim result.withheld == withheld_of_first(count, report, plan)

  lines = report.lines()
  var text = "", withheld = List<WithheldLine>()
  for index, line in lines {
    // The text and the list both cover just the lines that are done.
    invariant text == text_of_first(index, report, plan)
    invariant withheld == withheld_of_first(index, report, plan)

    is_unended = index == lines.size - 1 and not report.ends_with("\n")
    shared = share_crash_line(line, plan, is_unended)
    add_crash_line(edit text, shared)
    if shared.rest is :withheld(reason) {
      withheld.push(WithheldLine { line_number: index + 1, reason })
    }
  }

  RedactedCrashReport { text, withheld }
}

// The text that's returned for the report's first lines.
spec fn text_of_first(count: Int, report: Str, plan: Plan) -> [u8] {
  require 0 <= count <= report.lines().size

  if count == 0 { return [] }
  text_of_first(count - 1, report, plan) + written_crash_line(shared_at(count - 1, report, plan))
}

// Those of the report's first lines that are listed as withheld.
spec fn withheld_of_first(count: Int, report: Str, plan: Plan) -> [WithheldLine] {
  require 0 <= count <= report.lines().size

  if count == 0 { return [] }
  before = withheld_of_first(count - 1, report, plan)
  :withheld(reason) = shared_at(count - 1, report, plan).rest else return before
  before + [WithheldLine { line_number: count, reason }]
}

// What's shared of the report's line at this index.
spec fn shared_at(index: Int, report: Str, plan: Plan) -> SharedCrashLine {
  require 0 <= index < report.lines().size

  share_crash_line(report.lines()[index], plan, is_unended_at(index, report))
}

// Whether this is the last line and has no line ending, so that it may have been cut short.
spec fn is_unended_at(index: Int, report: Str) -> Bool {
  index == report.lines().size - 1 and not report.ends_with("\n")
}
