// Promises that a shared crash report tells nothing of what its picked lanes held.

part of vecnote

// Two crash reports that differ only in their picked lanes give the same text and the same list.
pub proof fn crash_report_leaves_no_trace(a: Str, b: Str, plan: Plan) {
  require crash_reports_differ_only_in_picked(a, b, plan)

  claim redact_crash_report(a, plan) == redact_crash_report(b, plan)

  first_crash_lines_leave_no_trace(a.lines().size, a, b, plan)
}

spec fn crash_reports_differ_only_in_picked(a: Str, b: Str, plan: Plan) -> Bool {
  a.lines().size == b.lines().size
    and a.ends_with("\n") == b.ends_with("\n")
    and every index, line in a.lines() {
      crash_lines_differ_only_in_picked(line, b.lines()[index], plan)
    }
}

// Whether the lines are the same, or are register lines with the same start and the same picked
// lanes, whose notes agree on every bit outside those lanes.
spec fn crash_lines_differ_only_in_picked(a: Str, b: Str, plan: Plan) -> Bool {
  a == b
    or (read_register_line(a, plan) is some(first)
      and read_register_line(b, plan) is some(second)
      and first.head == second.head
      and first.mask == second.mask
      and notes_differ_only_in(first.mask, first.note, second.note))
}
