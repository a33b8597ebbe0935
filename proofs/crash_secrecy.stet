// The proof that a shared crash report tells nothing of what its picked lanes held.

part of vecnote

// Two crash reports that differ only in their picked lanes give the same text and the same list.
pub proof fn crash_report_leaves_no_trace(a: Str, b: Str, plan: Plan) {
  require crash_reports_differ_only_in_picked(a, b, plan)

  claim redact_crash_report(a, plan) == redact_crash_report(b, plan)

  first_lines_leave_no_trace(a.lines().size, a, b, plan)
}

spec fn crash_reports_differ_only_in_picked(a: Str, b: Str, plan: Plan) -> Bool {
  a.lines().size == b.lines().size
    and a.ends_with("\n") == b.ends_with("\n")
    and every index, line in a.lines() {
      crash_lines_differ_only_in_picked(line, b.lines()[index], plan)
    }
}

// Whether the lines are the same, or are register lines with the same start and the same picked
// lanes, whose notes agree on every bit outside those lanes.
spec fn crash_lines_differ_only_in_picked(a: Str, b: Str, plan: Plan) -> Bool {
  a == b
    or (read_register_line(a, plan) is some(first)
      and read_register_line(b, plan) is some(second)
      and first.head == second.head
      and first.mask == second.mask
      and lines_differ_only_in(first.mask, first.note, second.note))
}

proof fn first_lines_leave_no_trace(count: Int, a: Str, b: Str, plan: Plan) {
  require crash_reports_differ_only_in_picked(a, b, plan), 0 <= count <= a.lines().size
  decreases count

  claim text_of_first(count, a, plan) == text_of_first(count, b, plan)
  claim withheld_of_first(count, a, plan) == withheld_of_first(count, b, plan)

  if count > 0 {
    first_lines_leave_no_trace(count - 1, a, b, plan)
    may_be_cut = is_unended(count - 1, a)
    crash_line_leaves_no_trace(a.lines()[count - 1], b.lines()[count - 1], plan, may_be_cut)
  }
}

proof fn crash_line_leaves_no_trace(a: Str, b: Str, plan: Plan, may_be_cut: Bool) {
  require crash_lines_differ_only_in_picked(a, b, plan)

  claim share_line(a, plan, may_be_cut) == share_line(b, plan, may_be_cut)

  if a != b
      and read_register_line(a, plan) is some(first)
      and read_register_line(b, plan) is some(second) {
    note_leaves_no_trace(first.note, second.note, first.mask)
  }
}

proof fn note_leaves_no_trace(a: Str, b: Str, mask: LaneMask) {
  require lines_differ_only_in(mask, a, b)

  claim if redact_line(a, mask) returns first {
    redact_line(b, mask) returns second and first == second
  }

  claim if redact_line(a, mask) fails first {
    redact_line(b, mask) fails second and first == second
  }

  if a != b and redact_line(a, mask) returns first and redact_line(b, mask) returns second {
    same_bits_are_equal(first.register, second.register)
  }
}
