// Steps that show that picked lanes leave no trace, in a note and then in each kind of report.

part of vecnote

proof fn same_bits_are_equal(a: U128, b: U128) {
  require every k in 0..128 { bits.bit(a, k) == bits.bit(b, k) }

  claim a == b
}

// Two notes that differ only in picked lanes are redacted to the same note, or get the same
// problem.
proof fn note_leaves_no_trace(a: Str, b: Str, mask: LaneMask) {
  require notes_differ_only_in(mask, a, b)

  claim if redact_note(a, mask) returns first {
    redact_note(b, mask) returns second and first == second
  }

  claim if redact_note(a, mask) fails first {
    redact_note(b, mask) fails second and first == second
  }

  if a != b and redact_note(a, mask) returns first and redact_note(b, mask) returns second {
    same_bits_are_equal(first.register, second.register)
  }
}

spec fn is_shared_alike(mask: LaneMask, a: Str, b: Str) -> Bool {
  a.is_blank() == b.is_blank()
    and (redact_note(a, mask) succeeds) == (redact_note(b, mask) succeeds)
    and written_plain_line(a, mask) == written_plain_line(b, mask)
}

proof fn plain_line_leaves_no_trace(a: Str, b: Str, mask: LaneMask) {
  require notes_differ_only_in(mask, a, b)

  claim is_shared_alike(mask, a, b)

  if a != b {
    // Both lines are notes, so neither is shared as a blank line.
    note_is_not_blank(a)
    note_is_not_blank(b)
    note_leaves_no_trace(a, b, mask)
  }
}

proof fn crash_line_leaves_no_trace(a: Str, b: Str, plan: Plan, is_unended: Bool) {
  require crash_lines_differ_only_in_picked(a, b, plan)

  claim share_crash_line(a, plan, is_unended) == share_crash_line(b, plan, is_unended)

  if a != b
      and read_register_line(a, plan) is some(first)
      and read_register_line(b, plan) is some(second) {
    note_leaves_no_trace(first.note, second.note, first.mask)
  }
}

proof fn first_crash_lines_leave_no_trace(count: Int, a: Str, b: Str, plan: Plan) {
  require crash_reports_differ_only_in_picked(a, b, plan), 0 <= count <= a.lines().size
  decreases count

  claim text_of_first(count, a, plan) == text_of_first(count, b, plan)
  claim withheld_of_first(count, a, plan) == withheld_of_first(count, b, plan)

  if count > 0 {
    first_crash_lines_leave_no_trace(count - 1, a, b, plan)
    is_unended = is_unended_at(count - 1, a)
    crash_line_leaves_no_trace(a.lines()[count - 1], b.lines()[count - 1], plan, is_unended)
  }
}
