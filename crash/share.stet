// Decides what's shared of one line of a crash report.

part of vecnote

// What's shared of a line: the start of it, which is copied, and what stands in for the rest.
data SharedCrashLine { copied: Str, rest: Replacement }
type Replacement = nothing | redacted(Note, LaneMask) | withheld(WithheldReason)

// A line is unended if it's the report's last and has no line ending, so it may have been cut
// short.
fn share_crash_line(line: Str, plan: Plan, is_unended: Bool) -> SharedCrashLine {
  claim if read_register_line(line, plan) is some(register) {
    result.copied == register.head and is_replaced(register, is_unended, result.rest)
  } else if is_unsafe_text(line, is_unended) {
    result.copied == "" and result.rest is :withheld(:may_hold_register)
  } else {
    result.rest is :nothing and result.copied == if line.is_blank() { "" } else { line }
  }

  if read_register_line(line, plan) is some(register) {
    note = redact_note(register.note, register.mask) catch problem {
      return SharedCrashLine { copied: register.head, rest: :withheld(:bad_note(problem)) }
    }

    // Widths that fill the register can't have been cut. Any others may have been.
    if is_unended and note.layout.total_width() < bits.register_width {
      return SharedCrashLine { copied: register.head, rest: :withheld(:may_be_cut_short) }
    }

    return SharedCrashLine { copied: register.head, rest: :redacted(note, register.mask) }
  }

  if may_hold_register(line, is_unended) {
    return SharedCrashLine { copied: "", rest: :withheld(:may_hold_register) }
  }

  SharedCrashLine { copied: if line.is_blank() { "" } else { line }, rest: :nothing }
}

// Whether the note is redacted with the line's mask, or withheld for the problem that it has alone,
// or because a cut may have taken some of its widths.
spec fn is_replaced(register: RegisterLine, is_unended: Bool, rest: Replacement) -> Bool {
  if redact_note(register.note, register.mask) returns alone {
    if is_unended and alone.layout.width_list().sum() < 128 {
      rest is :withheld(:may_be_cut_short)
    } else {
      rest is :redacted(note, mask) and note == alone and mask == register.mask
    }
  } else {
    rest is :withheld(:bad_note(problem))
      and redact_note(register.note, register.mask) fails alone
      and problem == alone
  }
}
