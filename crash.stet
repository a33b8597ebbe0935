// Redacts a crash report, which has text and named registers.

part of vecnote

const spaces = ascii_set(" \t")

// A 64-bit address has this many hex digits, so it's shared, and a register's 32 aren't.
const max_hex_run = 16

pub data RedactedCrashReport { text: Text, withheld: List<WithheldLine> }

// Lines are counted from 1, as in an editor.
pub data WithheldLine { line_number: Int, reason: WithheldReason }

pub type WithheldReason =
  | may_hold_register  // The line is text, and has a long run of hex, or may be a note cut short.
  | bad_note(Problem)  // The line is a register's. Positions are counted from its note's start.

WithheldLine is Shown {
  fn text(self) -> Text { "line {@line_number}: {@reason}" }
}

WithheldReason is Shown {
  fn text(self) -> Text {
    match self {
      :may_hold_register => "the text may hold a register"
      :bad_note(problem) => "{problem}"
    }
  }
}

// A line that starts with a name from the plan. The head is all that comes before the note, and
// the mask has both the plan's lanes and those of the line's mark.
data RegisterLine { head: Str, note: Str, mask: LaneMask }

// What's shared of a line: the start of it, which is copied, and what stands in for the rest.
data SharedLine { copied: Str, rest: Replacement }
type Replacement = nothing | redacted(Note, LaneMask) | withheld(WithheldReason)

// Returns the report with each of the plan's registers redacted and marked, and each line ended by
// LF. Text is copied. Whatever may hold a secret and can't be redacted is withheld, and listed.
pub fn redact_crash_report(report: Str, plan: Plan) -> RedactedCrashReport {
  lines = report.lines()
  var text = "", withheld = List<WithheldLine>()
  for index, line in lines {
    may_be_cut = index == lines.size - 1 and not report.ends_with("\n")
    shared = share_line(line, plan, may_be_cut)
    add_line(edit text, shared)
    if shared.rest is :withheld(reason) {
      withheld.push(WithheldLine { line_number: index + 1, reason })
    }
  }

  RedactedCrashReport { text, withheld }
}

fn share_line(line: Str, plan: Plan, may_be_cut: Bool) -> SharedLine {
  if read_register_line(line, plan) is some(register) {
    note = redact_line(register.note, register.mask) catch problem {
      return SharedLine { copied: register.head, rest: :withheld(:bad_note(problem)) }
    }

    return SharedLine { copied: register.head, rest: :redacted(note, register.mask) }
  }

  if may_hold_register(line, may_be_cut) {
    return SharedLine { copied: "", rest: :withheld(:may_hold_register) }
  }

  SharedLine { copied: if line.is_blank() { "" } else { line }, rest: :nothing }
}

fn read_register_line(line: Str, plan: Plan) -> RegisterLine? {
  trimmed = line.trim_end_chars(spaces)
  (name, after) = trimmed.cut('=')
  rest = (try after).trim_start_chars(spaces)
  planned = try plan.mask_for(name.trim_chars(spaces))
  (note, marked) = marks.split_mark(rest)
  RegisterLine { head: trimmed[..trimmed.size - rest.size], note, mask: planned.union(marked) }
}

fn may_hold_register(text: [u8], may_be_cut: Bool) -> Bool {
  var run = 0
  for byte in text {
    run = if byte.to_digit(16) is none { 0 } else { run + 1 }
    if run > max_hex_run { return true }
  }

  may_be_cut and run > 0
}

fn add_line(edit out: Text, line: SharedLine) {
  out.add(line.copied)
  match line.rest {
    :nothing => {}
    :redacted(note, mask) => {
      add_note(edit out, note)
      marks.add_mark(edit out, mask)
    }
    :withheld(_) => out.add("[withheld]")
  }

  out.push('\n')
}
