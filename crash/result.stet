// What a caller gets back for a crash report.

part of vecnote

pub data RedactedCrashReport { text: Text, withheld: List<WithheldLine> }

// Lines are counted from 1, as in an editor.
pub data WithheldLine { line_number: Int, reason: WithheldReason }

pub type WithheldReason =
  | may_hold_register  // The line is text, and may have all or part of a note's hex.
  | bad_note(Problem)  // The line is a register's. Positions are counted from its note's start.
  | may_be_cut_short   // The line is a register's, and may have lost some of its widths.

WithheldLine is Shown {
  fn text(self) -> Text { "line {@line_number}: {@reason}" }
}

WithheldReason is Shown {
  fn text(self) -> Text {
    match self {
      :may_hold_register => "the text may hold a register"
      :bad_note(problem) => "{problem}"
      :may_be_cut_short => "the note may be cut short"
    }
  }
}
