// Redacts a plain report, which has one note on each line.

part of vecnote

// The first line of a plain report that was rejected. Lines are counted from 1, as in an editor.
pub data BadLine { line_number: Int, problem: Problem }

BadLine is Shown {
  fn text(self) -> Text { "line {@line_number}: {@problem}" }
}

// Returns the plain report with the mask's lanes and the bits above the last lane blanked in every
// note, and each line ended by LF. Blank lines are kept. Any other line that isn't a note is
// rejected, as it may hold what was to be hidden.
pub fn redact_report(report: Str, mask: LaneMask) -> Text fails BadLine {
  claim succeeds
    == every line in report.lines() { line.is_blank() or redact_note(line, mask) succeeds }

  // Nothing is shared but the redacted notes, each on the line that it came from.
  claim if succeeds {
    result == report.lines().flat_map(line => written_plain_line(line, mask))
  }

  claim if fails bad { is_first_bad_line(report.lines(), mask, bad) }

  lines = report.lines()
  var redacted = ""
  for index, line in lines {
    invariant redacted == lines[..index].flat_map(done => written_plain_line(done, mask))

    if not line.is_blank() {
      note = redact_note(line, mask) catch problem {
        fail BadLine { line_number: index + 1, problem }
      }

      add_note(edit redacted, note)
    }

    redacted.push('\n')
  }

  redacted
}

spec fn written_plain_line(line: Str, mask: LaneMask) -> [u8] {
  if not line.is_blank() and redact_note(line, mask) returns note {
    written(note) + ['\n']
  } else {
    ['\n']
  }
}

// Whether this names the first line that's neither blank nor can be redacted, and that line's
// problem.
spec fn is_first_bad_line(lines: [Str], mask: LaneMask, bad: BadLine) -> Bool {
  index = bad.line_number - 1
  0 <= index < lines.size
    and (every line in lines[..index] { line.is_blank() or redact_note(line, mask) succeeds })
    and not lines[index].is_blank()
    and redact_note(lines[index], mask) fails problem
    and bad.problem == problem
}
