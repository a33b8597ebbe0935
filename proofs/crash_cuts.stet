// Promises that a crash report which was cut short gives away no secret, and shows no false value.

part of vecnote

// Wherever a crash report is cut, each line that's shared keeps the secrets of the whole line.
pub proof fn cut_crash_report_shares_no_secret(whole: Str, cut: Str, plan: Plan, index: Int) {
  require whole.starts_with(cut), 0 <= index < cut.lines().size

  spec line = cut.lines()[index]
  spec is_unended = is_unended_at(index, cut)
  claim index < whole.lines().size
  claim copies_no_note(whole.lines()[index], share_crash_line(line, plan, is_unended))
  claim shares_no_picked_bit(whole.lines()[index], share_crash_line(line, plan, is_unended), plan)

  lines_are_cut(whole, cut, index)
  cut_line_copies_no_note(whole.lines()[index], line, plan, is_unended)
  cut_line_shares_no_picked_bit(whole.lines()[index], line, plan, is_unended)
}

// Wherever a crash report is cut, each note that's shared is true to the whole line's note.
pub proof fn cut_crash_report_shows_no_false_lane(whole: Str, cut: Str, plan: Plan, index: Int) {
  require whole.starts_with(cut), 0 <= index < cut.lines().size

  spec line = cut.lines()[index]
  spec is_unended = is_unended_at(index, cut)
  claim index < whole.lines().size
  claim shows_no_false_lane(whole.lines()[index], share_crash_line(line, plan, is_unended), plan)

  lines_are_cut(whole, cut, index)
  cut_line_shows_no_false_lane(whole.lines()[index], line, plan, is_unended)
}

// Whether what's copied is the start of the whole line, and stops before any note's hex in it.
spec fn copies_no_note(whole: Str, shared: SharedCrashLine) -> Bool {
  is_line_prefix(whole, shared.copied)
    and every at in 0..shared.copied.size { not is_note_hex(whole, at) }
}

// Whether `cut` is any start of the whole line. One that's cut between a CR and its LF keeps the
// CR.
spec fn is_line_prefix(whole: [u8], cut: [u8]) -> Bool { (whole + ['\r']).starts_with(cut) }

// Whether 32 hex digits begin here, with or without an underscore in the middle.
spec fn is_note_hex(text: [u8], start: Int) -> Bool {
  is_hex_run(text, start, 32) or is_split_hex(text, start)
}

spec fn is_hex_run(text: [u8], start: Int, size: Int) -> Bool {
  0 <= start <= text.size - size and every at in start..start + size { digit_of(text[at]) < 16 }
}

spec fn is_split_hex(text: [u8], start: Int) -> Bool {
  is_hex_run(text, start, 16) and is_hex_run(text, start + 17, 16) and text[start + 16] == '_'
}

// Whether a note is only shared from a register line, and without the lanes that the plan picks in
// the whole note. Any bit that's set was set there too, so none was moved out of those lanes.
spec fn shares_no_picked_bit(whole: Str, shared: SharedCrashLine, plan: Plan) -> Bool {
  :redacted(note, _) = shared.rest else return true
  register = read_register_line(whole, plan) else return false
  planned = planned_mask(whole, plan) else return false
  if decode(register.note) returns original {
    every k in 0..128 {
      if bits.bit(note.register, k) {
        bits.bit(original.register, k) and not notes.is_picked(original.layout, planned, k)
      }
    }
  } else {
    true
  }
}

// Whether a good note that's shared has all of its widths, and each lane has its true value unless
// it's marked as blanked.
spec fn shows_no_false_lane(whole: Str, shared: SharedCrashLine, plan: Plan) -> Bool {
  :redacted(note, marked) = shared.rest else return true
  register = read_register_line(whole, plan) else return false
  if decode(register.note) returns original { note.is_redaction_of(original, marked) } else { true }
}
