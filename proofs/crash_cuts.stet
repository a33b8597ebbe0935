// The proof that a crash report which was cut short gives away no secret, and shows no false value.

part of vecnote

// Wherever a crash report is cut, each line that's shared keeps the secrets of the whole line, and
// is true to the rest of it.
pub proof fn cut_crash_report_shares_no_secret(whole: Str, cut: Str, plan: Plan, index: Int) {
  require whole.starts_with(cut), 0 <= index < cut.lines().size

  spec line = cut.lines()[index]
  spec may_be_cut = is_unended(index, cut)
  claim index < whole.lines().size
  claim copies_no_note(whole.lines()[index], share_line(line, plan, may_be_cut))
  claim shares_no_picked_bit(whole.lines()[index], share_line(line, plan, may_be_cut), plan)
  claim shows_no_false_lane(whole.lines()[index], share_line(line, plan, may_be_cut), plan)

  lines_are_cut(whole, cut, index)
  cut_line_copies_no_note(whole.lines()[index], line, plan, may_be_cut)
  cut_line_shares_no_picked_bit(whole.lines()[index], line, plan, may_be_cut)
  cut_line_shows_no_false_lane(whole.lines()[index], line, plan, may_be_cut)
}

// Whether what's copied is the start of the whole line, and stops before any note's hex in it.
spec fn copies_no_note(whole: Str, shared: SharedLine) -> Bool {
  is_start_of(whole, shared.copied)
    and every at in 0..shared.copied.size { not is_note_hex(whole, at) }
}

// Whether 32 hex digits begin here, with or without an underscore in the middle.
spec fn is_note_hex(text: [u8], start: Int) -> Bool {
  is_hex_run(text, start, 32) or is_split_hex(text, start)
}

spec fn is_hex_run(text: [u8], start: Int, size: Int) -> Bool {
  0 <= start <= text.size - size and every at in start..start + size { digit_of(text[at]) < 16 }
}

spec fn is_split_hex(text: [u8], start: Int) -> Bool {
  is_hex_run(text, start, 16) and is_hex_run(text, start + 17, 16) and text[start + 16] == '_'
}

// Whether a note is only shared from a register line, and without the lanes that the plan picks in
// the whole note. Any bit that's set was set there too, so none was moved out of those lanes.
spec fn shares_no_picked_bit(whole: Str, shared: SharedLine, plan: Plan) -> Bool {
  :redacted(note, _) = shared.rest else return true
  register = read_register_line(whole, plan) else return false
  planned = planned_mask(whole, plan) else return false
  if decode(register.note) returns original {
    every k in 0..128 {
      if bits.bit(note.register, k) {
        bits.bit(original.register, k) and not notes.is_picked(original.layout, planned, k)
      }
    }
  } else {
    true
  }
}

// Whether a good note that's shared has all of its widths, and each lane has its true value unless
// it's marked as blanked.
spec fn shows_no_false_lane(whole: Str, shared: SharedLine, plan: Plan) -> Bool {
  :redacted(note, marked) = shared.rest else return true
  register = read_register_line(whole, plan) else return false
  if decode(register.note) returns original { note.is_redaction_of(original, marked) } else { true }
}

// A line that's cut between a CR and its LF keeps the CR.
spec fn is_start_of(whole: [u8], cut: [u8]) -> Bool { (whole + ['\r']).starts_with(cut) }

spec fn is_left_of(whole: [u8], cut: [u8], may_be_cut: Bool) -> Bool {
  is_start_of(whole, cut) and (may_be_cut or cut.size == whole.size)
}

// A cut only changes the last line that's left, and only if that has lost its ending.
proof fn lines_are_cut(whole: Str, cut: Str, index: Int) {
  require whole.starts_with(cut), 0 <= index < cut.lines().size

  claim index < whole.lines().size
  claim is_left_of(whole.lines()[index], cut.lines()[index], is_unended(index, cut))

  byte_lines_are_cut(whole, cut, index)
}

proof fn byte_lines_are_cut(whole: [u8], cut: [u8], index: Int) {
  require whole.starts_with(cut), 0 <= index < cut.line_list().size
  decreases index

  claim index < whole.line_list().size
  claim is_left_of(
    whole.line_list()[index],
    cut.line_list()[index],
    index == cut.line_list().size - 1 and not cut.ends_with("\n"),
  )

  end = cut.find_or_end('\n')
  if end < cut.size and index > 0 {
    byte_lines_are_cut(whole[end + 1..], cut[end + 1..], index - 1)
  }
}

proof fn cut_line_copies_no_note(whole: Str, cut: Str, plan: Plan, may_be_cut: Bool) {
  require is_left_of(whole, cut, may_be_cut)

  claim copies_no_note(whole, share_line(cut, plan, may_be_cut))

  prove every at in 0..cut.size {
    if is_note_hex(whole, at) { is_unsafe_text(cut, may_be_cut) }
  } by {
    cut_hex_is_unsafe(whole, cut, may_be_cut, at)
  }

  head_has_no_note(whole, cut, plan)
}

// Text is withheld if it has any of a note's hex: either 18 characters of it are left, or the cut
// is in them.
proof fn cut_hex_is_unsafe(whole: [u8], cut: [u8], may_be_cut: Bool, start: Int) {
  require is_left_of(whole, cut, may_be_cut), is_note_hex(whole, start), start < cut.size

  claim is_unsafe_text(cut, may_be_cut)

  run_has_its_digits(cut, start, min(start + 18, cut.size), start + 16)
}

// Hex digits are all counted in their run, even if there's an underscore at `gap`.
proof fn run_has_its_digits(text: [u8], start: Int, end: Int, gap: Int) {
  require 0 <= start <= end <= text.size
  require every at in start..end { digit_of(text[at]) < 16 or (at == gap and text[at] == '_') }
  decreases end

  claim run_before(text, end) >= end - start - Int(start <= gap < end and text[gap] == '_')

  if start < end { run_has_its_digits(text, start, end - 1, gap) }
}

// A name is too short to hold a note's hex.
proof fn head_has_no_note(whole: Str, cut: Str, plan: Plan) {
  require is_start_of(whole, cut)

  claim if read_register_line(cut, plan) is some(register) {
    is_start_of(whole, register.head)
      and every at in 0..register.head.size { not is_note_hex(whole, at) }
  }

  if planned_mask(cut, plan) is not none {
    prove name_end_of(cut) < whole.size and digit_of(whole[name_end_of(cut)]) >= 16
    prove whole[name_end_of(cut)] != '_'
  }
}

proof fn cut_line_shares_no_picked_bit(whole: Str, cut: Str, plan: Plan, may_be_cut: Bool) {
  require is_start_of(whole, cut)

  claim shares_no_picked_bit(whole, share_line(cut, plan, may_be_cut), plan)

  if read_register_line(cut, plan) is some(left) and decode(left.note) succeeds {
    cut_note_is_the_start(whole, cut, plan)
    if read_register_line(whole, plan) is some(register) {
      cut_note_shares_no_picked_bit(register.note, left.note, left.mask)
    }
  }
}

proof fn cut_line_shows_no_false_lane(whole: Str, cut: Str, plan: Plan, may_be_cut: Bool) {
  require is_left_of(whole, cut, may_be_cut)

  claim shows_no_false_lane(whole, share_line(cut, plan, may_be_cut), plan)

  if may_be_cut and read_register_line(cut, plan) is some(left) and decode(left.note) succeeds {
    cut_note_is_the_start(whole, cut, plan)
    if read_register_line(whole, plan) is some(register) {
      full_note_was_not_cut(register.note, left.note)
    }
  }
}

// What's left of a good note has no spaces, so it can't reach into the whole line's mark.
proof fn cut_note_is_the_start(whole: Str, cut: Str, plan: Plan) {
  require is_start_of(whole, cut)

  claim if read_register_line(cut, plan) is some(left) and decode(left.note) succeeds {
    planned_mask(whole, plan) == planned_mask(cut, plan)
      and read_register_line(whole, plan) is some(register)
      and register.note.starts_with(left.note)
  }

  if read_register_line(cut, plan) is some(left) and decode(left.note) succeeds {
    cut_register_is_the_same(whole, cut, plan)
    note_has_no_space_or_sign(left.note)
    note_is_in_its_line(cut, plan)
  }
}

proof fn cut_register_is_the_same(whole: Str, cut: Str, plan: Plan) {
  require is_start_of(whole, cut), planned_mask(cut, plan) is not none

  claim sign_of(whole) == sign_of(cut) and planned_mask(whole, plan) == planned_mask(cut, plan)
}

// A note comes straight after its head, and runs up to a space or the end of the line.
proof fn note_is_in_its_line(line: Str, plan: Plan) {
  claim if read_register_line(line, plan) is some(register) {
    start = register.head.size
    end = start + register.note.size
    end <= line.size
      and line[start..end] == register.note
      and (end == line.size or spaces.has(line[end]))
  }
}

proof fn note_has_no_space_or_sign(note: Str) {
  require decode(note) succeeds

  claim note.size > 0 and every byte in note.bytes { byte > ' ' and byte != '=' }

  start = colon_of(note) + 1
  if note.size > start { widths_have_no_space_or_sign(none, note[start..]) }
}

proof fn widths_have_no_space_or_sign(so_far: Int?, text: [u8]) {
  require (so_far else 0) >= 0, widths_after(so_far, text) is not none
  decreases text.size

  claim every byte in text { byte > ' ' and byte != '=' }

  if text.size > 0 {
    next: Int? = if '0' <= text[0] <= '9' { (so_far else 0) * 10 + text[0] - '0' } else { none }
    widths_have_no_space_or_sign(next, text[1..])
  }
}
