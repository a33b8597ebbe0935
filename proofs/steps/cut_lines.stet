// Steps about what's left of a crash report's line that was cut short.

part of vecnote

// Whether `cut` is the whole line, or is a prefix of it that has no line ending. This says more
// than is_line_prefix, which also allows a prefix that's followed by a line ending, as in a wrap.
spec fn is_whole_or_unended_prefix(whole: [u8], cut: [u8], is_unended: Bool) -> Bool {
  is_line_prefix(whole, cut) and (is_unended or cut.size == whole.size)
}

// A cut only changes the last line that's left, and only if that has lost its ending.
proof fn lines_are_cut(whole: Str, cut: Str, index: Int) {
  require whole.starts_with(cut), 0 <= index < cut.lines().size

  claim index < whole.lines().size
  claim is_whole_or_unended_prefix(
    whole.lines()[index],
    cut.lines()[index],
    is_unended_at(index, cut),
  )

  byte_lines_are_cut(whole, cut, index)
}

proof fn byte_lines_are_cut(whole: [u8], cut: [u8], index: Int) {
  require whole.starts_with(cut), 0 <= index < cut.line_list().size
  decreases index

  claim index < whole.line_list().size
  claim is_whole_or_unended_prefix(
    whole.line_list()[index],
    cut.line_list()[index],
    index == cut.line_list().size - 1 and not cut.ends_with("\n"),
  )

  end = cut.find_or_end('\n')
  if end < cut.size and index > 0 {
    byte_lines_are_cut(whole[end + 1..], cut[end + 1..], index - 1)
  }
}

proof fn cut_line_copies_no_note(whole: Str, cut: Str, plan: Plan, is_unended: Bool) {
  require is_whole_or_unended_prefix(whole, cut, is_unended)

  claim copies_no_note(whole, share_crash_line(cut, plan, is_unended))

  prove every at in 0..cut.size {
    if is_note_hex(whole, at) { is_unsafe_text(cut, is_unended) }
  } by {
    cut_hex_is_unsafe(whole, cut, is_unended, at)
  }

  head_has_no_note(whole, cut, plan)
}

// Text is withheld if it has any of a note's hex: either 18 characters of it are left, or the cut
// is in them.
proof fn cut_hex_is_unsafe(whole: [u8], cut: [u8], is_unended: Bool, start: Int) {
  require is_whole_or_unended_prefix(whole, cut, is_unended),
    is_note_hex(whole, start),
    start < cut.size

  claim is_unsafe_text(cut, is_unended)

  run_has_its_digits(cut, start, min(start + 18, cut.size))
}

// A name is too short to hold a note's hex.
proof fn head_has_no_note(whole: Str, cut: Str, plan: Plan) {
  require is_line_prefix(whole, cut)

  claim if read_register_line(cut, plan) is some(register) {
    is_line_prefix(whole, register.head)
      and every at in 0..register.head.size { not is_note_hex(whole, at) }
  }

  if planned_mask(cut, plan) is not none {
    prove name_end_of(cut) < whole.size and digit_of(whole[name_end_of(cut)]) >= 16
    prove whole[name_end_of(cut)] != '_'
  }
}

proof fn cut_line_shares_no_picked_bit(whole: Str, cut: Str, plan: Plan, is_unended: Bool) {
  require is_line_prefix(whole, cut)

  claim shares_no_picked_bit(whole, share_crash_line(cut, plan, is_unended), plan)

  if read_register_line(cut, plan) is some(left) and decode(left.note) succeeds {
    cut_note_is_the_start(whole, cut, plan)
    if read_register_line(whole, plan) is some(register) {
      cut_note_shares_no_picked_bit(register.note, left.note, left.mask)
    }
  }
}

proof fn cut_line_shows_no_false_lane(whole: Str, cut: Str, plan: Plan, is_unended: Bool) {
  require is_whole_or_unended_prefix(whole, cut, is_unended)

  claim shows_no_false_lane(whole, share_crash_line(cut, plan, is_unended), plan)

  if is_unended and read_register_line(cut, plan) is some(left) and decode(left.note) succeeds {
    cut_note_is_the_start(whole, cut, plan)
    if read_register_line(whole, plan) is some(register) {
      full_note_was_not_cut(register.note, left.note)
    }
  }
}

// What's left of a good note has no spaces, so it can't reach into the whole line's mark.
proof fn cut_note_is_the_start(whole: Str, cut: Str, plan: Plan) {
  require is_line_prefix(whole, cut)

  claim if read_register_line(cut, plan) is some(left) and decode(left.note) succeeds {
    planned_mask(whole, plan) == planned_mask(cut, plan)
      and read_register_line(whole, plan) is some(register)
      and register.note.starts_with(left.note)
  }

  if read_register_line(cut, plan) is some(left) and decode(left.note) succeeds {
    cut_register_is_the_same(whole, cut, plan)
    note_has_no_space_or_equals(left.note)
    note_is_in_its_line(cut, plan)
  }
}

proof fn cut_register_is_the_same(whole: Str, cut: Str, plan: Plan) {
  require is_line_prefix(whole, cut), planned_mask(cut, plan) is not none

  claim equals_position(whole) == equals_position(cut)
    and planned_mask(whole, plan) == planned_mask(cut, plan)
}
