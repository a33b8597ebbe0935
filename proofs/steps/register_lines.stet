// Steps about where a register line's note is, and what's left if the line loses its start.

part of vecnote

// A note comes straight after its head, and runs up to a space or the end of the line.
proof fn note_is_in_its_line(line: Str, plan: Plan) {
  claim if read_register_line(line, plan) is some(register) {
    start = register.head.size
    end = start + register.note.size
    end <= line.size
      and line[start..end] == register.note
      and (end == line.size or spaces.has(line[end]))
  }
}

proof fn line_has_one_equals(line: Str, plan: Plan) {
  require read_register_line(line, plan) is some(register) and decode(register.note) succeeds

  claim every at in 0..line.size { line[at] != '=' or at == equals_position(line) }

  if read_register_line(line, plan) is some(register) {
    note_has_no_space_or_equals(register.note)
    last = line.trim_end_chars(spaces).size
    rest = line[register.head.size..last]
    (note, marked) = marks.split_mark(rest)
    marks.mark_has_no_equals(marked)
    prove every byte in rest.bytes { byte != '=' }
  }
}

// If what's left is still a register line, it has only lost spaces or the start of its name.
proof fn end_has_the_same_note(whole: Str, end: Str, plan: Plan) {
  require whole.ends_with(end), not has_laxer_ending(whole, plan)
  require read_register_line(whole, plan) is some(register) and decode(register.note) succeeds
  require planned_mask(end, plan) is not none

  claim read_register_line(whole, plan) is some(register)
    and read_register_line(end, plan) is some(left)
    and planned_mask(whole, plan) is some(planned)
    and register.head.ends_with(left.head)
    and left.note == register.note
    and every lane in 0..128 {
      if planned.picks(lane) { left.mask.picks(lane) }
    }

  lost = whole.size - end.size
  prove whole[lost + equals_position(end)] == '='
  line_has_one_equals(whole, plan)
  prove lost + equals_position(end) == equals_position(whole)
  prove lost + name_end_of(end) == name_end_of(whole)
  prove name_start_of(whole) <= lost + name_start_of(end)
}
