// Promises that a damaged or wrapped line of a crash report doesn't give away its note.

part of vecnote

// A text line that holds a note with a lane is withheld, even if the note has lost the character at
// one place, or has had anything put there, or both.
pub proof fn damaged_note_in_text_is_withheld(
  line: Str,
  before: [u8],
  note: [u8],
  after: [u8],
  at: Int,
  lost: Int,
  added: [u8],
  plan: Plan,
  is_unended: Bool,
) {
  require has_lanes(note), 0 <= lost <= 1, 0 <= at <= note.size - lost
  require line.bytes == before + note[..at] + added + note[at + lost..] + after
  require planned_mask(line, plan) is none

  claim share_crash_line(line, plan, is_unended)
    == SharedCrashLine { copied: "", rest: :withheld(:may_hold_register) }

  // Either 17 digits come before the damage, or the last 5 and the widths come after it.
  if at >= 18 {
    prove every i in 0..18 { line[before.size + i] == note[i] }
    run_has_its_digits(line, before.size, before.size + 18)
  } else {
    colon = before.size + added.size - lost + colon_of(note)
    prove line[colon - 5..colon + 2].bytes == note[colon_of(note) - 5..colon_of(note) + 2]
    tail_is_found(note, line, colon)
  }
}

// If a register line is wrapped, its first part has none of the note copied, and shares no bit of a
// lane that the plan picks.
pub proof fn start_of_line_shares_no_secret(whole: Str, start: Str, plan: Plan, is_unended: Bool) {
  require whole.starts_with(start)

  spec shared = share_crash_line(start, plan, is_unended)
  claim if read_register_line(whole, plan) is some(register) {
    register.head.starts_with(shared.copied) and shares_no_picked_bit(whole, shared, plan)
  }

  cut_line_shares_no_picked_bit(whole, start, plan, is_unended)
}

// If a register line is wrapped or loses its start, what's left has at most the note's last 4 hex
// digits copied, and shares no other bit of a lane that the plan picks.
pub proof fn end_of_line_shares_no_secret(whole: Str, end: Str, plan: Plan, is_unended: Bool) {
  require whole.ends_with(end), not has_laxer_ending(whole, plan)

  spec shared = share_crash_line(end, plan, is_unended)
  spec lost = whole.size - end.size
  claim if read_register_line(whole, plan) is some(register) and has_lanes(register.note) {
    colon = register.head.size + colon_of(register.note)
    (register.head.ends_with(shared.copied) or lost >= colon - 4)
      and shares_no_picked_bit(whole, shared, plan)
  }

  if read_register_line(whole, plan) is some(register) and has_lanes(register.note) {
    note_is_in_its_line(whole, plan)
    colon = register.head.size + colon_of(register.note)
    if planned_mask(end, plan) is not none {
      end_has_the_same_note(whole, end, plan)
    } else if lost < colon - 4 {
      tail_is_found(register.note, end, colon - lost)
    }
  }
}

spec fn has_lanes(note: [u8]) -> Bool { decode(note) returns good and good.layout.lane_count > 0 }

// Whether the plan also has a name that's the end of this line's name, and doesn't pick all of its
// lanes. What's left of the line could then be a good line of that other register.
spec fn has_laxer_ending(line: Str, plan: Plan) -> Bool {
  planned = planned_mask(line, plan) else return false
  any start in name_start_of(line)..name_end_of(line) {
    plan.mask_for(line[start..name_end_of(line)]) is some(other)
      and any lane in 0..128 { planned.picks(lane) and not other.picks(lane) }
  }
}
