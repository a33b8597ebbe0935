// Reads a crash report's register line, which is a name from the plan, `=` and a note.

part of vecnote

const spaces = ascii_set(" \t")

claim every byte: u8 { spaces.has(byte) == (byte == ' ' or byte == '\t') }

// A line that starts with a name from the plan. The head is all that comes before the note, and
// the mask has both the plan's lanes and those of the line's mark.
data RegisterLine { head: Str, note: Str, mask: LaneMask }

// Returns none if the line is text. The note isn't decoded here, so it may be malformed.
fn read_register_line(line: Str, plan: Plan) -> RegisterLine? {
  claim (result is not none) == (planned_mask(line, plan) is not none)

  // The note and its mark are what's left, without the spaces at either end.
  claim if result is some(register) and planned_mask(line, plan) is some(picked) {
    end = line.trim_end_chars(spaces).size
    start = min(line.bytes.skip(equals_position(line) + 1, spaces), end)
    (alone, more) = marks.split_mark(line[start..end])
    register.head == line[..start]
      and register.note == alone
      and register.mask == picked.union(more)
  }

  trimmed = line.trim_end_chars(spaces)
  (name, after) = trimmed.cut('=')
  rest = (try after).trim_start_chars(spaces)
  planned = try plan.mask_for(name.trim_chars(spaces))
  (note, marked) = marks.split_mark(rest)
  RegisterLine { head: trimmed[..trimmed.size - rest.size], note, mask: planned.union(marked) }
}

// The plan's mask, if the line begins with any spaces, a name from the plan, any spaces, and `=`.
spec fn planned_mask(line: Str, plan: Plan) -> LaneMask? {
  if line.get(equals_position(line)) != '=' { return none }
  plan.mask_for(line[name_start_of(line)..name_end_of(line)])
}

// Where the name starts and ends, and where the `=` is due.
spec fn name_start_of(line: [u8]) -> Int { line.skip(0, spaces) }
spec fn name_end_of(line: [u8]) -> Int { line.skip(name_start_of(line), plans.name_chars) }
spec fn equals_position(line: [u8]) -> Int { line.skip(name_end_of(line), spaces) }
