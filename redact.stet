// Redacts a note that's given as text, for either kind of report.

part of vecnote

fn redact_note(text: Str, mask: LaneMask) -> Note fails Problem {
  claim succeeds
    == (decode(text) returns original
      and every lane in original.layout.lane_count..128 { not mask.picks(lane) })
  claim if succeeds { result.is_redaction_of(decode(text), mask) }
  claim if fails problem {
    if decode(text) returns original {
      notes.is_first_missing_lane(original.layout, mask, problem)
    } else {
      decode(text) fails cause and problem == cause
    }
  }

  var note = decode(text)
  note.redact(mask)
  note
}
