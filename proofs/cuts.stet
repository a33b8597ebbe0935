// Promises that a note which was cut short doesn't give away a picked lane.

part of vecnote

// Wherever a note is cut, redacting what's left is either rejected, or shares no bit of the lanes
// that the mask picks in the whole note. Any bit that's set was set in the whole note too, so none
// was moved out of those lanes.
pub proof fn cut_note_shares_no_picked_bit(whole: Str, cut: Str, mask: LaneMask) {
  require whole.starts_with(cut)

  claim if decode(whole) returns original and redact_note(cut, mask) returns shared {
    every k in 0..128 {
      if bits.bit(shared.register, k) {
        bits.bit(original.register, k) and not notes.is_picked(original.layout, mask, k)
      }
    }
  }

  if decode(whole) returns original and decode(cut) returns left {
    only_widths_are_cut(whole, cut)
    cut_lanes_stay_in_place(original.layout, left.layout, mask)
  }
}
