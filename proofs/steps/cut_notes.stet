// Steps about what's left of a note that was cut short.

part of vecnote

// Whether these are the first of the whole list's widths, of which the last may be smaller.
spec fn is_cut_from(whole: [Int], cut: [Int]) -> Bool {
  cut.size <= whole.size
    and (every i in 0..cut.size - 1 { cut[i] == whole[i] })
    and (cut.size == 0 or cut[cut.size - 1] <= whole[cut.size - 1])
}

// If what's left of a good note is good too, it has the same register, and the first of its widths.
proof fn only_widths_are_cut(whole: Str, cut: Str) {
  require whole.starts_with(cut), decode(whole) succeeds, decode(cut) succeeds

  claim decode(cut).register == decode(whole).register
  claim is_cut_from(decode(whole).layout.width_list(), decode(cut).layout.width_list())

  start = colon_of(cut) + 1
  if cut.size > start { widths_are_cut(none, whole[start..], cut[start..]) }
}

proof fn widths_are_cut(so_far: Int?, whole: [u8], cut: [u8]) {
  require (so_far else 0) >= 0, whole.starts_with(cut)
  decreases cut.size

  claim if widths_after(so_far, whole) is some(all) and widths_after(so_far, cut) is some(left) {
    is_cut_from(all, left)
  }

  if cut.size > 0 {
    next: Int? = if '0' <= cut[0] <= '9' { (so_far else 0) * 10 + cut[0] - '0' } else { none }
    widths_are_cut(next, whole[1..], cut[1..])
  }
}

// A bit that's still in a lane after a cut is in the same lane as before.
proof fn cut_lanes_stay_in_place(whole: Layout, cut: Layout, mask: LaneMask) {
  require is_cut_from(whole.width_list(), cut.width_list())

  claim every k in 0..cut.width_list().sum() {
    if notes.is_picked(whole, mask, k) { notes.is_picked(cut, mask, k) }
  }

  prove every lane in 0..cut.lane_count { cut.width_list()[..lane] == whole.width_list()[..lane] }

  prove every lane in 0..cut.lane_count { cut.field(lane).start == whole.field(lane).start }

  layouts.lanes_are_apart(whole)
}

// If what's left of a good note has widths that add up to 128, it's still the same note.
proof fn full_note_was_not_cut(whole: Str, cut: Str) {
  require whole.starts_with(cut)

  claim if decode(whole) returns original and decode(cut) returns left {
    left.layout.width_list().sum() < 128 or left == original
  }

  if decode(whole) returns original and decode(cut) returns left {
    only_widths_are_cut(whole, cut)
    if left.layout.width_list().sum() >= 128 {
      full_widths_were_not_cut(original.layout.width_list(), left.layout.width_list())
      layouts.same_widths_are_equal(left.layout, original.layout)
    }
  }
}

proof fn full_widths_were_not_cut(whole: [Int], cut: [Int]) {
  require layouts.is_layout(whole), is_cut_from(whole, cut), cut.sum() >= 128

  claim cut == whole
}
