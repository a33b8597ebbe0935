// Promises that a shared report tells nothing of what its picked lanes held.

part of vecnote

// Two reports that differ only in their picked lanes are shared as the same text.
pub proof fn picked_lanes_leave_no_trace(a: Str, b: Str, mask: LaneMask) {
  require a.lines().size == b.lines().size
  require every index, line in a.lines() { lines_differ_only_in(mask, line, b.lines()[index]) }

  claim (redact_report(a, mask) succeeds) == (redact_report(b, mask) succeeds)
  claim if redact_report(a, mask) returns shared { redact_report(b, mask) == shared }

  prove every index, line in a.lines() { is_shared_alike(mask, line, b.lines()[index]) } by {
    line_leaves_no_trace(line, b.lines()[index], mask)
  }

  flat_map_same(
    a.lines(),
    line => shared_line(line, mask),
    b.lines(),
    line => shared_line(line, mask),
  )
}

// Whether the lines are the same, or are notes that agree on every bit outside the picked lanes.
spec fn lines_differ_only_in(mask: LaneMask, a: Str, b: Str) -> Bool {
  a == b
    or (decode(a) returns first
      and decode(b) returns second
      and first.layout == second.layout
      and every k in 0..128 {
        notes.is_picked(first.layout, mask, k)
          or bits.bit(first.register, k) == bits.bit(second.register, k)
      })
}
