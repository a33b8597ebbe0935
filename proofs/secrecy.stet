// Promises that a shared plain report tells nothing of what its picked lanes held.

part of vecnote

// Two plain reports that differ only in their picked lanes are shared as the same text.
pub proof fn plain_report_leaves_no_trace(a: Str, b: Str, mask: LaneMask) {
  require a.lines().size == b.lines().size
  require every index, line in a.lines() { notes_differ_only_in(mask, line, b.lines()[index]) }

  claim (redact_report(a, mask) succeeds) == (redact_report(b, mask) succeeds)
  claim if redact_report(a, mask) returns shared { redact_report(b, mask) == shared }

  prove every index, line in a.lines() { is_shared_alike(mask, line, b.lines()[index]) } by {
    plain_line_leaves_no_trace(line, b.lines()[index], mask)
  }

  flat_map_same(
    a.lines(),
    line => written_plain_line(line, mask),
    b.lines(),
    line => written_plain_line(line, mask),
  )
}

// Whether the texts are the same, or are good notes that agree on every bit outside the picked
// lanes.
spec fn notes_differ_only_in(mask: LaneMask, a: Str, b: Str) -> Bool {
  a == b
    or (decode(a) returns first
      and decode(b) returns second
      and first.layout == second.layout
      and every k in 0..128 {
        notes.is_picked(first.layout, mask, k)
          or bits.bit(first.register, k) == bits.bit(second.register, k)
      })
}
