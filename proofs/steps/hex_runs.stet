// Steps that find a note's hex among the runs of a text line.

part of vecnote

// Hex digits are all counted in their run, even if there's an underscore after the first 16, where
// a note may have one.
proof fn run_has_its_digits(text: [u8], start: Int, end: Int) {
  require 0 <= start <= end <= text.size
  require every at in start..end {
    digit_of(text[at]) < 16 or (at == start + 16 and text[at] == '_')
  }

  decreases end

  claim run_before(text, end) >= end - start - Int(start + 16 < end and text[start + 16] == '_')

  if start < end { run_has_its_digits(text, start, end - 1) }
}

// A note's last 5 hex digits, its colon and its first width's first digit make a tail in any text.
proof fn tail_is_found(note: [u8], text: [u8], colon: Int) {
  require has_lanes(note), 5 <= colon < text.size - 1
  require text[colon - 5..colon + 2] == note[colon_of(note) - 5..colon_of(note) + 2]

  claim is_note_tail(text, colon)

  run_has_its_digits(text, colon - 5, colon)
}
