// Steps about the text of a good note.

part of vecnote

proof fn widths_read_back(widths: [Int]) {
  require every width in widths { 1 <= width <= 64 }

  claim listed_widths(written_widths(widths)) == some(widths)

  if widths.size > 0 {
    width_reads_back(widths[0], widths[1..].flat_map(width => [','] + signed_decimal(width)))
    if widths.size > 1 { widths_read_back(widths[1..]) }
  }
}

proof fn width_reads_back(width: Int, rest: [u8]) {
  require 1 <= width <= 64

  claim signed_decimal(width).size > 0
  claim widths_after(none, signed_decimal(width) + rest) == widths_after(width, rest)
}

proof fn note_is_not_blank(line: Str) {
  require has_hex(line)

  claim not line.is_blank()
}

proof fn note_has_no_space_or_equals(note: Str) {
  require decode(note) succeeds

  claim note.size > 0 and every byte in note.bytes { byte > ' ' and byte != '=' }

  start = colon_of(note) + 1
  if note.size > start { widths_have_no_space_or_equals(none, note[start..]) }
}

proof fn widths_have_no_space_or_equals(so_far: Int?, text: [u8]) {
  require (so_far else 0) >= 0, widths_after(so_far, text) is not none
  decreases text.size

  claim every byte in text { byte > ' ' and byte != '=' }

  if text.size > 0 {
    next: Int? = if '0' <= text[0] <= '9' { (so_far else 0) * 10 + text[0] - '0' } else { none }
    widths_have_no_space_or_equals(next, text[1..])
  }
}
