// The proof that the text which `encode` writes is read back by `decode`.

part of vecnote

pub proof fn decoding_undoes_encoding(note: Note) {
  claim decode(encode(note)) == note

  // The hex reads back as the register.
  codec.hex_digits_match_bytes(note.register.be_bytes())

  // The widths read back, and they make a layout, which is the same one.
  widths_read_back(note.layout.widths())
  layouts.same_widths_are_equal(decode(encode(note)).layout, note.layout)
}

proof fn widths_read_back(widths: [Int]) {
  require every width in widths { 1 <= width <= 64 }

  claim listed_widths(written_widths(widths)) == some(widths)

  if widths.size > 0 {
    width_reads_back(widths[0], widths[1..].flat_map(width => [','] + signed_decimal(width)))
    if widths.size > 1 { widths_read_back(widths[1..]) }
  }
}

proof fn width_reads_back(width: Int, rest: [u8]) {
  require 1 <= width <= 64

  claim signed_decimal(width).size > 0
  claim widths_after(none, signed_decimal(width) + rest) == widths_after(width, rest)
}
