// The proof that the text which `encode` writes is read back by `decode`.

part of vecnote

pub proof fn decoding_undoes_encoding(note: Note) {
  claim decode(encode(note)) == note

  spec text = encode(note)
  spec widths = note.layout.width_list()
  codec.hex_digits_match_bytes(note.register.be_bytes())
  prove has_hex(text)
  prove is_hex_of(text, note.register)
  prove text[33..] == written_widths(widths)
  prove layouts.is_layout(note.layout.widths())
  widths_read_back(widths)
  spec decoded = decode(text)
  prove every i in 0..16 {
    decoded.register.be_bytes()[i] == note.register.be_bytes()[i]
  }

  prove decoded.register == note.register
  layouts.same_widths_are_equal(decoded.layout, note.layout)
}

proof fn widths_read_back(widths: [Int]) {
  require every width in widths { 1 <= width <= 64 }

  claim listed_widths(written_widths(widths)) == some(widths)

  if widths.size > 0 {
    width_reads_back(widths[0], widths[1..].flat_map(width => [','] + signed_decimal(width)))
    if widths.size > 1 { widths_read_back(widths[1..]) }
  }
}

proof fn width_reads_back(width: Int, rest: [u8]) {
  require 1 <= width <= 64

  claim signed_decimal(width).size > 0
  claim widths_after(none, signed_decimal(width) + rest) == widths_after(width, rest)
}
