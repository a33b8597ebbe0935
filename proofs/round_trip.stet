// Promises that the text which `encode` writes is read back by `decode`.

part of vecnote

pub proof fn decoding_undoes_encoding(note: Note) {
  claim decode(encode(note)) == note

  // The hex reads back as the register.
  codec.hex_digits_match_bytes(note.register.be_bytes())

  // The widths read back, and they make a layout, which is the same one.
  widths_read_back(note.layout.widths())
  layouts.same_widths_are_equal(decode(encode(note)).layout, note.layout)
}
