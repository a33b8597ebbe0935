// Writes a note as text.

part of vecnote

// Returns the note's text, in lower case and with no line ending.
pub fn encode(note: Note) -> Text {
  claim result == written(note)

  var text = ""
  add_note(edit text, note)
  text
}

fn add_note(edit out: Text, note: Note) {
  claim out == old out + written(note)

  codec.add_hex(edit out, note.register.be_bytes())
  out.push(':')

  spec before = out
  for lane in 0..note.layout.lane_count {
    invariant out == before + written_widths(note.layout.width_list()[..lane])

    if lane > 0 { out.push(',') }
    out.add_int(note.layout.field(lane).width)
  }
}

spec fn written(note: Note) -> [u8] {
  codec.hex_of(note.register.be_bytes()) + [':'] + written_widths(note.layout.width_list())
}

spec fn written_widths(widths: [Int]) -> [u8] {
  if widths.size == 0 { return [] }
  signed_decimal(widths[0]) + widths[1..].flat_map(width => [','] + signed_decimal(width))
}
