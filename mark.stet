// The mark that follows a redacted note, and tells a blanked lane from a true zero.
//
//     01234567000000000000ba9876000000:24,24,48,32 blanked 0,2

import u128
import ./bits { register_width }
import ./mask { LaneMask }

const opening = " blanked "

// Adds the mark for the picked lanes, which is nothing if there are none.
pub fn add_mark(edit out: Text, mask: LaneMask) {
  claim out == old out + written_mark(mask)

  var is_first = true
  for lane in 0..register_width {
    if mask.picks(lane) {
      out.add(if is_first { opening } else { "," })
      out.add_int(lane)
      is_first = false
    }
  }
}

// Returns the note, and the lanes of the mark that follows it. Anything that isn't exactly a mark
// is left in the note.
pub fn split_mark(text: Str) -> (Str, LaneMask) {
  claim text == result.0 + written_mark(result.1)

  (note, _) = text.cut(' ')
  if read_mark(text[note.size..]) is some(mask) { return (note, mask) }
  (text, LaneMask { bits: u128.zero })
}

fn read_mark(text: Str) -> LaneMask? {
  claim if result is some(mask) { text == written_mark(mask) }

  list = try text.strip_prefix(opening)
  mask = LaneMask(list.split(',').filter_map(item => item.to_int())) catch _ { return none }

  // Writing it back rules out every other spelling, such as `1,0`, `01` or `1,x`.
  var written = ""
  add_mark(edit written, mask)
  if written == text { mask } else { none }
}

pub spec fn written_mark(mask: LaneMask) -> [u8] {
  lanes = range_list(0, 128).filter(lane => mask.picks(lane))
  if lanes.size == 0 { return [] }
  " blanked ".bytes
    + signed_decimal(lanes[0])
    + lanes[1..].flat_map(lane => [','] + signed_decimal(lane))
}
