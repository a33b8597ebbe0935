// The mark that follows a redacted note, and tells a blanked lane from a true zero.
//
//     01234567000000000000ba9876000000:24,24,48,32 blanked 0,2

import u128
import ./mask { LaneMask }

const opening = " blanked "

// Adds the mark for the picked lanes, which is nothing if there are none.
pub fn add_mark(edit out: Text, mask: LaneMask) {
  claim out == old out + written_mark(mask)

  var next = mask.first_from(0), separator = opening
  while next is some(lane) {
    invariant if next is some(first) { mask.picks(first) }
    invariant out == old out + written_lanes(picked_below(mask, next else 128))
    invariant separator == if picked_below(mask, next else 128).size == 0 { opening } else { "," }
    decreases 128 - (next else 128)

    out.add(separator)
    out.add_int(lane)
    separator = ","
    next = mask.first_from(lane + 1)
    proof next_picked(mask, lane, next else 128)
  }
}

// Returns the note, and the lanes of the mark that follows it. Anything that isn't exactly a mark
// is left in the note.
pub fn split_mark(text: Str) -> (Str, LaneMask) {
  claim text == result.0 + written_mark(result.1)

  (note, _) = text.cut(' ')
  if read_mark(text[note.size..]) is some(mask) { return (note, mask) }
  (text, LaneMask { bits: u128.zero })
}

fn read_mark(text: Str) -> LaneMask? {
  claim if result is some(mask) { text == written_mark(mask) }

  list = try text.strip_prefix(opening)
  mask = LaneMask(list.split(',').filter_map(item => item.to_int())) catch _ { return none }

  // Writing it back rules out every other spelling, such as `1,0`, `01` or `1,x`.
  var written = ""
  add_mark(edit written, mask)
  if written == text { mask } else { none }
}

pub spec fn written_mark(mask: LaneMask) -> [u8] { written_lanes(picked_below(mask, 128)) }

spec fn picked_below(mask: LaneMask, end: Int) -> [Int] {
  require 0 <= end <= 128

  range_list(0, end).filter(lane => mask.picks(lane))
}

spec fn written_lanes(lanes: [Int]) -> [u8] {
  if lanes.size == 0 { return [] }
  " blanked ".bytes
    + signed_decimal(lanes[0])
    + lanes[1..].flat_map(lane => [','] + signed_decimal(lane))
}

proof fn next_picked(mask: LaneMask, lane: Int, next: Int) {
  require mask.picks(lane), lane < next <= 128
  require every between in lane + 1..next { not mask.picks(between) }

  spec before = picked_below(mask, lane)
  claim picked_below(mask, next) == before + [lane]
  claim written_lanes(before + [lane])
    == written_lanes(before)
      + (if before.size == 0 { opening } else { "," }).bytes
      + signed_decimal(lane)
}

pub proof fn mark_has_no_equals(mask: LaneMask) {
  claim every byte in written_mark(mask) { byte != '=' }
}
