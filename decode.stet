// Reads a note from text.

part of vecnote

const hex_size = 32
const half_size = hex_size / 2

// Reads one note, which has no line ending. Its hex may be in either case, and may have an
// underscore between its two halves. A failure is about the first thing that's wrong, reading from
// the left, and its position counts the underscore.
pub fn decode(text: [u8]) -> Note fails Problem {
  claim never allocates

  spec start = colon_of(text) + 1
  claim succeeds
    == (has_hex(text)
      and listed_widths(text[start..]) is some(widths)
      and layouts.is_layout(widths))
  claim if succeeds {
    is_hex_of(text, result.register) and listed_widths(text[start..]) == result.layout.width_list()
  }

  claim if not has_hex(text) and fails problem { is_first_bad_hex(text, problem) }
  claim if has_hex(text) and listed_widths(text[start..]) is some(widths) {
    if fails problem { layouts.is_first_problem(widths, problem) }
  }

  claim if has_hex(text) and fails problem { is_first_list_problem(text, start, problem) }

  has_underscore = text.get(half_size) == '_'
  register = if has_underscore { read_register(text, 1) } else { read_register(text, 0) }
  colon = if has_underscore { hex_size + 1 } else { hex_size }
  if text.get(colon) != ':' { fail :bad_hex(colon) }
  Note { register, layout: read_layout(text, colon + 1) }
}

// The gap is how many characters come between the two halves. It's a constant in each call, so
// that the digits are read from fixed places.
inline fn read_register(text: [u8], gap: Int) -> U128 fails Problem {
  proved require gap == colon_of(text) - 32

  claim succeeds == is_hex_before(text, colon_of(text))
  claim if succeeds { is_hex_of(text, result) }
  claim if fails problem { is_first_bad_hex(text, problem) }

  var bytes = [u8(0); 16]
  for i in 0..16 {
    invariant every done in 0..i { bytes[done] == byte_at(text, done) }

    at = if i < 8 { 2 * i } else { 2 * i + gap }
    bytes[i] = u8(hex_digit(text, at) * 16 + hex_digit(text, at + 1))
  }

  U128 { high: bytes.load_be64(0), low: bytes.load_be64(8) }
}

inline fn hex_digit(text: [u8], at: Size) -> Int fails Problem {
  byte = text.get(at) else fail :bad_hex(at)
  byte.to_digit(16) else fail :bad_hex(at)
}

// Reads the widths from `start` to the end of the text.
fn read_layout(text: [u8], start: Size) -> Layout fails Problem {
  require start <= text.size

  spec listed = listed_widths(text[start..])
  claim succeeds == (listed is some(widths) and layouts.is_layout(widths))
  claim if succeeds { listed == result.width_list() }
  claim if listed is some(widths) and fails problem { layouts.is_first_problem(widths, problem) }
  claim if fails problem { is_first_list_problem(text, start, problem) }

  var layout = layouts.empty()
  if start == text.size { return layout }

  var width: Int? = none
  for at in start..text.size {
    invariant if width is some(so_far) { 0 <= so_far <= 64 }
    invariant layouts.is_layout(layout.width_list())
    invariant listed
      == if widths_after(width, text[at..]) is some(rest) {
        some(layout.width_list() + rest)
      } else {
        none
      }

    invariant leading_widths(none, text[start..])
      == layout.width_list() + leading_widths(width, text[at..])
    invariant (width is not none) == (at > start and digit_of(text[at - 1]) < 10)

    // This is why a position that's rejected is the first wrong one.
    invariant every done in start..at { is_in_place(text, start, done) }

    if text[at].to_digit(10) is some(digit) {
      longer = (width else 0) * 10 + digit

      // Stopping here keeps a long run of digits from overflowing.
      if longer > bits.max_width { fail :bad_width(layout.lane_count) }
      width = longer
    } else if text[at] == ',' {
      layout.add_lane(width else fail :bad_layout(at))
      width = none
    } else {
      // If the lane before this character already doesn't fit, that's the first thing wrong.
      if width is some(so_far) and so_far > 0 { layout.add_lane(so_far) }
      fail :bad_layout(at)
    }
  }

  layout.add_lane(width else fail :bad_layout(text.size))
  layout
}

// Whether there's an underscore where the 17th hex digit would be.
spec fn is_split(text: [u8]) -> Bool { text.size > 16 and text[16] == '_' }

// Where the colon is due.
spec fn colon_of(text: [u8]) -> Int {
  if is_split(text) { 33 } else { 32 }
}

// Whether the text has only hex digits before `end`, apart from that one underscore.
spec fn is_hex_before(text: [u8], end: Int) -> Bool {
  0 <= end <= text.size
    and every at in 0..end { digit_of(text[at]) < 16 or (at == 16 and is_split(text)) }
}

// Whether the text begins with 32 hex digits, which may be split, and a colon.
spec fn has_hex(text: [u8]) -> Bool {
  colon = colon_of(text)
  text.size > colon and is_hex_before(text, colon) and text[colon] == ':'
}

// Whether the problem names the first position at which the text departs from that.
spec fn is_first_bad_hex(text: [u8], problem: Problem) -> Bool {
  colon = colon_of(text)
  problem is :bad_hex(first)
    and first <= colon
    and is_hex_before(text, first)
    and (first == text.size
      or if first < colon { not is_hex_before(text, first + 1) } else { text[colon] != ':' })
}

// Whether the text begins with the register's bytes in hex, highest first.
spec fn is_hex_of(text: [u8], register: U128) -> Bool {
  text.size >= colon_of(text) and every i in 0..16 { register.be_bytes()[i] == byte_at(text, i) }
}

spec fn byte_at(text: [u8], i: Int) -> Int {
  require 0 <= i, place_of(text, 2 * i + 1) < text.size

  digit_of(text[place_of(text, 2 * i)]) * 16 + digit_of(text[place_of(text, 2 * i + 1)])
}

// The position of the hex digit that has n others before it.
spec fn place_of(text: [u8], n: Int) -> Int {
  if n >= 16 and is_split(text) { n + 1 } else { n }
}

// The numbers in a list of decimals with commas between them, or none if the text isn't one.
spec fn listed_widths(text: [u8]) -> List<Int>? {
  if text.size == 0 { [] } else { widths_after(none, text) }
}

// The same for the rest of a list, where `so_far` is the value of any digits just before it.
spec fn widths_after(so_far: Int?, text: [u8]) -> List<Int>? {
  require (so_far else 0) >= 0
  decreases text.size

  claim if result is some(widths) { widths.size > 0 and widths[0] >= (so_far else 0) }

  if text.size == 0 { return [try so_far] }
  if '0' <= text[0] <= '9' {
    return widths_after((so_far else 0) * 10 + text[0] - '0', text[1..])
  }

  if text[0] != ',' { return none }
  [try so_far] + try widths_after(none, text[1..])
}

// Whether the problem is the first one in the list that begins at `start`. That's a wrong lane, if
// there's one before the list stops being well formed, and otherwise the position where it does.
spec fn is_first_list_problem(text: [u8], start: Int, problem: Problem) -> Bool {
  require 0 <= start <= text.size

  widths = leading_widths(none, text[start..])
  :bad_layout(first) = problem else return layouts.is_first_problem(widths, problem)
  layouts.is_layout(widths)
    and start <= first <= text.size
    and (every at in start..first { is_in_place(text, start, at) })
    and if first < text.size {
      not is_in_place(text, start, first)
    } else {
      first > start and text[first - 1] == ','
    }
}

// Whether the list has a digit at this position, or a comma that follows one.
spec fn is_in_place(text: [u8], start: Int, at: Int) -> Bool {
  require 0 <= start <= at < text.size

  digit_of(text[at]) < 10 or (text[at] == ',' and at > start and digit_of(text[at - 1]) < 10)
}

// The widths that come before the first character that's out of place. Zeros that it cuts short
// aren't a width, since they may have been the start of one.
spec fn leading_widths(so_far: Int?, text: [u8]) -> List<Int> {
  require (so_far else 0) >= 0
  decreases text.size

  claim if so_far is some(width) and width > 0 { result.size > 0 and result[0] >= width }

  if text.size > 0 and '0' <= text[0] <= '9' {
    return leading_widths((so_far else 0) * 10 + text[0] - '0', text[1..])
  }

  width = so_far else return []
  if text.size == 0 { return [width] }
  if text[0] == ',' { return [width] + leading_widths(none, text[1..]) }
  if width > 0 { [width] } else { [] }
}
