// Why something was rejected. Lanes, and positions in a note, are counted from 0.
pub type Problem =
  | bad_hex(Int)  // The character at this position isn't the hex digit, or the colon, that's due.
  | bad_layout(Int)  // The list of widths is malformed at this position.
  | bad_width(Int)  // This lane's width isn't from 1 to 64.
  | too_wide(Int)  // This lane is the first to end past bit 128.
  | no_such_lane(Int)  // The layout doesn't have this lane.
  | value_too_large(Int)  // The value needs more bits than this lane has.
  | wrong_value_count(Int)  // There must be one value for each lane, and this is how many lanes.

Problem is Shown {
  fn text(self) -> Text {
    match self {
      :bad_hex(at) => "malformed hex at position {at}: expected 32 hex digits and a colon"
      :bad_layout(at) => "malformed layout at position {at}: expected widths such as 24,48"
      :bad_width(lane) => "lane {lane} must be from 1 to 64 bits wide"
      :too_wide(lane) => "lane {lane} doesn't fit: the widths add up to more than 128 bits"
      :no_such_lane(lane) => "the layout has no lane {lane}"
      :value_too_large(lane) => "the value is too large for lane {lane}"
      :wrong_value_count(count) => "the layout needs {count.with_noun("value", "values")}"
    }
  }
}
