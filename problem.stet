// Why something was rejected. Lanes are counted from 0.
pub type Problem =
  | bad_width(Int)  // This lane's width isn't from 1 to 64.
  | too_wide(Int)   // This lane is the first to end past bit 128.

Problem is Shown {
  fn text(self) -> Text {
    match self {
      :bad_width(lane) => "lane {lane} must be from 1 to 64 bits wide"
      :too_wide(lane) => "lane {lane} doesn't fit: the widths add up to more than 128 bits"
    }
  }
}
