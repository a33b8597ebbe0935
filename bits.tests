const sample = U128 { high: 0x0123_4567_89ab_cdef, low: 0xfedc_ba98_7654_3210 }

test "a field that crosses the middle, worked by hand" {
  field = Field { start: 48, width: 24 }
  expect extract(sample, field) == 0xef_fedc
  expect clear(sample, field) == U128 { high: 0x0123_4567_89ab_cd00, low: 0x0000_ba98_7654_3210 }
  expect insert(sample, field, 0x11_2233)
    == U128 { high: 0x0123_4567_89ab_cd11, low: 0x2233_ba98_7654_3210 }
}

test "a 64-bit field can be either half, or part of each" {
  expect extract(sample, Field { start: 0, width: 64 }) == sample.low
  expect extract(sample, Field { start: 64, width: 64 }) == sample.high
  expect extract(sample, Field { start: 32, width: 64 }) == 0x89ab_cdef_fedc_ba98
}

test "every field has as many bits as its width, starting at its start" {
  for width in 1..=max_width {
    for start in 0..=register_width - width {
      field = Field { start, width }
      ones = insert(u128.zero, field, field.max_value())
      expect ones.count_ones() == width
      expect ones.trailing_zeros() == start and ones.bit_width() == start + width
      expect clear(u128.max_value, field) == ones.bit_not()
      expect insert(sample, field, extract(sample, field)) == sample
    }
  }
}
