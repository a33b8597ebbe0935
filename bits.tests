import ./samples { sample_register }

test "a field that crosses the middle, worked by hand" {
  field = Field { start: 48, width: 24 }
  expect extract(sample_register, field) == 0xef_fedc
  expect clear(sample_register, field)
    == U128 { high: 0x0123_4567_89ab_cd00, low: 0x0000_ba98_7654_3210 }
  expect insert(sample_register, field, 0x11_2233)
    == U128 { high: 0x0123_4567_89ab_cd11, low: 0x2233_ba98_7654_3210 }
}

test "a 64-bit field can be either half, or part of each" {
  expect extract(sample_register, Field { start: 0, width: 64 }) == sample_register.low
  expect extract(sample_register, Field { start: 64, width: 64 }) == sample_register.high
  expect extract(sample_register, Field { start: 32, width: 64 }) == 0x89ab_cdef_fedc_ba98
}

test "every field has as many bits as its width, starting at its start" {
  for width in 1..=max_width {
    for start in 0..=register_width - width {
      field = Field { start, width }
      ones = insert(u128.zero, field, field.max_value())
      expect ones.count_ones() == width
      expect ones.trailing_zeros() == start and ones.bit_width() == start + width
      expect clear(u128.max_value, field) == ones.bit_not()
      expect insert(sample_register, field, extract(sample_register, field)) == sample_register
    }
  }
}
