// Shifts and masks on a field of a 128-bit register. A field may cross the two 64-bit halves.

import u128 { U128 }

pub const register_width = 128
pub const max_width = 64

// A run of bits, where bit 0 is the register's lowest.
pub data Field { start: Int, width: Int }
  where 0 <= start, 1 <= width <= max_width, start <= register_width - width

// Whether bit k is set. The claims use this, so they don't depend on the shifts that they judge.
pub spec fn bit(register: U128, k: Int) -> Bool {
  if k < 64 { has_bit(register.low, k) } else { has_bit(register.high, k - 64) }
}

pub spec fn Field.covers(self, k: Int) -> Bool { @start <= k < @start + @width }

// The largest value that the field can hold.
pub fn Field.max_value(self) -> u64 {
  claim Int(result) == (1 << @width) - 1

  u64.max_value() >> (max_width - @width)
}

pub fn extract(register: U128, field: Field) -> u64 {
  claim result <= field.max_value()
  claim every k in 0..64 {
    has_bit(result, k) == (k < field.width and bit(register, field.start + k))
  }

  register.shr(field.start).low & field.max_value()
}

pub fn clear(register: U128, field: Field) -> U128 {
  claim every k in 0..128 { bit(result, k) == (bit(register, k) and not field.covers(k)) }

  mask = U128 { low: field.max_value() }.shl(field.start)
  register.bit_and(mask.bit_not())
}

// Clears bit `start` and all of those above it.
pub fn clear_from(register: U128, start: Int) -> U128 {
  require 0 <= start <= register_width

  claim every k in 0..128 { bit(result, k) == (bit(register, k) and k < start) }

  register.bit_and(u128.max_value.shl(start).bit_not())
}

pub fn insert(register: U128, field: Field, value: u64) -> U128 {
  require value <= field.max_value()

  claim every k in 0..128 {
    bit(result, k)
      == if field.covers(k) { has_bit(value, k - field.start) } else { bit(register, k) }
  }

  claim extract(result, field) == value
  claim if value == extract(register, field) { result == register }

  clear(register, field).bit_or(U128 { low: value }.shl(field.start))
}
