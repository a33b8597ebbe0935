// Turns the values that a test draws into layouts, picked lanes and hex.

import u128 { U128 }

pub type Width = Int where 1 <= it <= 64

// The widths that fit in a register, leaving out each one that would run past its end.
pub fn widths_that_fit(widths: [Width]) -> List<Int> {
  var kept = List<Int>()
  for width in widths {
    if kept.sum() + width <= 128 { kept.push(width) }
  }

  kept
}

// Reads one bit from the register's bytes, so that the tests' models use none of the lane code.
pub fn is_set(register: U128, k: Int) -> Bool { (register.le_bytes()[k / 8] >> (k % 8)) & 1 == 1 }

// A layout, the lanes that were drawn from it, and which of the register's bits those hold.
pub data Picks { widths: Text, lanes: List<Int>, secret_bits: U128, kept_bits: U128 }

pub fn picks_of(drawn: [Width], choices: U128) -> Picks {
  widths = widths_that_fit(drawn)
  list = widths.map(width => "{width}").join(",")
  var picks = Picks { widths: list, lanes: [], secret_bits: u128.zero, kept_bits: u128.zero }
  for lane, width in widths {
    ones = u128.max_value.shr(128 - width).shl(widths[..lane].sum())
    if is_set(choices, lane) {
      picks.lanes.push(lane)
      picks.secret_bits = picks.secret_bits.bit_or(ones)
    } else {
      picks.kept_bits = picks.kept_bits.bit_or(ones)
    }
  }

  picks
}

// The gap goes between the two halves.
pub fn hex_of(register: U128, gap: Str) -> Text {
  "{register.high.hex(16)}{gap}{register.low.hex(16)}"
}
