// Values that several files' tests share.

import u128 { U128 }
import ./layout { Layout }
import ./note { Note }

pub type Width = Int where 1 <= it <= 64

// Lane 2 crosses the middle.
pub fn sample_note() -> Note {
  Note {
    register: U128 { high: 0x0123_4567_89ab_cdef, low: 0xfedc_ba98_7654_3210 },
    layout: Layout([24, 24, 48, 32]),
  }
}

// The widths that fit in a register, leaving out each one that would run past its end.
pub fn widths_that_fit(widths: [Width]) -> List<Int> {
  var kept = List<Int>()
  for width in widths {
    if kept.sum() + width <= 128 { kept.push(width) }
  }

  kept
}

// Reads one bit from the register's bytes, so that the tests' models use none of the lane code.
pub fn is_set(register: U128, k: Int) -> Bool { (register.le_bytes()[k / 8] >> (k % 8)) & 1 == 1 }
