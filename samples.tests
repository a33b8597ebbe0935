// Values that several files' tests share.

import u128 { U128 }
import ./layout { Layout }
import ./mask { LaneMask }
import ./note { Note }
import ./plan { Plan }

// The sample register, and its hex without and with the underscore.
pub const sample_register = U128 { high: 0x0123_4567_89ab_cdef, low: 0xfedc_ba98_7654_3210 }
pub const hex = "0123456789abcdeffedcba9876543210"
pub const split_hex = "0123456789abcdef_fedcba9876543210"

// Lane 2 crosses the middle.
pub fn sample_note() -> Note {
  Note { register: sample_register, layout: Layout([24, 24, 48, 32]) }
}

pub const sample_text = "{hex}:24,24,48,32"

// The sample plan's names, and the lanes that it picks for each.
pub const planned: List<(Text, List<Int>)> = [("v1", [2]), ("v12", [1, 0]), ("acc", [])]

pub fn sample_plan() -> Plan { Plan(planned.map(entry => (entry.0[..], LaneMask(entry.1)))) }

pub type Width = Int where 1 <= it <= 64

// The widths that fit in a register, leaving out each one that would run past its end.
pub fn widths_that_fit(widths: [Width]) -> List<Int> {
  var kept = List<Int>()
  for width in widths {
    if kept.sum() + width <= 128 { kept.push(width) }
  }

  kept
}

// Reads one bit from the register's bytes, so that the tests' models use none of the lane code.
pub fn is_set(register: U128, k: Int) -> Bool { (register.le_bytes()[k / 8] >> (k % 8)) & 1 == 1 }
