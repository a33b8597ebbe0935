// Values that several files' tests share.

import u128 { U128 }
import ./layout { Layout }
import ./mask { LaneMask }
import ./note { Note }
import ./plan { Plan }

// The sample register, and its hex without and with the underscore.
pub const sample_register = U128 { high: 0x0123_4567_89ab_cdef, low: 0xfedc_ba98_7654_3210 }
pub const hex = "0123456789abcdeffedcba9876543210"
pub const split_hex = "0123456789abcdef_fedcba9876543210"

// Lane 2 crosses the middle.
pub fn sample_note() -> Note {
  Note { register: sample_register, layout: Layout([24, 24, 48, 32]) }
}

pub const sample_text = "{hex}:24,24,48,32"

// The sample plan's names, and the lanes that it picks for each.
pub const planned: List<(Text, List<Int>)> = [("v1", [2]), ("v12", [1, 0]), ("acc", [])]

pub fn sample_plan() -> Plan { Plan(planned.map(entry => (entry.0[..], LaneMask(entry.1)))) }
