// A choice of lanes.

import u128 { U128 }
import ./bits { Field, bit, register_width }
import ./problem { Problem }

// Bit i picks lane i. This has its own type so that it can't be mistaken for a register.
pub data LaneMask { bits: U128 }

// Makes a mask that picks the given lanes, which may be in any order.
pub fn LaneMask.new(lanes: [Int]) -> LaneMask fails Problem {
  claim succeeds == every lane in lanes { 0 <= lane < 128 }
  claim if succeeds {
    every lane in 0..128 { result.picks(lane) == lanes.has(lane) }
  }

  claim if fails problem {
    problem is :no_such_lane(first) and lanes.first_where(lane => not (0 <= lane < 128)) == first
  }

  var picked = u128.zero
  for at, lane in lanes {
    invariant every k in 0..128 { bit(picked, k) == lanes[..at].has(k) }

    if lane < 0 or lane >= register_width { fail :no_such_lane(lane) }
    picked = bits.insert(picked, Field { start: lane, width: 1 }, 1)
  }

  LaneMask { bits: picked }
}

pub fn LaneMask.picks(self, lane: Int) -> Bool {
  claim result == (0 <= lane < 128 and bit(@bits, lane))

  0 <= lane < register_width and bits.extract(@bits, Field { start: lane, width: 1 }) == 1
}

// The first lane that the mask picks at `start` or above, if there is one.
pub fn LaneMask.first_from(self, start: Int) -> Int? {
  claim if result is some(lane) { start <= lane and @picks(lane) }
  claim every lane in start..(result else 128) { not @picks(lane) }

  // No mask picks a lane below 0, and a shift by 128 or more leaves no bits.
  lowest = max(start, 0)
  rest = @bits.shr(lowest)
  prove every k in lowest..128 { bit(rest, k - lowest) == bit(@bits, k) }
  if rest == u128.zero { none } else { lowest + rest.trailing_zeros() }
}

// The lanes that either mask picks.
internal fn LaneMask.union(self, other: LaneMask) -> LaneMask {
  claim every lane in 0..128 { result.picks(lane) == (@picks(lane) or other.picks(lane)) }

  LaneMask { bits: @bits.bit_or(other.bits) }
}
