// A register with its layout, and the calls that read, write and redact its lanes.

import u128 { U128 }
import ./bits { bit }
import ./layout { Layout, lanes_are_apart }
import ./mask { LaneMask }
import ./problem { Problem }

pub data Note { register: U128, layout: Layout }

// Makes a note from one value for each lane. Any bits above the last lane are zero.
pub fn Note.from_lanes(layout: Layout, values: [u64]) -> Note fails Problem {
  claim succeeds
    == (values.size == layout.lane_count
      and every lane, value in values { value < 1 << layout.field(lane).width })
  claim if succeeds { result.layout == layout and result.lanes() == values }
  claim if succeeds {
    every k in layout.width_list().sum()..128 { not bit(result.register, k) }
  }

  claim if values.size != layout.lane_count {
    fails :wrong_value_count(count) and count == layout.lane_count
  } else if fails problem {
    problem is :value_too_large(first)
      and 0 <= first < values.size
      and values[first] >= 1 << layout.field(first).width
      and every lane in 0..first { values[lane] < 1 << layout.field(lane).width }
  }

  if values.size != layout.lane_count { fail :wrong_value_count(layout.lane_count) }
  var note = Note { register: u128.zero, layout }
  for lane, value in values {
    invariant every done in 0..lane { note.value_of(done) == values[done] }

    note.set_lane(lane, value)
  }

  note
}

// The value of each lane, starting with lane 0.
pub fn Note.lanes(self) -> List<u64> {
  claim result.size == @layout.lane_count
  claim every lane, value in result { value == @value_of(lane) }

  List.filled_by(@layout.lane_count, lane => @value_of(lane))
}

// The value of one lane.
pub fn Note.lane(self, lane: Int) -> u64 fails Problem {
  claim succeeds == (0 <= lane < @layout.lane_count)
  claim if succeeds { result == @value_of(lane) }
  claim if fails problem { problem == :no_such_lane(lane) }

  if lane < 0 or lane >= @layout.lane_count { fail :no_such_lane(lane) }
  @value_of(lane)
}

// Replaces one lane's value. One that's too large is rejected, and not cut to fit.
pub fn Note.set_lane(edit self, lane: Int, value: u64) fails Problem {
  claim succeeds == (0 <= lane < @layout.lane_count and value < 1 << @layout.field(lane).width)
  claim if fails problem {
    problem
      == if 0 <= lane < @layout.lane_count { :value_too_large(lane) } else { :no_such_lane(lane) }
  }

  claim @layout == old @layout
  claim if fails { self == old self }
  claim if succeeds { @value_of(lane) == value }

  // Writing back the value that was read changes nothing.
  claim if succeeds and value == (old self).value_of(lane) { self == old self }

  // No bit outside the lane changes, so neither does any other lane.
  claim if succeeds {
    every k in 0..128 {
      @layout.field(lane).covers(k) or bit(@register, k) == bit(old @register, k)
    }
  }

  claim every other in 0..@layout.lane_count {
    other == lane or @value_of(other) == (old self).value_of(other)
  }

  if lane < 0 or lane >= @layout.lane_count { fail :no_such_lane(lane) }
  field = @layout.field(lane)
  if value > field.max_value() { fail :value_too_large(lane) }
  proof lanes_are_apart(@layout)
  @register = bits.insert(@register, field, value)
}

// Blanks the lanes that the mask picks, and the bits above the last lane, which may be part of a
// picked lane if the note was cut short. A mask that picks a lane which isn't there is rejected,
// since it was probably meant for another layout, and would leave the secret in place.
pub fn Note.redact(edit self, mask: LaneMask) fails Problem {
  claim succeeds == every lane in @layout.lane_count..128 { not mask.picks(lane) }
  claim if succeeds { @is_redaction_of(old self, mask) } else { self == old self }
  claim if fails problem { is_first_missing_lane(@layout, mask, problem) }

  if mask.first_from(@layout.lane_count) is some(lane) { fail :no_such_lane(lane) }
  for lane in 0..@layout.lane_count {
    invariant every other in 0..@layout.lane_count {
      @value_of(other)
        == if other < lane and mask.picks(other) { 0 } else { (old self).value_of(other) }
    }

    invariant every k in 0..128 {
      bit(@register, k)
        == (bit(old @register, k)
          and not any done in 0..lane { mask.picks(done) and @layout.field(done).covers(k) })
    }

    if mask.picks(lane) { @clear_lane(lane) }
  }

  @clear_above_lanes()
}

fn Note.clear_above_lanes(edit self) {
  claim @layout == old @layout
  claim every k in 0..128 {
    bit(@register, k) == (bit(old @register, k) and k < @layout.width_list().sum())
  }

  claim every lane in 0..@layout.lane_count { @value_of(lane) == (old self).value_of(lane) }

  @register = bits.clear_from(@register, @layout.total_width())
}

fn Note.clear_lane(edit self, lane: Int) {
  require 0 <= lane < @layout.lane_count

  claim @layout == old @layout
  claim every k in 0..128 {
    bit(@register, k) == (bit(old @register, k) and not @layout.field(lane).covers(k))
  }

  claim every other in 0..@layout.lane_count {
    @value_of(other) == if other == lane { 0 } else { (old self).value_of(other) }
  }

  proof lanes_are_apart(@layout)
  @register = bits.clear(@register, @layout.field(lane))
}

// Whether bit k of the register is in a lane that the mask picks.
pub spec fn is_picked(layout: Layout, mask: LaneMask, k: Int) -> Bool {
  any lane in 0..layout.lane_count { mask.picks(lane) and layout.field(lane).covers(k) }
}

// Whether the problem names the lowest lane that the mask picks and the layout doesn't have.
pub spec fn is_first_missing_lane(layout: Layout, mask: LaneMask, problem: Problem) -> Bool {
  problem is :no_such_lane(first)
    and first >= layout.lane_count
    and mask.picks(first)
    and every lane in layout.lane_count..first { not mask.picks(lane) }
}

// Whether the picked lanes read as zero, and the others as they do in the original. The last part
// covers the bits above the last lane too: a bit is kept only if it's in a lane that isn't picked.
pub spec fn Note.is_redaction_of(self, original: Note, mask: LaneMask) -> Bool {
  @layout == original.layout
    and (every lane in 0..@layout.lane_count {
      @value_of(lane) == if mask.picks(lane) { 0 } else { original.value_of(lane) }
    })
    and every k in 0..128 {
      bit(@register, k)
        == (bit(original.register, k)
          and k < @layout.width_list().sum()
          and not is_picked(@layout, mask, k))
    }
}

fn Note.value_of(self, lane: Int) -> u64 {
  require 0 <= lane < @layout.lane_count

  // A lane's value is the register's bits, from where the widths before it add up to.
  spec widths = @layout.width_list()
  claim every k in 0..64 {
    has_bit(result, k) == (k < widths[lane] and bit(@register, widths[..lane].sum() + k))
  }

  bits.extract(@register, @layout.field(lane))
}
