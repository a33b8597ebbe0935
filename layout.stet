// How a register is divided into lanes.

import ./bits { Field, max_width, register_width }
import ./problem { Problem }

// Lane 0 is the register's lowest bits, and each lane starts where the one before it ends. Bits
// above the last lane are in no lane.
//
// Lane i runs from edges[i] up to edges[i + 1], so finding a lane needs no sum and no heap.
pub type Layout { pub readonly lane_count: LaneCount, edges: [u8; register_width + 1] }
  claim @edges[0] == 0
  claim every i in 0..=@lane_count { i <= @edges[i] <= register_width }
  claim every i in 0..@lane_count { 1 <= @edges[i + 1] - @edges[i] <= max_width }

  // The unused edges are zero, so that layouts with the same widths are equal.
  claim every i in @lane_count + 1..=register_width { @edges[i] == 0 }

pub Layout is Equal

pub type LaneCount = Int where 0 <= it <= register_width

// The layout's widths, for claims.
pub spec fn Layout.width_list(self) -> [Int] {
  claim result.size == @lane_count
  claim every i in 0..@lane_count { result[i] == @edges[i + 1] - @edges[i] }

  range_list(0, @lane_count).map(i => @edges[i + 1] - @edges[i])
}

// Whether the widths make a layout, in the specification's words.
pub spec fn is_layout(widths: [Int]) -> Bool {
  (every width in widths { 1 <= width <= 64 }) and widths.sum() <= 128
}

// Whether the problem names the first lane that's wrong, and says what's wrong with it.
pub spec fn is_first_problem(widths: [Int], problem: Problem) -> Bool {
  match problem {
    :bad_width(lane) =>
      0 <= lane < widths.size and is_layout(widths[..lane]) and not (1 <= widths[lane] <= 64)
    :too_wide(lane) =>
      0 <= lane < widths.size and is_layout(widths[..lane]) and widths[..lane + 1].sum() > 128
    else => false
  }
}

pub fn empty() -> Layout {
  claim result.width_list() == []

  Layout { lane_count: 0, edges: [0; register_width + 1] }
}

// Makes a layout from its lanes' widths in bits, starting with lane 0.
pub fn Layout.new(widths: [Int]) -> Layout fails Problem {
  claim succeeds == is_layout(widths)
  claim if succeeds { result.width_list() == widths }
  claim if fails problem { is_first_problem(widths, problem) }

  var layout = empty()
  for width in widths { layout.add_lane(width) }

  layout
}

// Adds a lane above the others.
pub fn Layout.add_lane(edit self, width: Int) fails Problem {
  claim if not (1 <= width <= 64) {
    fails :bad_width(lane) and lane == old @lane_count
  } else if (old self).width_list().sum() + width > 128 {
    fails :too_wide(lane) and lane == old @lane_count
  } else {
    succeeds and @width_list() == (old self).width_list() + [width]
  }

  claim if fails { self == old self }

  proof edges_are_sums(self)
  if width < 1 or width > max_width { fail :bad_width(@lane_count) }
  end = Int(@edges[@lane_count]) + width
  if end > register_width { fail :too_wide(@lane_count) }
  @edges[@lane_count + 1] = u8(end)
  @lane_count += 1
}

// The lanes' widths in bits, starting with lane 0.
pub fn Layout.widths(self) -> List<Int> {
  claim result == @width_list() and is_layout(result)

  List.filled_by(@lane_count, lane => @field(lane).width)
}

// How many of the register's bits are in lanes.
internal fn Layout.total_width(self) -> Int {
  claim result == @width_list().sum()

  proof edges_are_sums(self)
  @edges[@lane_count]
}

// Where a lane is in the register.
pub fn Layout.field(self, lane: Int) -> Field {
  require 0 <= lane < @lane_count

  claim result.start == @width_list()[..lane].sum() and result.width == @width_list()[lane]

  Field { start: @edges[lane], width: Int(@edges[lane + 1]) - @edges[lane] }
}

proof fn edges_are_sums(layout: Layout) {
  claim every i in 0..=layout.lane_count { layout.edges[i] == layout.width_list()[..i].sum() }
  claim is_layout(layout.width_list())
}

// No bit is in two lanes.
pub proof fn lanes_are_apart(layout: Layout) {
  claim every a in 0..layout.lane_count {
    every b in a + 1..layout.lane_count {
      layout.field(a).start + layout.field(a).width <= layout.field(b).start
    }
  }
}

pub proof fn same_widths_are_equal(a: Layout, b: Layout) {
  require a.width_list() == b.width_list()

  claim a == b

  edges_are_sums(a)
  edges_are_sums(b)
}
