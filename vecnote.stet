// Decodes, encodes and redacts notes that record a 128-bit vector register and its lanes.

pub module

must be proved
must not panic

import ./bits
import ./layout
import ./problem

pub type LaneCount = layout.LaneCount

pub type Field = bits.Field
pub type Layout = layout.Layout
pub type Problem = problem.Problem
