// Decodes, encodes and redacts notes that record a 128-bit vector register and its lanes.

pub module

must be proved
must not panic

import ./bits
import ./layout
import ./mask
import ./note
import ./problem

pub type LaneCount = layout.LaneCount

pub type Field = bits.Field
pub type LaneMask = mask.LaneMask
pub type Layout = layout.Layout
pub type Note = note.Note
pub type Problem = problem.Problem
