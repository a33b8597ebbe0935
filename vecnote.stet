// Decodes, encodes and redacts notes that record a 128-bit vector register and its lanes.
//
// A note is the register as 32 hex digits, highest first, then a colon, and then the lanes' widths
// in bits. Lane 0 comes first in that list, and is the register's lowest bits.
//
//     0123456789abcdeffedcba9876543210:24,24,48,32
//
// A note that's read may have an underscore between its 16th and 17th hex digits.

pub module

part decode, encode, plain_report, redact
part crash/register_line, crash/report, crash/result, crash/share, crash/text_line, crash/write

// Each proof here is a promise to a user, about how calls compare. The spec functions beside it say
// what its words mean. A promise about a single call is a claim at the top of that function.
part proofs/crash_cuts, proofs/crash_damage, proofs/crash_secrecy, proofs/cuts, proofs/round_trip
part proofs/secrecy, proofs/underscore

// These are only steps toward those promises, and may change as the proofs need. So may the proof
// functions in layout.stet and mark.stet, which are `pub` just so that other modules can use them.
part proofs/steps/cut_lines, proofs/steps/cut_notes, proofs/steps/hex_runs, proofs/steps/note_text
part proofs/steps/register_lines, proofs/steps/secrecy

must be proved
must not panic

import codec
import u128 { U128 }
import ./bits
import ./layout as layouts
import ./mark as marks
import ./mask as masks
import ./note as notes
import ./plan as plans
import ./problem as problems

pub type BadPlan = plans.BadPlan
pub type Field = bits.Field
pub type LaneCount = layouts.LaneCount
pub type LaneMask = masks.LaneMask
pub type Layout = layouts.Layout
pub type Note = notes.Note
pub type Plan = plans.Plan
pub type Problem = problems.Problem
