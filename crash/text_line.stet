// Judges whether a crash report's text line may hold a register, and so has to be withheld.

part of vecnote

// A 64-bit address has this many hex digits, so it's shared, and a register's 32 aren't.
const max_hex_run = 16

// A time or a PCI address has up to this many before a colon and a digit, so it's shared too.
const max_note_tail = 4

fn may_hold_register(text: [u8], is_unended: Bool) -> Bool {
  claim result == is_unsafe_text(text, is_unended)

  // In UTF-16, zero bytes come between a register's digits.
  if text.has(0) { return true }

  var digits = 0  // How many are in the run of hex so far.
  for at, byte in text {
    invariant 0 <= digits <= 16 and digits == run_before(text, at)
    invariant every end in 0..=at { run_before(text, end) <= 16 }
    invariant every colon in 0..=at { not is_note_tail(text, colon) }

    // This is what's left of the run if the byte isn't a hex digit. An underscore carries the run
    // on without adding to it, and any other byte ends it.
    carried = if byte == '_' { digits } else { 0 }
    digits = if byte.to_digit(16) is none { carried } else { digits + 1 }

    // Most bytes stop here. That can't miss a long run, since max_note_tail is below max_hex_run,
    // and so a run that's too short to be a note's tail is too short for either test.
    if digits <= max_note_tail { continue }
    if digits > max_hex_run or text[at + 1..] is [':', '0'..='9', ..] { return true }
  }

  is_unended and digits > 0
}

// Whether the text has a zero byte, a long run of hex or a note's tail, or may have been cut inside
// a run.
spec fn is_unsafe_text(text: [u8], is_unended: Bool) -> Bool {
  text.has(0)
    or (any end in 0..=text.size { run_before(text, end) > 16 })
    or (any colon in 0..text.size { is_note_tail(text, colon) })
    or (is_unended and run_before(text, text.size) > 0)
}

// How many digits are in the run of hex that goes up to `end`, or 0 if none does. A run goes on
// through underscores.
spec fn run_before(text: [u8], end: Int) -> Int {
  require 0 <= end <= text.size
  decreases end

  claim 0 <= result <= end

  if end == 0 { return 0 }
  if digit_of(text[end - 1]) < 16 { return run_before(text, end - 1) + 1 }
  if text[end - 1] == '_' { run_before(text, end - 1) } else { 0 }
}

// Whether there's a colon here, between a run of more than 4 hex digits and a decimal digit.
spec fn is_note_tail(text: [u8], colon: Int) -> Bool {
  0 <= colon < text.size - 1
    and run_before(text, colon) > 4
    and text[colon] == ':'
    and digit_of(text[colon + 1]) < 10
}
