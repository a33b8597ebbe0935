// Promises that an underscore between a register's halves doesn't change what a note means.

part of vecnote

// A note is good with the underscore exactly when it's good without, and is then the same note.
pub proof fn underscore_changes_nothing(plain: [u8], split: [u8]) {
  require plain.size > 16, plain[16] != '_', split == plain[..16] + ['_'] + plain[16..]

  claim (decode(split) succeeds) == (decode(plain) succeeds)
  claim if decode(plain) returns note { decode(split) == note }

  prove has_hex(split) == has_hex(plain)

  if has_hex(plain) { prove split[34..] == plain[33..] }
  if decode(plain) returns first and decode(split) returns second {
    prove every i in 0..16 { byte_at(split, i) == byte_at(plain, i) }
    layouts.same_widths_are_equal(first.layout, second.layout)
  }
}
