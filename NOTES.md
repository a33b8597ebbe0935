# Notes

## Open questions
None.

## Rules that must always hold
1. A lane that I read is exactly its bits of the register, even if it crosses the middle.
2. If I read a lane and write the same value back, the register is unchanged. Writing a lane never
   changes another.
3. Redaction clears every bit of the lanes that I picked, so nothing of them is shared.
4. A redacted note has the lanes that I didn't pick, unchanged, and every other bit of its register
   is zero. That includes the bits above the last lane, even if I pick nothing.
5. If I encode a register and decode the note, I get the same register and layout.
6. A layout of more than 128 bits, or a note with malformed hex, is rejected, and I'm told the first
   lane or character that's wrong.
7. No note, however damaged, crashes my debugger.
8. Wherever a note is cut short, redacting what's left is either rejected, or shares no bit of the
   lanes that my mask picks in the whole note.

## Other rules
- A note is 32 hex digits, a colon, and the widths with commas between them. Lane 0 is the lowest
  bits.
- A report is one note on each line, with no register names or free text. Any other line that isn't
  blank is rejected, since passing it on could share a damaged note unredacted.
- A mask that picks a lane which the layout doesn't have is rejected, since it was probably meant
  for another layout, and would leave the secret in place.
- Hex is read in either case, and written in lower case. It has no `0x`, and a note has no spaces.
- A width is decimal, and may have leading zeros, which aren't written back.
- A layout may have no lanes, and then the note ends at its colon.
- A 33rd hex digit, or a missing colon, is malformed hex at position 32.
- Digits that a stray character cuts short still count as a lane, so `48,48,48;32` is rejected for
  lane 2. Zeros alone don't, since they may begin a good width, so `0x10` is rejected at the `x`.
- A list of widths that ends in a comma is malformed at the position just past its end.
- A report's lines may end in LF or CR LF, and it may begin with a byte order mark. The redacted
  report ends every line in LF, has no mark, and has an empty line for each blank one.
- One line that's rejected rejects the whole report, and none of it is returned.
