# Notes

## Open questions
- **Should redaction clear the bits above the last lane,** when the widths add up to less than 128?
  They're in no lane, so no mask picks them, and they're kept. To hide them, give them a lane.
  **This can share a secret.** If a crash cuts `24,24,48,32` to `24,24,4`, the note is still well
  formed, so redacting lane 2 succeeds and leaves 44 of its 48 bits. Clearing those bits would stop
  that, but would blank bits that nobody picked. Rejecting a report whose last line has no ending
  would stop it only for that line, and would refuse some whole reports too.
- **What does a note look like?** SPEC.md gives no syntax, and there are no samples. A note here is
  32 hex digits, a colon, and the widths with commas between them. Lane 0 is the lowest bits.
- **What is a report?** Here it's one note on each line, with no register names or free text. Any
  other line is rejected, since passing it on could share a damaged note unredacted.
- **What if a mask picks a lane that the layout doesn't have?** It's rejected, since the mask was
  probably meant for another layout, and would leave the secret in place.

## Rules that must always hold
1. A lane that I read is exactly its bits of the register, even if it crosses the middle.
2. If I read a lane and write the same value back, the register is unchanged. Writing a lane never
   changes another.
3. Redaction clears every bit of the lanes that I picked, so nothing of them is shared.
4. Redaction changes no bit of any other lane.
5. If I encode a register and decode the note, I get the same register and layout.
6. A layout of more than 128 bits, or a note with malformed hex, is rejected, and I'm told the first
   lane or character that's wrong.
7. No note, however damaged, crashes my debugger.

## Other rules
- Hex is read in either case, and written in lower case. It has no `0x`, and a note has no spaces.
- A width is decimal, and may have leading zeros, which aren't written back.
- A layout may have no lanes, and then the note ends at its colon.
- A 33rd hex digit, or a missing colon, is malformed hex at position 32.
- Digits that a stray character cuts short still count as a lane, so `48,48,48;32` is rejected for
  lane 2. Zeros alone don't, since they may begin a good width, so `0x10` is rejected at the `x`.
- A list of widths that ends in a comma is malformed at the position just past its end.
- A report's lines may end in LF or CR LF, and it may begin with a byte order mark. The redacted
  report ends every line in LF, has no mark, and has an empty line for each blank one.
- One line that's rejected rejects the whole report, and none of it is returned.
