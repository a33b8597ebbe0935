# Notes

## Rules that must always hold
1. A lane that I read is exactly its bits of the register, even if it crosses the middle.
2. If I read a lane and write the same value back, the register is unchanged. Writing a lane never
   changes another.
3. A redacted note has the lanes that I didn't pick, unchanged, and every other bit of its register
   is zero. That's every bit of the lanes that I picked, and the bits above the last lane, even if I
   pick nothing.
4. If I encode a register and decode the note, I get the same register and layout.
5. A good note gives the same register and layout with the underscore as without it.
6. A layout of more than 128 bits, or a note with malformed hex, is rejected, and I'm told the first
   lane or character that's wrong, counted in the note as I gave it.
7. No note, however damaged, crashes my debugger.
8. Wherever a note is cut short, redacting what's left is either rejected, or shares no bit of the
   lanes that my mask picks in the whole note.
9. Wherever a crash report is cut short, nothing is shared of a lane that my plan picks, or of the
   hex of a note that's in a text line. A good note is either withheld or shared with all of its
   widths.
10. Two crash reports that differ only in picked lanes give the same text and the same list of
    withheld lines.
11. A register line that isn't withheld keeps every lane that wasn't picked, and a text line that
    isn't withheld is unchanged.
12. No crash report is rejected. A line that can't be shared is withheld, and I'm told its number
    and why.
13. Only the plan keeps a lane secret for certain. A cut can remove a mark without a trace, and a
    lane that only the mark picked is then shared as it stands. README.md warns me of that.
14. A text line that holds a note with at least one lane is withheld, even if one character of the
    note was lost, changed or added. The exception is a line ending that's put there, which makes
    two lines.
15. If a register line is wrapped once, or loses its start, nothing is shared of a lane that my plan
    picks, except in the note's last 4 hex digits. That leaves out a plan in which the end of the
    line's name is another name that lacks one of its lanes. Such a plan is still accepted, since
    both names can be real ones.

## Other rules
- A note is 32 hex digits, a colon, and the widths with commas between them. Lane 0 is the lowest
  bits.
- Wherever a note is read, it may have one underscore, between its 16th and 17th hex digits. It's
  never written back. One anywhere else in the hex, or a second one, is malformed hex at its
  position.
- A plain report is one note on each line, with no register names or free text. Any other line that
  isn't blank is rejected, since passing it on could share a damaged note unredacted.
- A mask that picks a lane which the layout doesn't have is rejected, since it was probably meant
  for another layout, and would leave the secret in place.
- Hex is read in either case, and written in lower case. It has no `0x`, and a note has no spaces.
- A width is decimal, and may have leading zeros, which aren't written back.
- A layout may have no lanes, and then the note ends at its colon.
- A 33rd hex digit, or a missing colon, is malformed hex at position 32, or at 33 in a note that has
  the underscore.
- Digits that a stray character cuts short still count as a lane, so `48,48,48;32` is rejected for
  lane 2. Zeros alone don't, since they may begin a good width, so `0x10` is rejected at the `x`.
- A list of widths that ends in a comma is malformed at the position just past its end.
- In either kind of report, lines may end in LF or CR LF, and a byte order mark at the start is
  dropped. The redacted report ends every line in LF, and has an empty line for each blank one.
- One line that's rejected rejects the whole of a plain report, and none of it is returned.
- A plan gives each register a name and a mask. A name is 1 to 16 ASCII letters, digits or
  underscores, and case matters. The first bad or repeated name rejects the plan, with its place.
- A crash report's register line is a name from the plan, `=` and a note. Spaces and tabs before the
  note are copied, and those at the end of the line are dropped. If there's no note, those after the
  `=` are at the end of the line, so `acc = ` gives `acc =[withheld]`.
- If any lane was picked, the note is followed by a mark, such as ` blanked 0,2`. The lanes of a
  mark that's already there count as picked too.
- A mark has to be exactly as it would be written. One with a leading zero, a lane out of order or a
  lane above 127 is part of the note, and makes it malformed.
- A note that's malformed, or lacks a picked lane, becomes `[withheld]`, along with any mark. If it
  lacks several, the lowest is named, whether the plan or the mark picked it.
- So does any other note whose widths add up to less than 128, if it's on the last line and that has
  no line ending. The reason is then "the note may be cut short".
- Any other line is text. It becomes `[withheld]` if it has a zero byte, a run of more than 16 hex
  digits, or a run of more than 4 that's followed directly by a colon and a decimal digit. So does a
  last line with no line ending, if it ends in a run.
- A run of hex starts at a hex digit, and goes on through any hex digits and underscores. Only the
  digits count, so `ffffffff8000abcd_entry` has a run of 17.
- A CR with no LF after it isn't a line ending, so a register line that's cut between the two is
  withheld as malformed.
