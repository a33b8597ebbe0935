# Notes

## Rules that must always hold
1. A lane that I read is exactly its bits of the register, even if it crosses the middle.
2. If I read a lane and write the same value back, the register is unchanged. Writing a lane never
   changes another.
3. A redacted note has the lanes that I didn't pick, unchanged, and every other bit of its register
   is zero. That's every bit of the lanes that I picked, and the bits above the last lane, even if I
   pick nothing.
4. If I encode a register and decode the note, I get the same register and layout.
5. A good note gives the same register and layout with the underscore as without it.
6. A layout of more than 128 bits, or a note with malformed hex, is rejected, and I'm told the first
   lane or character that's wrong, counted in the note as I gave it.
7. No note, however damaged, crashes my debugger.
8. Wherever a note is cut short, redacting what's left is either rejected, or shares no bit of the
   lanes that my mask picks in the whole note.
9. Wherever a crash report is cut short, nothing is shared of a lane that my plan picks, or of the
   hex of a note that's in a text line. A good note is either withheld or shared with all of its
   widths.
10. Two crash reports that differ only in picked lanes give the same text and the same list of
    withheld lines.
11. A register line that isn't withheld keeps every lane that wasn't picked, and a text line that
    isn't withheld is unchanged.
12. No crash report is rejected. A line that can't be shared is withheld, and I'm told its number
    and why.
13. Only the plan keeps a lane secret for certain. A cut can remove a mark without a trace, and a
    lane that only the mark picked is then shared as it stands. README.md warns me of that.
14. A text line that holds a note with at least one lane is withheld, even if one character of the
    note was lost, changed or added. The exception is a line ending that's put there, which makes
    two lines.
15. If a register line is wrapped once, or loses its start, nothing is shared of a lane that my plan
    picks, except in the note's last 4 hex digits. That leaves out a plan in which the end of the
    line's name is another name that lacks one of its lanes. Such a plan is still accepted, since
    both names can be real ones.

## Other rules
These are the ones that neither SPEC.md nor README.md gives.

### Notes
- Hex is read in either case, and written in lower case. It has no `0x`, and a note has no spaces.
- A width is decimal, and may have leading zeros, which aren't written back.
- A layout may have no lanes, and then the note ends at its colon.
- A 33rd hex digit, or a missing colon, is malformed hex at position 32, or at 33 in a note that has
  the underscore.
- Digits that a stray character cuts short still count as a lane, so `48,48,48;32` is rejected for
  lane 2. Zeros alone don't, since they may begin a good width, so `0x10` is rejected at the `x`.
- A list of widths that ends in a comma is malformed at the position just past its end.

### Either kind of report
- Lines may end in LF or CR LF, and a byte order mark at the start is dropped. The redacted report
  ends every line in LF.
- A CR with no LF after it isn't a line ending, so a register line that's cut between the two is
  withheld as malformed.

### Register lines
- Spaces and tabs before the note are copied, and those at the end of the line are dropped. If
  there's no note, those after the `=` are at the end of the line, so `acc = ` gives
  `acc =[withheld]`.
- A mark has to be exactly as it would be written. One with a leading zero, a lane out of order or a
  lane above 127 is part of the note, and makes it malformed.
- A note that's withheld takes any mark with it. If it lacks several picked lanes, the lowest is
  named, whether the plan or the mark picked it.
- The reason `:may_be_cut_short` prints as "the note may be cut short".
