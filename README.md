# vecnote
A Stet package that decodes, encodes and redacts notes of 128-bit vector registers, for debuggers
and crash reports. A lane may cross the middle of the register.

A note is 32 hex digits, a colon, and the lanes' widths in bits:

    0123456789abcdeffedcba9876543210:24,24,48,32

The highest digit comes first, and lane 0 is the lowest bits, so this note's lanes are `543210`,
`ba9876`, `89abcdeffedc` and `01234567`. Each width is from 1 to 64, and together they're at most
128. A report is a text with one note on each line.

## Using it
Add the package to your project with `stet add PATH/TO/vecnote debug/vecnote`, and then:

```stet
import debug/vecnote { LaneMask, Layout, Note }

fn main() {
  var note = vecnote.decode("0123456789abcdeffedcba9876543210:24,24,48,32")
  Console.print(note.lane(2).hex(12))  // 89abcdeffedc

  note.redact(LaneMask([2]))
  Console.print(vecnote.encode(note))  // 01234567000000000000ba9876543210:24,24,48,32

  made = Note.from_lanes(Layout([4, 64]), [1, 2])
  Console.print(vecnote.encode(made))  // 00000000000000000000000000000021:4,64
}
```

demo/main.stet also redacts a report and handles a rejected note. Build it with
`stet build demo/main.stet -o tmp/demo`, and run `tmp/demo`.

| Call | What it does |
|-|-|
| `decode(text)`, `encode(note)` | Reads or writes one note, with no line ending. |
| `redact_report(text, mask)` | Returns the report with every note redacted. |
| `Layout(widths)` | Makes a layout. It has `lane_count`, `widths()` and `add_lane(width)`. |
| `layout.field(lane)` | Gives a lane's `start`, `width` and `max_value()`. The lane has to exist. |
| `Note { register, layout }` | Makes a note from a `U128`. |
| `Note.from_lanes(layout, values)` | Makes a note from its lanes. Bits above the last lane are zero. |
| `note.lanes()`, `note.lane(i)` | Reads all of the lanes, or one. |
| `note.set_lane(i, value)` | Writes a lane. A value that's too large is rejected. |
| `LaneMask(lanes)`, `LaneMask { bits }` | Picks lanes by number, or by a `U128` whose bit i is lane i. |
| `mask.picks(lane)`, `mask.first_from(lane)` | Tests one lane, or finds the first picked one from there on. |
| `note.redact(mask)` | Blanks the picked lanes, which all have to exist, and any bits above the last lane. |

If the widths add up to less than 128, the bits above the last lane are in no lane, and
**redaction clears them**, even if the mask picks nothing. That keeps a note that was cut short from
giving away a picked lane. To share those bits, give them a lane. Decoding, encoding and writing a
lane keep them. To give each register its own mask, decode and redact the lines yourself.

**Other damage to the widths isn't found, and can leak a picked lane.** If `24,24,48,32` loses a
digit and becomes `24,2,48,32`, it's still a good note, but its lanes are in the wrong places, and
redacting lane 2 blanks the wrong bits. Nothing in the note shows that.

A call that's rejected changes nothing, and fails with a `Problem`, such as `:bad_hex(position)` or
`:too_wide(lane)`. problem.stet lists them. Positions and lanes are counted from 0. `redact_report`
fails with a `BadLine`, which adds a line number that's counted from 1.

## What's proved
These hold for every register, layout, note and report.
- A lane's value is exactly its bits of the register. Writing back the value that was read leaves
  the register unchanged, and writing any value changes no bit outside that lane.
- A note that's made from lanes has those lanes, and zeros above the last one.
- Redaction leaves the layout and the lanes that weren't picked unchanged, and clears every other
  bit of the register. It succeeds whenever the layout has all of the picked lanes.
- Wherever a good note is cut short, redacting what's left, alone or as a line of a report, is
  either rejected, or shares no bit of the lanes that the mask picks in the whole note.
- Decoding an encoded note gives back the same register and layout.
- A layout or a note is accepted exactly when it's well formed. Otherwise it's rejected with the
  first position or lane that's wrong, in the hex or in the list of widths.
- A missing lane, a value that's too large and a wrong number of values each get their own problem,
  with the right lane or count. A call that's rejected changes nothing.
- A redacted report has only its notes, each redacted as above, and blank lines, each on the line
  that it came from. Two reports that differ only in the picked lanes are shared as the same text.
- A report is rejected exactly when a line that isn't blank can't be decoded or redacted. The
  failure has the number of the first such line, and that line's own problem.
- No input makes a call panic, short of running out of memory, or one of the mistakes in the next
  section.

The proofs assume the claims of Stet's standard library, such as how it splits a text into lines.
They cover the numbers in a `Problem` or a `BadLine`, and stop before its message. The compiler also
checks that `decode` doesn't use the heap, though only in this package's own native build.

## What's checked at run time
These mistakes in the calling program panic. No note or report can cause one inside the package.
- Asking `layout.field` for a lane that isn't there.
- Making or changing a `Field` so that it's not 1 to 64 bits inside the register, or making a
  `LaneCount` outside 0 to 128.

## What's only tested
- That cutting a report's whole text at any byte, even between a CR and its LF, shares no picked
  bit. The proof about cuts starts from the lines that are left.
- The wording of the messages, and that each gives its problem's number.
- That no other public name has a condition for its caller to meet (test/contracts.sh).
- The demo.
