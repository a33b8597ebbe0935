# vecnote
This Stet package blanks the secrets in a crash report before you share it. It's for the authors of
debuggers and crash reporters whose reports record 128-bit vector registers.

A register is divided into *lanes*, and a lane may cross its middle. You say which lanes are secret.
The package blanks those and keeps the others. If a line looks like a register but can't be
redacted, it's withheld. The package also reads and writes a single register and its lanes. Some
secrets can get through, so read [What can still leak](#what-can-still-leak) before you share a
report.

## Redacting a crash report
You need a Stet project, which `stet new app tool empty` makes in the folder app. In your project's
folder, add the package with `stet add PATH/TO/vecnote debug/vecnote`. Then save this as
redact.stet, and run it with `stet run redact.stet`.

```stet
import debug/vecnote { LaneMask, Plan }

const report = """
  Trap at 0xffffffff8000ABCD
  v1  = 0123456789abcdeffedcba9876543210:24,24,48,32
  v2  = 0123456789abcdeffedcba9876543210:64,64
  acc = 0123456789ab
  """

fn main() {
  plan = Plan([("v1", LaneMask([2])), ("acc", LaneMask([]))])
  shared = vecnote.redact_crash_report(report, plan)
  Console.print(shared.text)
  for line in shared.withheld { Console.print("{line}") }
}
```

It prints the text to share, and then the lines that were withheld:

    Trap at 0xffffffff8000ABCD
    v1  = 01234567000000000000ba9876543210:24,24,48,32 blanked 2
    [withheld]
    acc = [withheld]

    line 3: the text may hold a register
    line 4: malformed hex at position 12: expected 32 hex digits and a colon

The *plan* gives each register a *mask*, which picks the lanes to blank. Here it picks lane 2 of
`v1`, so that lane is now zero, and is marked as blanked. The plan doesn't name `v2`, so its whole
line is withheld. The report stops partway through `acc`, so that register is withheld too.

### Notes
A register is written as a *note*, which is 32 hex digits, a colon, and the lanes' widths in bits:

    0123456789abcdeffedcba9876543210:24,24,48,32

The highest digit comes first, and lane 0 is the lowest bits, so this note's lanes are `543210`,
`ba9876`, `89abcdeffedc` and `01234567`. The list of widths is the note's *layout*. Each width is
from 1 to 64, and together they're at most 128.

If the widths add up to less than 128, the bits above the last lane are in no lane, and **redaction
clears them,** even if the mask picks nothing. That keeps a note that was cut short from giving away
a picked lane. To share those bits, give them a lane. Decoding, encoding and writing a lane keep
them.

Wherever a note is read, it may have one underscore, between its 16th and 17th hex digits:

    0123456789abcdef_fedcba9876543210:24,24,48,32

That's the same note, and it's always written back without the underscore. One anywhere else in the
hex, or a second one, is malformed hex. A problem's position counts the underscore, so here the
colon is at 33.

### What happens to each line
A *register line* is a name from the plan, `=` and a note, with any spaces or tabs around them. Its
note is redacted, and is followed by a *mark* that lists any picked lanes, such as ` blanked 0,2`.
If the line already has a mark, those lanes count as picked too.

Any other line is *text*. A *run* of hex in it starts at a hex digit, and goes on through any hex
digits and underscores, with only the digits counted. Text is copied, unless it:
- has a zero byte, as it does in UTF-16,
- has a run of more than 16 digits,
- has a run of more than 4 that's followed directly by a colon and a decimal digit, or
- is the last line, has no line ending, and ends in a run.

That catches some harmless text too, such as a long build ID or `ffffffff8000abcd_entry`.

No crash report is rejected. A text line or a note that can't be shared becomes `[withheld]`, and is
listed with a `line_number`, counted from 1, and one of these as its `reason`.

| Reason | What it means |
|-|-|
| `:may_hold_register` | The line is text, and is one of the four kinds above. |
| `:bad_note(problem)` | The note is malformed, or lacks a picked lane. Positions are counted from the note's start. |
| `:may_be_cut_short` | The note has no such problem, but may have lost some of its widths. They add up to less than 128, and it's on a last line that has no line ending. |

A name in a plan is 1 to 16 ASCII letters, digits or underscores, and case matters. `Plan` fails at
the first name that's wrong, with a `BadPlan`. That's `:bad_name(place)` or `:repeated_name(place)`,
counted from 0.

## What can still leak
Nothing is listed for the line that leaks in any of these cases.

**Text isn't understood, so these secrets get through in it:**
- A run of up to 16 digits is copied if no widths come after it. That's **all 32 digits of a note
  that's split in half and has lost its widths,** as in `v2 = 0123456789abcdef fedcba9876543210`.
  It's also the first part of a text line's note, if the line is wrapped there, or if a line ending
  or other text is added after a cut.
- A tail of up to 4 digits is copied even with widths after it, as in `3210:24,24,48,32`. If a
  register line is wrapped there or loses its start, those 16 bits are shared even if the plan picks
  them.
- A secret is copied if it's written any other way, such as in decimal, or in short groups with
  spaces between them.

**Damage to the widths can leak a picked lane,** whether the note is alone or in a report. If
`24,24,48,32` loses a digit and becomes `24,2,48,32`, it's still a good note, but its lanes are in
the wrong places, and redacting lane 2 blanks the wrong bits. Nothing in the note shows that.

**A cut in the widths can show a false value,** though it leaks no picked lane. It's only noticed in
a crash report, and only if nothing follows it. If a line ending does, as after a wrap, the shorter
widths are taken as they stand, and the bits above them are shown as zeros.

**If one name in a plan is the end of another, have it pick the longer name's lanes too.** With
`vacc` and `acc`, a line of `vacc` that's wrapped after the `v`, or loses it, is redacted as `acc`.

**Put a secret lane in the plan, and don't rely on a mark to hide it.** A cut can remove a mark
without a trace, or turn `blanked 12` into `blanked 1`, and a lane that only the mark picked is then
shared as it stands. A mark that this package wrote is safe to lose, since its lanes are zero
already.

## Single notes and plain reports
A debugger can read, change and write one note.

```stet
import debug/vecnote { LaneMask, Layout, Note }

fn main() {
  var note = vecnote.decode("0123456789abcdeffedcba9876543210:24,24,48,32")
  Console.print(note.lane(2).hex(12))  // 89abcdeffedc

  note.redact(LaneMask([2]))
  Console.print(vecnote.encode(note))  // 01234567000000000000ba9876543210:24,24,48,32

  made = Note.from_lanes(Layout([4, 64]), [1, 2])
  Console.print(vecnote.encode(made))  // 00000000000000000000000000000021:4,64
}
```

A *plain report* has one note on each line, with no names or text, and `redact_report` redacts them
all with one mask. Any other line that isn't blank rejects the whole report, since passing it on
could share a damaged note unredacted. So does a note that lacks a picked lane.

demo/main.stet redacts both kinds of report and handles a rejected note. In this package's folder,
build it with `stet build demo/main.stet -o tmp/demo`, and run `tmp/demo`.

## The calls
| Call | What it does |
|-|-|
| `redact_crash_report(text, plan)` | Returns a crash report's redacted `text`, and the lines that were `withheld`. |
| `Plan(registers)` | Makes a plan from `(name, mask)` pairs. `plan.mask_for(name)` looks one up. |
| `redact_report(text, mask)` | Returns a plain report with every note redacted. |
| `decode(text)`, `encode(note)` | Reads or writes one note, with no line ending. |
| `Layout(widths)` | Makes a layout. It has `lane_count`, `widths()` and `add_lane(width)`. |
| `layout.field(lane)` | Gives a lane's `start`, `width` and `max_value()`. The lane has to exist. |
| `Note { register, layout }` | Makes a note from a `U128`. |
| `Note.from_lanes(layout, values)` | Makes a note from its lanes. Bits above the last lane are zero. |
| `note.lanes()`, `note.lane(i)` | Reads all of the lanes, or one. |
| `note.set_lane(i, value)` | Writes a lane. A value that's too large is rejected. |
| `LaneMask(lanes)`, `LaneMask { bits }` | Picks lanes by number, or by a `U128` whose bit i is lane i. |
| `mask.picks(lane)`, `mask.first_from(lane)` | Tests one lane, or finds the first picked one from there on. |
| `note.redact(mask)` | Blanks the picked lanes, and any bits above the last lane. It's rejected if a picked lane isn't there. |

A call that's rejected changes nothing, and fails with a `Problem`, such as `:bad_hex(position)` or
`:too_wide(lane)`. problem.stet lists them. Positions and lanes are counted from 0. `redact_report`
fails with a `BadLine`, which adds a line number that's counted from 1.

## What's proved
These hold for every register, layout, note, plan and report. A *good* note is one that `decode`
accepts. A *cut* removes the end of a text and adds nothing, not even a line ending. Other damage is
covered only where a rule names it.

### Lanes and redaction
- A lane's value is exactly its bits of the register. Writing back the value that was read leaves
  the register unchanged, and writing any value changes no bit outside that lane.
- A note that's made from lanes has those lanes, and zeros above the last one.
- Redaction leaves the layout and the lanes that weren't picked unchanged, and clears every other
  bit of the register. It succeeds whenever the layout has all of the picked lanes.
- A missing lane, a value that's too large and a wrong number of values each get their own problem,
  with the right lane or count. A call that's rejected changes nothing.

### A note's text
- Decoding an encoded note gives back the same register and layout.
- A note is accepted with the underscore exactly when it is without, and gives the same register and
  layout.
- A layout or a note is accepted exactly when it's well formed. Otherwise it's rejected with the
  first position or lane that's wrong, in the hex or in the list of widths, counting any underscore.

### Plain reports
- A redacted plain report has only its notes, each redacted as above, and blank lines, each on the
  line that it came from. Two plain reports that differ only in the picked lanes give the same text.
- A plain report is rejected exactly when a line that isn't blank can't be decoded or redacted. The
  failure has the number of the first such line, and that line's own problem.

### Crash reports
- A plan is accepted exactly when its names are good and none is repeated, and then gives just those
  names their masks. Otherwise it's rejected with the place of the first entry that's wrong.
- A register line's note is redacted as above and marked with the picked lanes, or is withheld with
  the problem that decoding or redacting it gives. A note with no problem is withheld exactly when
  its line is the last, has no ending, and has widths of under 128 in all. Recognizing a mark that's
  already there is only tested.
- A text line is withheld exactly in the four cases under "What happens to each line". Otherwise
  it's copied, or left empty if it's blank.
- Each line keeps its number, and `withheld` lists just the withheld lines, in order.
- Two crash reports give the same text and list if they differ only in the picked lanes of good
  notes on register lines.

### Cuts
- Wherever a good note is cut short, redacting what's left, alone or as a line of a plain report, is
  either rejected, or shares no bit of the lanes that the mask picks in the whole note.
- Wherever a crash report is cut, even between a CR and its LF, a register line with a good note
  shares no bit of a lane that the plan picks. Nor is any digit copied from a text line's run of 32
  hex digits, with or without an underscore in the middle.
- Wherever a crash report is cut, a register line's good note is only shared with all of its widths,
  and each lane then has its true value or is marked as blanked.

### Other damage to a crash report's line
- A text line that holds a good note with at least one lane is withheld, even if one character of
  the note was lost, changed or added. A line ending that's put there makes two lines, and isn't
  covered.
- If a register line has a good note with at least one lane, then no start or end of it, taken as a
  line, shares a bit of a lane that the plan picks, except in the note's last 4 hex digits. That
  leaves out a plan in which the end of the line's name is another name that lacks one of its lanes.

### Panics
- No input makes a call panic, short of running out of memory, or one of the mistakes under "What's
  checked at run time".

### Where the proofs stop
The proofs assume the claims of Stet's standard library, such as how it splits a text into lines.
They cover the numbers in a failure or a withheld line, and stop before its message. The compiler
also checks that `decode` doesn't use the heap, though only in this package's own native build.

## What's checked at run time
These mistakes in the calling program panic. No note or report can cause one inside the package.
- It asks `layout.field` for a lane that isn't there.
- It makes or changes a `Field` so that it's not 1 to 64 bits inside the register, or makes a
  `LaneCount` outside 0 to 128.

That a mark is spelled exactly is checked on every call, by writing it back and comparing.

## What's only tested
- Cutting a plain report's whole text at any byte, even between a CR and its LF, shares no picked
  bit. The proof about cuts starts from the lines that are left.
- Every mark that's spelled as it would be written is recognized.
- What's shared of a crash report doesn't depend on the hex of a note that's cut short, or of one in
  a text line. The proof only says that none of it is copied.
- What's shared of a crash report in UTF-16 or UTF-32 doesn't depend on its secrets.
- A whole crash report shares no picked bit above the last 4 digits, if a register line is wrapped
  once or loses its start. The proof starts from the line's two parts.
- The messages have the right wording, and each gives its problem's number.
- No other public name has a condition for its caller to meet (test/contracts.sh).
- The demo prints what it should.

## Working on the package
To check a change, run `stet prove --thorough`, and then `stet test --thorough --scripts`. NOTES.md
has the rules that a change has to keep.

| Where | What's there |
|-|-|
| vecnote.stet | The public module, which lists its parts. |
| The other .stet files beside it | Lanes, layouts, masks, marks, plans, a note's text and plain reports. |
| crash/ | Crash reports, with a file for each job. Start at report.stet. |
| proofs/ | The promises that compare several calls. The others are claims on the functions themselves. |
| proofs/steps/ | The lemmas that those promises are proved from. |
| NAME.tests | The tests of NAME.stet. vecnote.tests covers a note's text, while samples.tests and drawing.tests have shared helpers. |
| tests/ | The tests of both kinds of report, by subject, and a slow model of crash reports. |
