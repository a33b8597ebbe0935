# Reviews

## 2027-01-07, at eca03d7
**No bug found.** Five gaps can share a secret, and are listed below for the owner to decide.

### What was tried
All of it went through a separate program that added the package with `stet add`.
- About 300,000 calls were compared with a model written for this review, and every answer and
  message matched. They had good and damaged notes in both forms, stray bytes, both kinds of report,
  marks, byte order marks, mixed line endings, and crash reports cut at every character.
- A lane was written at every start and width. Widths and a mask's lanes were tried at the ends of
  Int, and plans with bad and repeated names.
- By hand: joined, quoted, wrapped, colored and already redacted reports, and text like a note.
- Reports of 2 million notes, single lines of 100 MB, and a plan of 500,000 names each took about a
  second or less.
- Both examples in README.md print what it says, and the demo runs.

### Gaps for the owner to decide
Worst first. Each follows the rules as they're written, so none is counted as a bug. H stands for
`0123456789abcdeffedcba9876543210`. The plan has `v1` with lane 2, which holds `89abcdeffedc` under
the widths `24,24,48,32`, and `acc` with no lanes.

1. **A note that's wrapped onto a second line can share a lane that the plan picks.** The lines
   `v1 = 012` and `3456789abcdef_fedcba9876543210:24,24,48,32` give `v1 = [withheld]`, and then the
   second line unchanged, with all of lane 2. Only line 1 is listed, so the register looks hidden.
   Without the underscore, up to the last 16 digits are shared this way. Should text be withheld if
   it has hex followed by a colon and widths?
2. **A cut isn't noticed if something is added after it.** `v2 = 0123456789abcdef_fedcba987654321`
   is withheld if the report ends there. If an LF, zero bytes or `Rebooting` follows, all 31 digits
   are copied, and nothing is listed. Without the underscore, up to 16 digits are. An editor, or a
   log that carries on after a restart, could add those. Should rule 9 cover this?
3. **A damaged note with the underscore is copied from a text line.** This is the open question in
   NOTES.md. `v2 = 0123456789abcdef_fedcba987654321:24,24,48,32` is copied, and nothing is listed,
   though it's withheld without the underscore. A note with two underscores in the middle is copied
   too, and so is `v2 = 01234567_89abcdef_fedcba98_76543210:64,64`, which is usual in Verilog.
   Letting an underscore continue a run of hex would also narrow gaps 1 and 2 to 16 digits.
4. **Damaged widths move the picked lane.** `v1 = H:24,2,48,32` gives
   `v1 = 0000016789abcc000000000002543210:24,2,48,32 blanked 2`, which has 22 of the secret's 48
   bits, and is marked as blanked. The owner has accepted this, and README.md warns of it.
5. **A cut can remove a mark, or change its last lane.** `acc = H:64,64 blanked 0`, cut after the
   widths, shares lane 0. The owner has accepted that, as rule 13. But also, with 16 lanes of 8
   bits, `blanked 12` cut to `blanked 1` blanks and marks lane 1, which nobody picked, and leaves
   lane 12 unmarked. Nothing is listed.

## 2027-01-07, at cf3fa91
**No bug found.** This review looked where the one above didn't, and has four more gaps.

### What was tried
The package was added to a separate program with `stet add`, and `stet release` passes for both.
- Seven other builds gave the same answers as the plain one: development, `--min`, `--no-avx512`,
  release, JavaScript, Wasm, and Python from four threads at once. About 110,000 lines were built
  from known answers, with up to 128 lanes and long marks. Another 80,000 were damaged, and for
  those the builds were only compared with each other.
- By hand: UTF-16, invalid UTF-8, lines that end in CR, LF CR or CR CR LF, Unicode spaces, two byte
  order marks, two registers on a line, and names that look like hex or like a mark.
- A caller can't forge a `Layout`, and changing a note doesn't change a copy of it.
- Crash reports of 50 MB that were made to be costly, such as one long mark, took under 3 seconds.
  The worst had 12 million withheld lines, and used 1.5 GB.

### Gaps for the owner to decide
Worst first. Each follows the rules as they're written. H and the plan are as above.

1. **A crash report in UTF-16 is shared whole, and nothing is listed.** In UTF-16LE,
   `v1 = H:24,24,48,32` has a zero byte after each character, so it's text with no run of hex, and
   is copied with all of lane 2. With no byte order mark it's also valid UTF-8, so reading it as text
   doesn't fail. With one, it gets through if the caller uses `utf8_lossy`. Windows PowerShell's `>`
   writes UTF-16. Should a line with a zero byte be withheld? That would also cover the zero bytes
   in gap 2 above.
2. **A report that has lost its start can share a lane that the plan picks.** A ring buffer or
   `tail -c` can leave `456789abcdef_fedcba9876543210:24,24,48,32` as the first line. It's copied
   with all of lane 2, and nothing is listed. Without the underscore, up to 16 digits are copied.
   Rule 9 covers only a lost end. Withholding hex that's followed by a colon and widths, as gap 1
   above asks, would cover this too.
3. **One stray character can share a whole note in a text line, even without the underscore.**
   `v2 = 0123456789abcdexfedcba9876543210:24,24,48,32` is copied with 31 digits. If a space, a color
   code or a line break is put between the halves, all 32 are. Nothing is listed. README.md says
   "That can be 16 digits, or more if it has the underscore", which understates this.
4. **A cut in the widths silently changes what's shared of lanes that weren't picked.**
   `v1 = H:24,24,48,3` shows lane 3 as `7`, where the whole note has `01234567`. `acc = H:` gives 32
   zeros with no mark, which look like a true zero. Nothing is listed. The owner has accepted this
   clearing, but could have such a last line listed when it has no line ending.
