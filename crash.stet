// Redacts a crash report, which has text and named registers.

part of vecnote

const spaces = ascii_set(" \t")

claim every byte: u8 { spaces.has(byte) == (byte == ' ' or byte == '\t') }

// A 64-bit address has this many hex digits, so it's shared, and a register's 32 aren't.
const max_hex_run = 16

// A time or a PCI address has up to this many before a colon and a digit, so it's shared too.
const max_note_tail = 4

pub data RedactedCrashReport { text: Text, withheld: List<WithheldLine> }

// Lines are counted from 1, as in an editor.
pub data WithheldLine { line_number: Int, reason: WithheldReason }

pub type WithheldReason =
  | may_hold_register  // The line is text, and may have all or part of a note's hex.
  | bad_note(Problem)  // The line is a register's. Positions are counted from its note's start.
  | may_be_cut_short   // The line is a register's, and may have lost some of its widths.

WithheldLine is Shown {
  fn text(self) -> Text { "line {@line_number}: {@reason}" }
}

WithheldReason is Shown {
  fn text(self) -> Text {
    match self {
      :may_hold_register => "the text may hold a register"
      :bad_note(problem) => "{problem}"
      :may_be_cut_short => "the note may be cut short"
    }
  }
}

// A line that starts with a name from the plan. The head is all that comes before the note, and
// the mask has both the plan's lanes and those of the line's mark.
data RegisterLine { head: Str, note: Str, mask: LaneMask }

// What's shared of a line: the start of it, which is copied, and what stands in for the rest.
data SharedLine { copied: Str, rest: Replacement }
type Replacement = nothing | redacted(Note, LaneMask) | withheld(WithheldReason)

// Returns the report with each of the plan's registers redacted and marked, and each line ended by
// LF. Text is copied. Whatever may hold a secret and can't be redacted is withheld, and listed, and
// so is a note that may have been cut short.
pub fn redact_crash_report(report: Str, plan: Plan) -> RedactedCrashReport {
  spec count = report.lines().size
  claim result.text == text_of_first(count, report, plan)
  claim result.withheld == withheld_of_first(count, report, plan)

  lines = report.lines()
  var text = "", withheld = List<WithheldLine>()
  for index, line in lines {
    // The text and the list both cover just the lines that are done.
    invariant text == text_of_first(index, report, plan)
    invariant withheld == withheld_of_first(index, report, plan)

    may_be_cut = index == lines.size - 1 and not report.ends_with("\n")
    shared = share_line(line, plan, may_be_cut)
    add_line(edit text, shared)
    if shared.rest is :withheld(reason) {
      withheld.push(WithheldLine { line_number: index + 1, reason })
    }
  }

  RedactedCrashReport { text, withheld }
}

fn share_line(line: Str, plan: Plan, may_be_cut: Bool) -> SharedLine {
  claim if read_register_line(line, plan) is some(register) {
    result.copied == register.head and is_replaced(register, may_be_cut, result.rest)
  } else if is_unsafe_text(line, may_be_cut) {
    result.copied == "" and result.rest is :withheld(:may_hold_register)
  } else {
    result.rest is :nothing and result.copied == if line.is_blank() { "" } else { line }
  }

  if read_register_line(line, plan) is some(register) {
    note = redact_line(register.note, register.mask) catch problem {
      return SharedLine { copied: register.head, rest: :withheld(:bad_note(problem)) }
    }

    // Widths that fill the register can't have been cut. Any others may have been.
    if may_be_cut and note.layout.total_width() < bits.register_width {
      return SharedLine { copied: register.head, rest: :withheld(:may_be_cut_short) }
    }

    return SharedLine { copied: register.head, rest: :redacted(note, register.mask) }
  }

  if may_hold_register(line, may_be_cut) {
    return SharedLine { copied: "", rest: :withheld(:may_hold_register) }
  }

  SharedLine { copied: if line.is_blank() { "" } else { line }, rest: :nothing }
}

fn read_register_line(line: Str, plan: Plan) -> RegisterLine? {
  claim (result is not none) == (planned_mask(line, plan) is not none)

  // The note and its mark are what's left, without the spaces at either end.
  claim if result is some(register) and planned_mask(line, plan) is some(picked) {
    end = line.trim_end_chars(spaces).size
    start = min(line.bytes.skip(sign_of(line) + 1, spaces), end)
    (alone, more) = marks.split_mark(line[start..end])
    register.head == line[..start]
      and register.note == alone
      and register.mask == picked.union(more)
  }

  trimmed = line.trim_end_chars(spaces)
  (name, after) = trimmed.cut('=')
  rest = (try after).trim_start_chars(spaces)
  planned = try plan.mask_for(name.trim_chars(spaces))
  (note, marked) = marks.split_mark(rest)
  RegisterLine { head: trimmed[..trimmed.size - rest.size], note, mask: planned.union(marked) }
}

fn may_hold_register(text: [u8], may_be_cut: Bool) -> Bool {
  claim result == is_unsafe_text(text, may_be_cut)

  // In UTF-16, zero bytes come between a register's digits.
  if text.has(0) { return true }

  var digits = 0
  for at, byte in text {
    invariant 0 <= digits <= 16 and digits == run_before(text, at)
    invariant every end in 0..=at { run_before(text, end) <= 16 }
    invariant every colon in 0..=at { not is_note_tail(text, colon) }

    carried = if byte == '_' { digits } else { 0 }
    digits = if byte.to_digit(16) is none { carried } else { digits + 1 }
    if digits <= max_note_tail { continue }
    if digits > max_hex_run or text[at + 1..] is [':', '0'..='9', ..] { return true }
  }

  may_be_cut and digits > 0
}

fn add_line(edit out: Text, line: SharedLine) {
  claim out == old out + written_line(line)

  out.add(line.copied)
  match line.rest {
    :nothing => {}
    :redacted(note, mask) => {
      add_note(edit out, note)
      marks.add_mark(edit out, mask)
    }
    :withheld(_) => out.add("[withheld]")
  }

  out.push('\n')
}

// The plan's mask, if the line begins with any spaces, a name from the plan, any spaces, and `=`.
spec fn planned_mask(line: Str, plan: Plan) -> LaneMask? {
  if line.get(sign_of(line)) != '=' { return none }
  plan.mask_for(line[name_start_of(line)..name_end_of(line)])
}

spec fn name_start_of(line: [u8]) -> Int { line.skip(0, spaces) }
spec fn name_end_of(line: [u8]) -> Int { line.skip(name_start_of(line), plans.name_chars) }
spec fn sign_of(line: [u8]) -> Int { line.skip(name_end_of(line), spaces) }

// What's shared of the report's line at this index.
spec fn shared_at(index: Int, report: Str, plan: Plan) -> SharedLine {
  require 0 <= index < report.lines().size

  share_line(report.lines()[index], plan, is_unended(index, report))
}

spec fn is_unended(index: Int, report: Str) -> Bool {
  index == report.lines().size - 1 and not report.ends_with("\n")
}

spec fn text_of_first(count: Int, report: Str, plan: Plan) -> [u8] {
  require 0 <= count <= report.lines().size

  if count == 0 { return [] }
  text_of_first(count - 1, report, plan) + written_line(shared_at(count - 1, report, plan))
}

spec fn withheld_of_first(count: Int, report: Str, plan: Plan) -> [WithheldLine] {
  require 0 <= count <= report.lines().size

  if count == 0 { return [] }
  before = withheld_of_first(count - 1, report, plan)
  :withheld(reason) = shared_at(count - 1, report, plan).rest else return before
  before + [WithheldLine { line_number: count, reason }]
}

spec fn written_line(line: SharedLine) -> [u8] {
  rest = match line.rest {
    :nothing => []
    :redacted(note, mask) => written(note) + marks.written_mark(mask)
    :withheld(_) => "[withheld]".bytes
  }

  line.copied.bytes + rest + ['\n']
}

// Whether the note is redacted with the line's mask, or withheld for the problem that it has alone,
// or because a cut may have taken some of its widths.
spec fn is_replaced(register: RegisterLine, may_be_cut: Bool, rest: Replacement) -> Bool {
  if redact_line(register.note, register.mask) returns alone {
    if may_be_cut and alone.layout.width_list().sum() < 128 {
      rest is :withheld(:may_be_cut_short)
    } else {
      rest is :redacted(note, mask) and note == alone and mask == register.mask
    }
  } else {
    rest is :withheld(:bad_note(problem))
      and redact_line(register.note, register.mask) fails alone
      and problem == alone
  }
}

spec fn is_unsafe_text(text: [u8], may_be_cut: Bool) -> Bool {
  text.has(0)
    or (any end in 0..=text.size { run_before(text, end) > 16 })
    or (any colon in 0..text.size { is_note_tail(text, colon) })
    or (may_be_cut and run_before(text, text.size) > 0)
}

// How many digits are in the run of hex that goes up to `end`, or 0 if none does. A run goes on
// through underscores.
spec fn run_before(text: [u8], end: Int) -> Int {
  require 0 <= end <= text.size
  decreases end

  claim 0 <= result <= end

  if end == 0 { return 0 }
  if digit_of(text[end - 1]) < 16 { return run_before(text, end - 1) + 1 }
  if text[end - 1] == '_' { run_before(text, end - 1) } else { 0 }
}

// Whether there's a colon here, between a run of more than 4 hex digits and a decimal digit.
spec fn is_note_tail(text: [u8], colon: Int) -> Bool {
  0 <= colon < text.size - 1
    and run_before(text, colon) > 4
    and text[colon] == ':'
    and digit_of(text[colon + 1]) < 10
}
