// Writes what's shared of one line of a crash report.

part of vecnote

fn add_crash_line(edit out: Text, line: SharedCrashLine) {
  claim out == old out + written_crash_line(line)

  out.add(line.copied)
  match line.rest {
    :nothing => {}
    :redacted(note, mask) => {
      add_note(edit out, note)
      marks.add_mark(edit out, mask)
    }
    :withheld(_) => out.add("[withheld]")
  }

  out.push('\n')
}

spec fn written_crash_line(line: SharedCrashLine) -> [u8] {
  rest = match line.rest {
    :nothing => []
    :redacted(note, mask) => written(note) + marks.written_mark(mask)
    :withheld(_) => "[withheld]".bytes
  }

  line.copied.bytes + rest + ['\n']
}
