// Shows a crashed register's lanes, patches one, and redacts a report before it's shared.

import vecnote { LaneMask, Note }

// Lane 2 holds a 48-bit session key, and crosses the middle of each register.
const key_lane = 2
const report = """
  0123456789abcdeffedcba9876543210:24,24,48,32
  deadbeef5ec2e75ec2e7000400000001:24,24,48,32
  """

fn print_lanes(note: Note) {
  for lane, value in note.lanes() {
    field = note.layout.field(lane)
    last_bit = field.start + field.width - 1
    Console.print(
      "lane {lane}, bits {field.start}-{last_bit}: {value.hex(field.width.ceil_div(4))}"
    )
  }
}

fn main() {
  var note = vecnote.decode(report.lines()[0])
  print_lanes(note)

  note.set_lane(key_lane, 0x1122_3344_5566)
  Console.print("\npatched:\n{vecnote.encode(note)}")

  Console.print("\nsafe to share:\n{vecnote.redact_report(report, LaneMask([key_lane]))}")

  _ = vecnote.decode("0123456789abcdeffedcba9876543210:48,48,48") catch problem {
    Console.print("rejected: {problem}")
  }
}
