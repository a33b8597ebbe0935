// Shows a crashed register's lanes, patches one, and redacts reports before they're shared.

import vecnote { LaneMask, Note, Plan }

// Lane 2 holds a 48-bit session key, and crosses the middle of each register.
const key_lane = 2
const report = """
  0123456789abcdeffedcba9876543210:24,24,48,32
  deadbeef5ec2e75ec2e7000400000001:24,24,48,32
  """

// The plan leaves out v2, and the crash stopped this report inside the last note.
const crash_report = """
  Trap at 0xffffffff8000ABCD
  v1  = 0123456789abcdeffedcba9876543210:24,24,48,32
  v2  = 0123456789abcdeffedcba9876543210:64,64
  acc = 0123456789ab
  """

fn print_lanes(note: Note) {
  for lane, value in note.lanes() {
    field = note.layout.field(lane)
    last_bit = field.start + field.width - 1
    Console.print(
      "lane {lane}, bits {field.start}-{last_bit}: {value.hex(field.width.ceil_div(4))}"
    )
  }
}

fn main() {
  var note = vecnote.decode(report.lines()[0])
  print_lanes(note)

  note.set_lane(key_lane, 0x1122_3344_5566)
  Console.print("\npatched:\n{vecnote.encode(note)}")

  Console.print("\nsafe to share:\n{vecnote.redact_report(report, LaneMask([key_lane]))}")

  plan = Plan([("v1", LaneMask([key_lane])), ("acc", LaneMask([]))])
  shared = vecnote.redact_crash_report(crash_report, plan)
  Console.print("a whole crash report:\n{shared.text}")
  for line in shared.withheld { Console.print("withheld {line}") }

  _ = vecnote.decode("0123456789abcdeffedcba9876543210:48,48,48") catch problem {
    Console.print("rejected: {problem}")
  }
}
