import vecnote { Plan }
import ../samples { hex }
import ./crash_helpers { expect_shared, redact }

test "text is copied, and each register is redacted with its own mask and marked" {
  report = """
    Trap at 0xffffffff8000ABCD
    pc = 0x4010
      v1  = {hex}:24,24,48,32
    v12={hex}:32,32,64 \t
    acc = {hex}:24,24
    v1 = {hex}:8,8,8

    """
  shared = """
    Trap at 0xffffffff8000ABCD
    pc = 0x4010
      v1  = 01234567000000000000ba9876543210:24,24,48,32 blanked 2
    v12=0123456789abcdef0000000000000000:32,32,64 blanked 0,1
    acc = 00000000000000000000ba9876543210:24,24
    v1 = 00000000000000000000000000003210:8,8,8 blanked 2

    """
  expect_shared(report, shared)
}

test "a note that's malformed, or lacks a picked lane, is withheld with its own problem" {
  report = "v1 = {hex}:64,64\nv12 = 0123x\nacc = {hex}:48,48,48\nacc =\ndone\n"
  shared = "v1 = [withheld]\nv12 = [withheld]\nacc = [withheld]\nacc =[withheld]\ndone\n"
  expect_shared(report, shared, [
    (1, :bad_note(:no_such_lane(2))),
    (2, :bad_note(:bad_hex(4))),
    (3, :bad_note(:too_wide(2))),
    (4, :bad_note(:bad_hex(0))),
  ])
}

test "a last line with no ending is withheld, if it may be a note that was cut" {
  expect_shared("v1 = {hex}:24,24,4", "v1 = [withheld]\n", [(1, :may_be_cut_short)])
  expect_shared("v1 = 0123456789ab", "v1 = [withheld]\n", [(1, :bad_note(:bad_hex(12)))])
}

test "a mark's lanes count as picked, and one mark is written for them all" {
  shared = "v1 = 01234567000000000000ba9876000000:24,24,48,32 blanked 0,2\n"
  expect_shared("v1 = {hex}:24,24,48,32 blanked 0{each("", " \t")}\n", shared)
  expect_shared(shared, shared)
  expect_shared("acc = {hex}:64,64 blanked 2\n", "acc = [withheld]\n", [
    (1, :bad_note(:no_such_lane(2))),
  ])
}

test "anything else after the widths makes the note malformed" {
  ending = each(" blanked 1,0", " ; key", " blanked 01", " blanked 128", " blanked ", "\r")
  expect_shared("acc = {hex}:64,64{ending}\r\n", "acc = [withheld]\n", [
    (1, :bad_note(:bad_layout(38))),
  ])
}

test "the lowest missing lane is named, whether the plan or the mark picks it" {
  report = "v1 = {hex}:64 blanked 1\nv1 = {hex}:64 blanked 3\n"
  expect_shared(report, "v1 = [withheld]\n".repeat(2), [
    (1, :bad_note(:no_such_lane(1))),
    (2, :bad_note(:no_such_lane(2))),
  ])
}

test "line endings, a byte order mark and blank lines are treated as in a plain report" {
  report = "\u{feff}acc = {hex.upper_ascii()}:064,64\r\n   \r\nnaïve text \r\n"
  expect_shared(report, "acc = {hex}:64,64\n\nnaïve text \n")
  expect_shared(each("", "\u{feff}"), "")
  expect_shared("\n\u{a0}\t\nv1=", "\n\nv1=[withheld]\n", [(3, :bad_note(:bad_hex(0)))])
}

test "spaces and tabs are copied before a note, and dropped at the end of its line" {
  expect_shared("\t acc\t =\t {hex}:64,64\t \n", "\t acc\t =\t {hex}:64,64\n")
  expect_shared("acc = \t\n", "acc =[withheld]\n", [(1, :bad_note(:bad_hex(0)))])

  // No other kind of space makes a register line.
  space = each("\u{a0}", "\u{c}", "\r")
  expect_shared("{space}acc = {hex}:64,64\n", "[withheld]\n", [(1, :may_hold_register)])
}

test "an empty plan withholds every register" {
  expect_shared("v1 = {hex}:24,24,48,32\n", "[withheld]\n", [(1, :may_hold_register)], Plan([]))
}

test "a withheld line prints its number and its reason" {
  expect redact("v1 = {hex}:64,64\n\nv2 = 01").withheld.map(line => "{line}")
    == ["line 1: the layout has no lane 2", "line 3: the text may hold a register"]
  expect redact("v1 = 012\nacc = {hex}:24,\nacc = {hex}:24").withheld.map(line => "{line}") == [
    "line 1: malformed hex at position 3: expected 32 hex digits and a colon",
    "line 2: malformed layout at position 36: expected widths such as 24,48",
    "line 3: the note may be cut short",
  ]
}
