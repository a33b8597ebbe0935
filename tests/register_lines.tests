// How a crash report's register line is read, redacted and marked, and when its note is withheld.

import u128 { U128 }
import vecnote { LaneMask, Plan }
import ../drawing { Width, picks_of }
import ../samples { hex, split_hex }
import ./crash_helpers { expect_shared }
import ./crash_model { mark_by_model }

test "spaces and tabs are copied before a note, and dropped at the end of its line" {
  expect_shared("\t acc\t =\t {hex}:64,64\t \n", "\t acc\t =\t {hex}:64,64\n")
  expect_shared("acc = \t\n", "acc =[withheld]\n", [(1, :bad_note(:bad_hex(0)))])

  // No other kind of space makes a register line.
  space = each("\u{a0}", "\u{c}", "\r")
  expect_shared("{space}acc = {hex}:64,64\n", "[withheld]\n", [(1, :may_hold_register)])
}

test "a name that looks like hex starts a register line, if the plan has it" {
  name = "abcdef0123456789"
  report = "{name} = {hex}:64,64\n"
  shared = "{name} = 0000000000000000fedcba9876543210:64,64 blanked 1\n"
  expect_shared(report, shared, [], Plan([(name, LaneMask([1]))]))
  expect_shared(report, "[withheld]\n", [(1, :may_hold_register)], Plan([]))
}

test "a register line may have the underscore" {
  expect_shared(
    "v1 = {split_hex}:24,24,48,32 blanked 0\n",
    "v1 = 01234567000000000000ba9876000000:24,24,48,32 blanked 0,2\n",
  )
}

test "a mark's lanes count as picked, and one mark is written for them all" {
  shared = "v1 = 01234567000000000000ba9876000000:24,24,48,32 blanked 0,2\n"
  expect_shared("v1 = {hex}:24,24,48,32 blanked 0{each("", " \t")}\n", shared)
  expect_shared(shared, shared)
  expect_shared("acc = {hex}:64,64 blanked 2\n", "acc = [withheld]\n", [
    (1, :bad_note(:no_such_lane(2))),
  ])
}

test "a register keeps just the lanes that neither the plan nor its mark picks" (
  drawn: List<Width>,
  by_plan: U128,
  by_mark: U128,
  register: U128,
) {
  plan = Plan([("key", LaneMask(picks_of(drawn, by_plan).lanes))])
  mark = mark_by_model(picks_of(drawn, by_mark).lanes)
  both = picks_of(drawn, by_plan.bit_or(by_mark))
  shared = vecnote.redact_crash_report("key={register.hex(32)}:{both.widths}{mark}\n", plan)
  kept = register.bit_and(both.kept_bits)
  expect shared.text == "key={kept.hex(32)}:{both.widths}{mark_by_model(both.lanes)}\n"
  expect shared.withheld == []
  expect vecnote.redact_crash_report(shared.text, plan) == shared
}

test "a note that's malformed, or lacks a picked lane, is withheld with its own problem" {
  report = "v1 = {hex}:64,64\nv12 = 0123x\nacc = {hex}:48,48,48\nacc =\ndone\n"
  shared = "v1 = [withheld]\nv12 = [withheld]\nacc = [withheld]\nacc =[withheld]\ndone\n"
  expect_shared(report, shared, [
    (1, :bad_note(:no_such_lane(2))),
    (2, :bad_note(:bad_hex(4))),
    (3, :bad_note(:too_wide(2))),
    (4, :bad_note(:bad_hex(0))),
  ])
}

test "a withheld register line's position counts the underscore" {
  expect_shared("v1 = 0123456789abcdef_fedcbx\n", "v1 = [withheld]\n", [
    (1, :bad_note(:bad_hex(22))),
  ])
}

test "anything else after the widths makes the note malformed" {
  ending = each(" blanked 1,0", " ; key", " blanked 01", " blanked 128", " blanked ", "\r")
  expect_shared("acc = {hex}:64,64{ending}\r\n", "acc = [withheld]\n", [
    (1, :bad_note(:bad_layout(38))),
  ])
}

test "a line with a second register or zero bytes after its note is still a register line" {
  ending = each(" acc = {hex}:64,64", "\u{0}\u{0}")
  expect_shared("v1 = {hex}:24,24,48,32{ending}\n", "v1 = [withheld]\n", [
    (1, :bad_note(:bad_layout(44))),
  ])
}

test "the lowest missing lane is named, whether the plan or the mark picks it" {
  report = "v1 = {hex}:64 blanked 1\nv1 = {hex}:64 blanked 3\n"
  expect_shared(report, "v1 = [withheld]\n".repeat(2), [
    (1, :bad_note(:no_such_lane(1))),
    (2, :bad_note(:no_such_lane(2))),
  ])
}
