import system { FakeLog, FakeStdout }

test "the demo shows the lanes, and shares neither key" {
  var stdout = FakeStdout.new()
  code = with Console = edit stdout, Log = FakeLog.new() { main() }
  expect code == 0
  expect stdout.out.utf8_lossy() == """
    lane 0, bits 0-23: 543210
    lane 1, bits 24-47: ba9876
    lane 2, bits 48-95: 89abcdeffedc
    lane 3, bits 96-127: 01234567

    patched:
    01234567112233445566ba9876543210:24,24,48,32

    safe to share:
    01234567000000000000ba9876543210:24,24,48,32
    deadbeef000000000000000400000001:24,24,48,32

    a whole crash report:
    Trap at 0xffffffff8000ABCD
    v1  = 01234567000000000000ba9876543210:24,24,48,32 blanked 2
    [withheld]
    acc = [withheld]

    withheld line 3: the text may hold a register
    withheld line 4: malformed hex at position 12: expected 32 hex digits and a colon
    rejected: lane 2 doesn't fit: the widths add up to more than 128 bits

    """
}
