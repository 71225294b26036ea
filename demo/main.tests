import system { FakeLog, FakeStdout }

test "the demo clips, prorates and wraps" {
  var stdout = FakeStdout.new()
  code = with Console = edit stdout, Log = FakeLog.new() { main() }
  expect code == 0
  expect stdout.out.utf8_lossy() == """
    Mixed: 3000, and clipped: 32767
    Charge: 333,333,333,333 cents
    No charge: -1200 cents isn't a valid amount
    No charge: the plan has no length
    Five hours after 9 o'clock it's 2 o'clock

    """
}
