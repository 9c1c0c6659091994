import system { FakeLog, FakeStdout }

test "the demo compares four plans on the day that the parcel was late" {
  var stdout = FakeStdout.new()
  code = with Console = edit stdout, Log = FakeLog.new() { main() }
  expect code == 0
  expect stdout.out.utf8_lossy() == """
    The parcel went by the highway, and was late: clear, jammed, slow, clear.

    The highway again
      on time: 0% that day, 66% on any day

    The avenue all the way
      on time: 25% that day, 60% on any day
      traffic first differs on leg 1: 34%
      traffic first differs on leg 2: 32%
      traffic first differs on leg 4: 12%
      one way to be on time: clear, slow, slow, clear

    The avenue for two legs, then the highway
      on time: 49% that day, 74% on any day
      traffic first differs on leg 1: 34%
      traffic first differs on leg 2: 32%
      one way to be on time: clear, slow, slow, clear

    The highway, but the avenue after any delay
      on time: 0% that day, 64% on any day
      traffic first differs on leg 4: 35%

    """
}
