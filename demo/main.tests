import system { FakeLog, FakeStdout }

test "the demo shows each kind of verdict" {
  var stdout = FakeStdout.new()
  code = with Console = edit stdout, Log = FakeLog.new() { main() }
  expect code == 0
  expect stdout.out.utf8_lossy() == """
    Code 0, 01, 10
      ambiguous: [0 10] or [01 0]
    Code 0, 01
      sound, lookahead 1 symbol, room 1/4
      0 releases []
      0 releases [0]
      1 releases [01]
      0 releases []
      the end releases [0]
    Code 0, 01, 11
      sound, lookahead unbounded, room 0
      0 releases []
      1 releases []
      1 releases []
      1 releases []
      0 releases [01 11]
      the end releases [0]

    """
}
