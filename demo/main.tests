import system { FakeLog, FakeStdout }

test "the demo finishes the variance of a job's cost" {
  var stdout = FakeStdout.new()
  code = with Console = edit stdout, Log = FakeLog.new() { main() }
  expect code == 0
  expect stdout.out.utf8_lossy().lines() == [
    "mean: fee + 50*h + 200",
    "variance: 25*h^2 + 2525*s^2 - 20000*h + 900 + 100*E[Hours*Materials]",
    "still needs: E[Hours*Materials]",
    "finished: 25*h^2 + 2525*s^2 + 1500*s + 900",
    "for 10 ± 1.5 hours: 45325/4",
  ]
}
