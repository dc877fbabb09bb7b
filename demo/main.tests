import system { FakeLog, FakeStdout }

test "the demo finds the growth and the two odd readings" {
  var stdout = FakeStdout.new()
  code = with Console = edit stdout, Log = FakeLog.new() { main() }
  expect code == 0

  text = stdout.out.utf8_lossy()
  expect text.contains("Demand grows by 10 a week.")
  expect text.count("is unusual") == 2
  expect text.contains("Hour 111 is unusual") and text.contains("Hour 700 is unusual")
}
