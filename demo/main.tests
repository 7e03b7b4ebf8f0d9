import system { FakeLog, FakeStdout }

test "the demo fits its routes to a budget, and then to a tolerance" {
  var stdout = FakeStdout.new()
  code = with Console = edit stdout, Log = FakeLog.new() { main() }
  output = stdout.out.utf8_lossy()
  expect code == 0
  expect output.contains("32 entries, with a worst overload of 710/703 (+1.0%)")
  expect output.contains("backup   block 0: [4, 4, 1, 0]")
  expect output.contains("25 entries, with a worst overload of 994/873 (+13.9%)")
}
