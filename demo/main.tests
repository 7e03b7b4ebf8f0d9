import system { FakeLog, FakeStdout }

test "the demo fits its routes to a budget, then to a tolerance, and then pools them" {
  var stdout = FakeStdout.new()
  code = with Console = edit stdout, Log = FakeLog.new() { main() }
  output = stdout.out.utf8_lossy()
  expect code == 0
  expect output.contains("32 entries, with a worst overload of 710/703 (+1.0%)")
  expect output.contains("backup   block 0: [4, 4, 1, 0]")
  expect output.contains("25 entries, with a worst overload of 994/873 (+13.9%)")
  expect output.contains("32 entries, with a worst overload of 987/806 (+22.5%)")
  expect output.contains("The same, pooled:\n  32 entries, with a worst overload of 710/703")
  expect output.contains("backup   block 0: [4, 4, 1, 0]    17986/17865 (+0.7%)")
}
