import system { FakeLog, FakeStdout }

test "each shift of the demo ends near its best count" {
  var stdout = FakeStdout.new()
  with Console = edit stdout, Log = FakeLog.new() { _ = main() }
  output = stdout.out.utf8_lossy()
  endings = output.lines().filter(line => line.starts_with("  1600"))
  expect endings.map(line => line.count("#")) == [39, 8, 23, 23]
  expect endings[3].contains("no_backlog")
}
