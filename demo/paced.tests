import system { FakeLog, FakeStdout }

test "the loop sends a write for each gap, and its last poll sends where the drag ended" {
  var stdout = FakeStdout.new()
  code = with Console = edit stdout, Log = FakeLog.new() { main() }
  expect code == 0
  levels = [21, 31, 41, 52, 62, 73, 83, 90]
  expect stdout.out.utf8_lossy() == levels.map(level => "write {level}\n").join("")
}
