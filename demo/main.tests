import system { FakeLog, FakeStdout }

test "each stage of the call shows its own kind of trouble" {
  var stdout = FakeStdout.new()
  code = with Console = edit stdout, Log = FakeLog.new() { main() }
  expect code == 0
  lines = stdout.out.utf8_lossy().lines().map(line => "{line}")
  expect lines[7] == "  lost 5, single losses 5, bursts 0"
  expect lines[10] == "  reordered 182, by at most 4"
  expect lines[15] == "  lost 30, single losses 0, bursts 4"
  expect lines[16].ends_with("restarts 1")
  expect lines.last() == "in all: lost 35 of 2500, longest burst 9"
}
