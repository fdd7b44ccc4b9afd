import system { FakeLog, FakeStdout }

test "the tour runs to its end" {
  var stdout = FakeStdout.new()
  code = with Console = edit stdout, Log = FakeLog.new() { main() }
  printed = stdout.out.utf8_lossy()
  expect code == 0
  expect printed.contains("Adding it changes nothing: true\n")
  expect printed.contains("full again:\n333333333\n333###333\n3333o3333\n333333333\n")
  expect printed.contains("plugged: chips at (0, 0) could no longer reach a drain\n")
  expect printed.contains("takes 3 chips")
  expect printed.contains("comes down:\n333333333\n333#0#333\n3333#3333\n33333333o\n")
  expect printed.contains("its chips:\n333333333\n333###333\n3333o3333\n333333333\n")
  expect printed.contains("after 1 round:\n  0  0  0  0  0\n  0  0  4  0  0\n  0  4  0  4  0\n")
  expect printed.contains("10 times:\n  0  0  0  0  0\n  0  0  2  0  0\n  0  1  5  1  0\n")
  expect printed.contains("leaves no trace: true\n")
  expect printed.ends_with("chips at (3, 0) could never reach a drain\n")
}
