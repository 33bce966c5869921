import system { FakeLog, FakeStdout }

test "the demo's close buttons stay put, its drop joins a group, and its header collapses that" {
  var stdout = FakeStdout.new()
  code = with Console = edit stdout, Log = FakeLog.new() { main() }
  expect code == 0
  shown = stdout.out.utf8_lossy()
  expect shown.contains("|[fm ][*news   x][rain    x][maps    x]  ")
  expect shown.contains("|           [fm ][*news   x][rain    x]  ")
  expect shown.contains("|[fm ]-work <news      x><*c.txt    x><b.txt     x>[rain      x] |")
  expect shown.contains("|[fm ]+work [*rain     x]  ")
  expect shown.contains("|[fm ]-work <news      x><c.txt     x><b.txt     x>[*rain     x] |")
  expect shown.contains("|[fm ]+work [*rain        x]  ")
}
