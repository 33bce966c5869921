import system { FakeLog, FakeStdout }

test "the demo's close buttons stay above the pointer, and its drop joins the group" {
  var stdout = FakeStdout.new()
  code = with Console = edit stdout, Log = FakeLog.new() { main() }
  expect code == 0
  shown = stdout.out.utf8_lossy()
  expect shown.contains("|[fm ][*news   x][rain    x][maps    x]  ")
  expect shown.contains("|           [fm ][*news   x][rain    x]  ")
  expect shown.contains("|[fm ]<news       x><*c.txt     x><b.txt      x>[rain       x]   |")
}
