import system { FakeStdout }

test "the star has five tips, five inner corners and the stray stroke's two ends" {
  var stdout = FakeStdout.new()
  with Console = edit stdout { main() }
  printed = stdout.out.utf8_lossy()
  expect printed.contains("0 and 5 overlap from (4, 6) to (10, 6)\n")
  expect printed.contains("1: (10, 6) -> (338/49, 180/49) -> (5, 9/4) -> (2, 0)\n")
  expect printed.ends_with("12 corners\n")
}
