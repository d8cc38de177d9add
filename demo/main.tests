import system { FakeStdout }

test "the demo finds the landmarks on both sides of the seam" {
  var stdout = FakeStdout.new()
  code = with Console = edit stdout { main() }
  expect code == 0
  expect stdout.out.utf8_lossy().lines()[2..] == [
    "Within 7 km of it:",
    "  Thames Barrier, 3462 m",
    "  Cutty Sark, 918 m",
    "  Tower Bridge, 6083 m",
  ]
}
