import system { FakeStdout }

const readme: [u8] = embed "../README.md"
const source: [u8] = embed "main.stet"

fn printed() -> Text {
  var stdout = FakeStdout.new()
  code = with Console = edit stdout { main() }
  expect code == 0
  stdout.out.utf8_lossy()
}

// Greenwich is on a seam, so the circle is on two faces.
test "the demo finds the landmarks on both sides of the seam, and those in the zone" {
  expect printed().lines()[2..] == [
    "Within 7 km of it:",
    "  Thames Barrier, 3462 m",
    "  Cutty Sark, 918 m",
    "  Tower Bridge, 6083 m",
    "In central London:",
    "  Big Ben",
    "  Tower Bridge",
  ]
}

test "the README shows the demo, and what it prints" {
  (_, code) = source.cut_bytes("import globecells")
  expect readme.contains(code else panic("the demo imports the package"))
  expect readme.contains("```text\n{printed()}```")
}
