import system { FakeLog, FakeStdout }

const readme: [u8] = embed "../README.md"
const source: [u8] = embed "readme.stet"

test "README.md shows this program, and what it prints" {
  var stdout = FakeStdout.new()
  code = with Console = edit stdout, Log = FakeLog.new() { main() }
  expect code == 0

  // A user imports the package by the name that it was added under.
  shown = source.utf8_lossy().replace("import pointentry", "import cad/pointentry")
  expect readme.contains("```stet\n{shown}```")
  expect readme.contains("```text\n{stdout.out.utf8_lossy()}```")
}
