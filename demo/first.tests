import sim
import system { FakeLog, FakeStdout }

const readme: Str = embed "../README.md"
const source: Str = embed "first.stet"

test "README.md shows this program, and just what it prints" {
  sim.set_max_delay(0ms)
  var stdout = FakeStdout.new()
  code = with Console = edit stdout, Log = FakeLog.new() { main() }
  expect code == 0

  // A user imports the package by the name that it was added under.
  program = source.replace("import pathexpr", "import toolroom/pathexpr")
  expect readme.contains(
    "```\n{program}```\n\nIt prints this:\n\n```\n{stdout.out.utf8_lossy()}```"
  )
}
