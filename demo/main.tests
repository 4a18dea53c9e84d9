import system { FakeLog, FakeStdout }

test "the show comes through, apart from the blocks around the dropout" {
  var stdout = FakeStdout.new()
  code = with Console = edit stdout, Log = FakeLog.new() { main() }
  expect code == 0

  output = stdout.out.utf8_lossy()
  lines = output.lines()
  expect lines.size == 1 + captions.size
  for n, caption in captions {
    line = lines[n + 1]

    // A dropout flags two blocks on each side. With this seed, a row of block 8 also settles on
    // the wrong codeword, and leaves one check of block 9 unresolved.
    expect line.contains("FLAGGED") == (4 <= n <= 9)
    if line.contains("clean") { expect line[34..].starts_with(caption) }
  }
}
