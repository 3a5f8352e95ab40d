import system { FakeLog, FakeStdout }

test "the first two drafts are refused, and the third is saved" {
  var stdout = FakeStdout.new()
  _ = with Console = edit stdout, Log = FakeLog.new() { main() }
  output = stdout.out.utf8_lossy()
  expect output.lines().filter(line => not line.starts_with(" ")) == [
    "Draft 1",
    "lines can't be both printed as text and looped over as a list",
    "Draft 2",
    "customer.nickname may be absent, but is used without a test for it",
    "lines[].titel isn't provided",
    "Draft 3",
    `Saved. It needs {customer: {name: text}, lines: [{title: text, note: text?}]}`,
  ]
}
