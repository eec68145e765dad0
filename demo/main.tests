import system { FakeLog, FakeStdout }

test "ann gives up, cat's cake outlasts her timeout, and the servers end by themselves" {
  var stdout = FakeStdout.new()
  code = with Console = edit stdout, Log = FakeLog.new() { main() }
  printed = stdout.out.utf8_lossy()
  expect code == 0
  expect printed.contains("06 ann times out at counter.loaf\n")
  expect printed.contains("10 bob is served with 1\n")
  expect printed.contains("33 cat is served with 1\n")
  expect printed.ends_with(
    "33 bakery's servers end together: counter, kitchen\nevery task has ended\n"
  )
}
