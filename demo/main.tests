import system { FakeLog, FakeStdout }

test "the artifact is stored once, however late it comes again" {
  var stdout = FakeStdout.new()
  code = with Console = edit stdout, Log = FakeLog.new() { main() }
  expect code == 0
  expect stdout.out.utf8_lossy().lines() == [
    "an artifact                          logical   8 MiB, physical   8 MiB",
    "the same under another name          logical  16 MiB, physical   8 MiB",
    "16 MiB of zeros                      logical  16 MiB, physical   8 MiB",
    "64 MiB of other work                 logical  80 MiB, physical  72 MiB",
    "the artifact again, long after       logical  88 MiB, physical  72 MiB",
    "its first two names discarded        logical  72 MiB, physical  72 MiB",
    "the third still reads back: true",
  ]
}
