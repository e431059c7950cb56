import system { FakeLog, FakeStdout }

test "the log reads back, apart from the record of an unknown kind" {
  var stdout = FakeStdout.new()
  code = with Console = edit stdout, Log = FakeLog.new() { main() }
  expect code == 0
  expect stdout.out.utf8_lossy().lines() == [
    "sent 2000ac031aff600180",
    "sent a00061a58d94200054018000",
    "read temperatures [215, -40, 3]",
    "skipped 24 bits of kind 5",
    "read temperatures [-1024]",
    "a log that's cut short: wanted 43 bits, with 18 left",
  ]
}
