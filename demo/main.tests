import system { FakeLog, FakeStdout }

test "the demo shows, silences and complains" {
  var stdout = FakeStdout.new()
  code = with Console = edit stdout, Log = FakeLog.new() { main() }
  expect code == 0
  expect stdout.out.utf8_lossy().lines() == [
    "line 4: no-print",
    "line 6: no-goto",
    "line 7: no-goto",
    "line 3: no-print, silenced by line 1 (this is the program's output)",
    "line 10: no-goto, silenced by line 9 (no reason given)",
    "line 5: expired after 2020-06-30",
    `line 7: ignored, because "no-gotto" is unknown (did you mean "no-goto"?)`,
    "line 12: did nothing, and can be removed",
  ]
}
