import system { FakeLog, FakeStdout }

test "the demo shows, silences, complains and cleans up" {
  var stdout = FakeStdout.new()
  code = with Console = edit stdout, Log = FakeLog.new() { main() }
  expect code == 0
  expect stdout.out.utf8_lossy().lines() == [
    "line 4: no-print",
    "line 6: no-goto",
    "line 7: no-goto",
    "line 3: no-print, silenced by line 1 (this is the program's output)",
    "line 10: no-goto, silenced by line 9 (no reason given)",
    "line 5: expired after 2020-06-30",
    `line 7: ignored, because "no-gotto" is unknown (did you mean "no-goto"?)`,
    "line 12: did nothing, and can be removed",
    "",
    "cleaned up:",
    "# style: disable-next-line no-print -- this is the program's output",
    "",
    "print(total)",
    "print(debug)",
    "# style: disable hygiene until=2020-06-30 -- until the rewrite",
    "goto start",
    "goto finish  # style: disable-line no-gotto",
    "# style: save",
    "# style: disable no-goto",
    "goto retry",
    "# style: restore",
    "total = 0",
  ]
}

test "the demo rewrites a comment, and drops a line that held only a deleted one" {
  source = "  # style: restore\ngoto end  # style: disable-line no-print, no-goto -- see #4"
  file = scan(source)
  scopes = Parser.new("style:", ["no-print", "no-goto"])
    .parse(file.comments, file.content_lines, time.date(Clock.now()))

  expect cleaned_up(source, file.comments, scopes.cleanup(file.findings))
    == ["goto end  # style: disable-line no-goto -- see #4"]
}
