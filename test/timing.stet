// Times a cleanup against a report on the same file, for the scripts beside this. Comparing the two
// keeps a script apart from the speed of the machine.
import suppressions { Comment, Finding, Parser }
import time { Date }

pub const today = Date.of(2027, 1, 8) else panic("that's a date")

// `edit_count` is how many edits a cleanup of the file should have.
pub data Sample { name: Text, comments: List<Comment>, findings: List<Finding>, edit_count: Int }

pub fn is_cleaned_in_time(parser: Parser, sample: Sample, max_slowdown: Int) -> Bool {
  started = Clock.monotonic()
  report = parser.parse(sample.comments, [], today).report(sample.findings)
  reported = Clock.monotonic()
  edits = parser.parse(sample.comments, [], today).cleanup(sample.findings)
  (for_report, for_cleanup) = (reported - started, Clock.monotonic() - reported)

  problems = "{report.problems.size} problems in {for_report}"
  Console.print("{sample.name}: {edits.size} edits in {for_cleanup}, {problems}")
  edits.size == sample.edit_count and for_cleanup <= for_report * max_slowdown
}
