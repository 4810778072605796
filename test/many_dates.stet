// A cleanup mustn't take far longer than a report, however many dates its findings will outlive.
import suppressions { Comment, Finding, Parser, Position }
import ./timing { Sample, is_cleaned_in_time, today }

const size = 100_000
const rule_count = 100
const max_slowdown = 10

fn rule_name(index: Int) -> Text { "rule-{index % rule_count}" }

fn dated(verb: Str, days_left: Int) -> Text {
  "lint: {verb} until={today.plus_days(days_left) else panic("that's a date")}"
}

// Each expires a day before the one above it, so each will have its turn.
fn countdown(verb: Str) -> List<Text> { List.filled_by(size, n => dated(verb, size - n)) }

// The file has `per_line` comments to a line, and a finding just after each. The directives have no
// names, so most of them will be responsible for findings of every rule.
fn sample(name: Str, texts: [Text], per_line: Int, edit_count: Int) -> Sample {
  var comments = List<Comment>(), findings = List<Finding>()
  for index, text in texts {
    start = Position { line: index / per_line + 1, column: 2 * index + 1 }
    comments.push(Comment { text, start })
    position = Position { ..start, column: start.column + 1 }
    findings.push(Finding { rule: rule_name(index), position })
  }

  Sample { name, comments, findings, edit_count }
}

fn main() -> u8 {
  // Each line's finding gets to the blocks a day sooner than the one above it.
  sooner_and_sooner = countdown("disable") + countdown("disable-line")

  // Each of these outlasts all the blocks, which the restore then brings back.
  detour: List<Text> = ["lint: save", "lint: disable", "lint: restore"]
  detours = countdown("disable") + List.filled_by(3 * size, n => detour[n % 3])

  files: List<(Text, List<Text>, Int, Int)> = [
    ("whole files", countdown("disable-file"), 1, 0),
    ("whole files that never get a turn", countdown("disable-file").reversed(), 1, size - 1),
    ("one line", countdown("disable-line"), size, 0),
    ("blocks under lines", sooner_and_sooner, 1, 0),
    ("blocks that are restored", detours, 1, 0),
  ]

  parser = Parser.new("lint:", List.filled_by(rule_count, rule_name))
  slow = files.count(((name, texts, per_line, edits)) => {
    not is_cleaned_in_time(parser, sample(name, texts, per_line, edits), max_slowdown)
  })

  if slow == 0 { 0 } else { 1 }
}
