// Anyone may write a file, so an odd one mustn't take far longer than an ordinary one with as many
// comments and findings. Comparing the two keeps this apart from the speed of the machine.
import suppressions { Comment, Finding, Parser, Position }
import time { Date }

const rule_count = 500
const line_count = 40_000
const max_slowdown = 30

// Each line has one comment, and one finding of the rule that `rule_on` gives.
fn time_file(parser: Parser, comment_on: fn(Int) -> Text, rule_on: fn(Int) -> Text) -> Duration {
  comments = List.filled_by(line_count, n => Comment { text: comment_on(n), start: start_of(n) })
  findings = List.filled_by(line_count, n => Finding { rule: rule_on(n), position: start_of(n) })
  today = Date.of(2027, 1, 8) else panic("that's a date")

  started = Clock.monotonic()
  report = parser.parse(comments, [], today).report(findings)
  if report.shown.size + report.silenced.size != line_count { panic("a finding was lost") }
  Clock.monotonic() - started
}

fn start_of(index: Int) -> Position { Position { line: index + 1, column: 1 } }
fn rule_name(index: Int) -> Text { "typescript/no-unsafe-{(index % rule_count).zero_pad(3)}" }
fn sound_comment(index: Int) -> Text { "disable-line {rule_name(index)}" }

// The first line's comment has a piece for every line, and then as many spaces.
fn one_long_comment(index: Int, start: Str, piece: Str) -> Text {
  if index == 0 { "{start}{piece.repeat(line_count)}{" ".repeat(line_count)}" } else { "" }
}

fn main() -> u8 {
  parser = Parser.new("", List.filled_by(rule_count, rule_name))
  ordinary = time_file(parser, sound_comment, rule_name)
  odd_files: List<(Text, Duration)> = [
    ("unknown rules", time_file(parser, sound_comment, n => "word-{n}")),
    ("renamed rules", time_file(parser, n => sound_comment(n).replace("type", "java"), rule_name)),
    ("near misses", time_file(parser, n => sound_comment(n).replace("safe", "sane"), rule_name)),
    ("far misses", time_file(parser, _ => "disable-line {"x".repeat(24)}", rule_name)),
    ("prose", time_file(parser, _ => "well-intentioned prose", rule_name)),
    ("dashes", time_file(parser, n => one_long_comment(n, "disable", " -x"), rule_name)),
    ("markers", time_file(parser, n => one_long_comment(n, "disable -- ", "xuntil="), rule_name)),
  ]

  for (name, taken) in odd_files { Console.print("{name}: {taken}, against {ordinary}") }
  if odd_files.all(((_, taken)) => taken <= ordinary * max_slowdown) { 0 } else { 1 }
}
