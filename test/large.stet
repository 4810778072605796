// Runs a far larger file than any real one: a million lines, each with a finding, and 100,000
// directives, for a tool with 500 rules.
import suppressions { Comment, Finding, Group, Line, Parser, Position }
import time { Date }

const rule_count = 500
const section_count = 20_000
const section_lines = 50

// Each section has these comments on its first lines. They silence its lines 3, 4 and 6.
fn directives_for(rule: Str) -> List<Text> {
  [
    "lint: save",
    "lint: disable everything",
    "",
    "lint: enable {rule}",
    "lint: disable-next-line {rule}",
    "lint: restore",
  ]
}

fn main() -> u8 {
  rules = List<Text>.filled_by(rule_count, n => "rule-{n}")
  parser = Parser.new("lint:", rules, [Group { name: "everything", rules }])

  var comments = List<Comment>(), content = List<Line>(), findings = List<Finding>()
  for section in 0..section_count {
    rule = rules[section % rule_count]
    first = section * section_lines + 1
    for offset, text in directives_for(rule) {
      comments.push(Comment { text, start: Position { line: first + offset, column: 9 } })
    }

    for line in first..first + section_lines {
      content.push(line)
      findings.push(Finding { rule, position: Position { line, column: 1 } })
    }
  }

  scopes = parser.parse(comments, content, Date.of(2027, 1, 8) else panic("that's a date"))
  report = scopes.report(findings)
  regions = scopes.regions("rule-7") else panic("that's a rule")
  Console.print(
    "{report.silenced.size} silenced, {report.shown.size} shown, {regions.size} regions"
  )

  // With no findings every directive is stale. With them, none is.
  edits = scopes.cleanup([])
  Console.print("{edits.size} edits with no findings")

  is_right = report.silenced.size == 3 * section_count
    and report.problems.is_empty()
    and report.shown.size == (section_lines - 3) * section_count
    and regions.size == section_count + section_count / rule_count
    and scopes.cleanup(findings).is_empty()
    and edits.size == 5 * section_count
    and edits.all(entry => entry.change is :delete)
    and scopes.cleanup([], lines: content) == edits

  if is_right { 0 } else { 1 }
}
