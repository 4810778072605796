// A cleanup mustn't take far longer than a report on the same file, however odd the file is.
import suppressions { Comment, Finding, Group, Parser, Position }
import ./timing { Sample, is_cleaned_in_time }

const rule_count = 100
const size = 100_000
const max_slowdown = 30

fn rule_name(index: Int) -> Text { "rule-{index % rule_count}" }

// The file has a comment on each line, and a finding of rule-0 on the middle one.
fn sample(name: Str, texts: [Text], edit_count: Int) -> Sample {
  comments = List.filled_by(texts.size, n => Comment {
    text: "lint: {texts[n]}",
    start: Position { line: n + 1, column: 1 },
  })

  findings = [Finding { rule: "rule-0", position: Position { line: texts.size / 2, column: 2 } }]
  Sample { name, comments, findings, edit_count }
}

fn nested(inner: List<Text>) -> List<Text> {
  List<Text>.filled(size, "save") + inner + List<Text>.filled(size, "restore")
}

fn block_of(names: Str) -> List<Text> { ["disable {names}", "enable {names}"] }

fn main() -> u8 {
  rules = List.filled_by(rule_count, rule_name)
  parser = Parser.new("lint:", rules, [Group { name: "others", rules: rules[1..] }])
  odd_files: List<(Text, List<Text>, Int)> = [
    ("idle saves", nested(block_of("rule-1")), 2 * size + 2),
    ("needed saves", nested(block_of("rule-0")), 0),
    ("many names", block_of(List.filled_by(size, rule_name).join(", ")), 2),
    ("many kept names", block_of("rule-0 ".repeat(size) + "rule-1"), 2),
    ("many groups", block_of("others,".repeat(size) + "rule-0"), 2),
    ("wide gaps", block_of("rule-1{", ".repeat(size)}rule-0{" ".repeat(size)}rule-2"), 2),
  ]

  slow = odd_files.count(((name, texts, edits)) => {
    not is_cleaned_in_time(parser, sample(name, texts, edits), max_slowdown)
  })

  if slow == 0 { 0 } else { 1 }
}
