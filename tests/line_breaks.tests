// Cleanups of comments that run over several lines, with code before and after them.
import random
import suppressions { Comment, Finding, Line }
import ./helpers { at, breaks_in, edits, line_breaks, parser, today }

test "a new text doesn't move the code after it onto a disable-line's line" {
  expect edits(["# disable-line a,\n b # a"], ["b"]) == ["1 [ lint: disable-line a\n  ]"]
}

test "a new text keeps the line break before a dropped name" {
  expect edits(["# disable-next-line a,\n b # a", "a"]) == ["1 [ lint: disable-next-line a\n  ]"]
}

test "a new text keeps the line break after a dropped name" {
  expect edits(["# disable-file a, b,\r\n c", "c"]) == ["1 [ lint: disable-file \r\n c]"]
}

test "a lone CR may end up beside an LF" {
  expect edits(["# disable-file a,\rb,\nc", "a c"]) == ["1 [ lint: disable-file a,\r\nc]"]
}

// A piece of code is a finding of the rule with its name.
type Piece = code(Text) | comment(Text) | line_break

data Scan { comments: List<Comment>, content: List<Line>, findings: List<Finding> }

// Positions come from the pieces alone, so an edit moves whatever follows it.
fn scan(source: [Piece]) -> Scan {
  var found = Scan { comments: [], content: [], findings: [] }, line: Line = 1
  for index, piece in source {
    start = at(line, index + 1)
    match piece {
      :code(rule) => {
        found.content.push(line)
        found.findings.push(Finding { rule, position: start })
      }
      :comment(text) => {
        line += breaks_in(text).size
        found.comments.push(Comment { text, start, last_line: line })
      }
      :line_break => line += 1
    }
  }

  found
}

// Lists the silenced findings, each with the index of the piece that silences it.
fn verdicts(source: [Piece]) -> List<(Size, Int)> {
  file = scan(source)
  scopes = parser().parse(file.comments, file.content, today)
  scopes.report(file.findings).silenced
    .map(entry => (entry.finding, scopes.directives[entry.directive].start.column - 1))
}

// Applies the edits as README.md says to, leaving the other pieces with the same indexes.
fn cleaned_up(source: [Piece], rules_run: [Text]) -> List<Piece> {
  file = scan(source)
  var after = copy source
  for entry in parser()
      .parse(file.comments, file.content, today)
      .cleanup(file.findings, rules_run) {
    comment = file.comments[entry.comment]
    if entry.change is :rewrite(text) { expect breaks_in(text) == breaks_in(comment.text) }
    after[comment.start.column - 1] = match entry.change {
      :rewrite(text) => :comment(text)
      :delete => if breaks_in(comment.text).is_empty() { :comment("") } else { :line_break }
    }
  }

  after
}

const rules: List<Text> = ["a", "b", "c"]
const verbs: List<Text> = ["disable-line", "disable-next-line", "disable-file", "disable", "enable"]

fn random_comment(edit rng: random.Rng) -> Text {
  breaks = line_breaks.char_list()
  var text = " lint: {verbs[rng.below(verbs.size)]} {rules[rng.below(rules.size)]}"
  for _ in 0..rng.below(3) {
    text.add(if rng.below(2) == 0 { ", " } else { ",{breaks[rng.below(breaks.size)]}" })
    text.add(rules[rng.below(rules.size)])
  }

  text
}

test "no finding changes when the edits are applied to a random source, and its lines move" {
  var rng = random.new(2027)
  for _ in 0..2000 {
    source = List<Piece>.filled_by(rng.below(12), _ => match rng.below(5) {
      0 | 1 => :code(rules[rng.below(rules.size)])
      2 | 3 => :comment(random_comment(edit rng))
      else => :line_break
    })

    expect verdicts(cleaned_up(source, rules.filter(_ => rng.below(3) > 0))) == verdicts(source)
  }
}
