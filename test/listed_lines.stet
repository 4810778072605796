// A cleanup mustn't be much slower with a long list of lines than with none, however many lines
// its comments span. Comparing the two keeps this apart from the speed of the machine.
import random
import suppressions { Comment, Line, Parser, Position }
import time { Date }

const size = 100_000
const max_slowdown = 10

// The file has `size` stale comments of `span` lines, each followed by a line of content. The list
// has the line at `offset` from each comment's first, in a random order.
fn is_cleaned_in_time(parser: Parser, name: Str, span: Int, offset: Int, edit_count: Int) -> Bool {
  var comments = List<Comment>(), content = List<Line>(), lines = List<Line>()
  for index in 0..size {
    first = 1 + index * (span + 2)
    start = Position { line: first, column: 1 }
    comments.push(Comment { text: "disable-next-line a", start, last_line: first + span - 1 })
    content.push(first + span)
    lines.push(first + offset)
  }

  var rng = random.new(2027)
  rng.shuffle(edit lines)
  today = Date.of(2027, 1, 8) else panic("that's a date")

  started = Clock.monotonic()
  all_edits = parser.parse(comments, content, today).cleanup([])
  between = Clock.monotonic()
  edits = parser.parse(comments, content, today).cleanup([], lines: lines)
  (unlisted, listed) = (between - started, Clock.monotonic() - between)

  Console.print("{name}: {edits.size} edits in {listed}, and {all_edits.size} in {unlisted}")
  edits.size == edit_count and all_edits.size == size and listed <= unlisted * max_slowdown
}

fn main() -> u8 {
  parser = Parser.new("", ["a"])
  files: List<(Text, Int, Int, Int)> = [
    ("short comments", 1, 0, size),
    ("last lines of long comments", size, size - 1, size),
    ("lines that long comments silence", size, size, size),
    ("lines that cover nothing", size, size + 1, 0),
  ]

  slow = files.count(((name, span, offset, edits)) => {
    not is_cleaned_in_time(parser, name, span, offset, edits)
  })

  if slow == 0 { 0 } else { 1 }
}
