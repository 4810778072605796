// A tiny style checker that uses the package. It has two rules, and its comments begin with "#".
import suppressions { Change, Comment, Edit, Finding, Group, Line, Parser, Position }
import time

const sample = """
  # style: disable-next-line no-print -- this is the program's output

  print(total)
  print(debug)
  # style: disable hygiene until=2020-06-30 -- until the rewrite
  goto start
  goto finish  # style: disable-line no-gotto
  # style: save
  # style: disable no-goto
  goto retry
  # style: restore
  total = 0  # style: disable-line no-print
  """

// What the checker learns from reading a file.
data Scan {
  comments: List<Comment> = [],
  content_lines: List<Line> = [],
  findings: List<Finding> = [],
}

fn scan(source: Str) -> Scan {
  var found = Scan {}
  for index, text in source.lines() {
    line = index + 1
    (code, comment) = text.cut('#')
    if not code.is_blank() { found.content_lines.push(line) }
    if comment is some(words) {
      found.comments.push(Comment { text: words, start: Position { line, column: code.size + 1 } })
    }

    for keyword in ["print", "goto"] {
      offset = code.find_bytes(keyword) else continue
      position = Position { line, column: offset + 1 }
      found.findings.push(Finding { rule: "no-{keyword}", position })
    }
  }

  found
}

// Applies all of a cleanup's edits together. A line goes only if it held nothing but its comment.
fn cleaned_up(source: Str, comments: [Comment], edits: [Edit]) -> List<Text> {
  changes =
    Map<Int, Change>.of(edits, entry => (Int(comments[entry.comment].start.line), entry.change))
  var lines = List<Text>()
  for index, text in source.lines() {
    (code, _) = text.cut('#')
    match changes.get(index + 1) {
      none => lines.push(text)
      some(:rewrite(words)) => lines.push("{code}#{words}")
      some(:delete) => if not code.is_blank() { lines.push(code.trim_end()) }
    }
  }

  lines
}

fn main() {
  rules: List<Text> = ["no-print", "no-goto"]
  parser = Parser.new("style:", rules, [Group { name: "hygiene", rules }])

  file = scan(sample)
  scopes = parser.parse(file.comments, file.content_lines, time.date(Clock.now()))
  report = scopes.report(file.findings)

  for index in report.shown {
    finding = file.findings[index]
    Console.print("line {finding.position.line}: {finding.rule}")
  }

  for entry in report.silenced {
    finding = file.findings[entry.finding]
    directive = scopes.directives[entry.directive]
    cause = "silenced by line {directive.start.line} ({directive.reason() else "no reason given"})"
    Console.print("line {finding.position.line}: {finding.rule}, {cause}")
  }

  for problem in report.problems {
    Console.print("line {scopes.directives[problem.directive].start.line}: {problem.kind}")
  }

  Console.print("\ncleaned up:")
  for line in cleaned_up(sample, file.comments, scopes.cleanup(file.findings)) {
    Console.print(line)
  }
}
