// Tests write a file as a list of lines. "#" starts a comment, which is given the prefix. Each word
// of the code is a finding of the rule with that name. The rules are a, b and c, and the group ab
// holds the first two.
//
// A comment with line breaks takes up several lines. A second "#" ends it, and code may follow.
import suppressions { Comment, Finding, Group, Line, Parser, Position, Report, Scopes }
import time { Date }

pub const today = Date.of(2027, 1, 8) else panic("that's a date")

// Every character that has Unicode's White_Space property.
pub const spaces =
  "\t\n\u{b}\u{c}\r \u{85}\u{a0}\u{1680}\u{2000}\u{2001}\u{2002}\u{2003}\u{2004}\u{2005}"
    + "\u{2006}\u{2007}\u{2008}\u{2009}\u{200a}\u{2028}\u{2029}\u{202f}\u{205f}\u{3000}"

pub const line_breaks = "\n\u{b}\u{c}\r\u{85}\u{2028}\u{2029}"

pub fn breaks_in(text: Str) -> List<Char> { text.chars.filter(c => line_breaks.chars.has(c)) }

pub fn parser(prefix: Str = "lint:") -> Parser {
  groups = [Group { name: "ab", rules: ["a", "b"] }, Group { name: "empty", rules: [] }]
  Parser.new(prefix, ["a", "b", "c"], groups) catch _ { panic("those names are valid") }
}

pub fn at(line: Line, column: Int) -> Position { Position { line, column } }

pub data Checked { scopes: Scopes, findings: List<Finding>, report: Report }

pub fn checked(lines: [Str], rules_run: [Text]? = none, prefix: Str = "lint:") -> Checked {
  lead = if prefix.is_empty() { "" } else { " {prefix}" }
  var comments = List<Comment>(), findings = List<Finding>(), content = List<Line>(), line: Line = 1
  for written in lines {
    var column = 1
    for index, part in written.split('#').list() {
      start = at(line, column)
      if index % 2 == 0 {
        if not part.is_blank() { content.push(line) }
        for rule in part.words() { findings.push(Finding { rule, position: start }) }
      } else {
        line += breaks_in(part.replace("\r\n", "\n")).size
        last_line: Line? = if line == start.line { none } else { line }
        comments.push(Comment { text: "{lead}{part}", start, last_line })
      }

      column += part.size
    }

    line += 1
  }

  scopes = parser(prefix).parse(comments, content, today)
  report = scopes.report(findings, rules_run)
  Checked { scopes, findings, report }
}

// Lists the silenced findings, as in "a2<1" for rule a on line 2, by the directive on line 1.
pub fn silenced(lines: [Str]) -> Text {
  file = checked(lines)
  file.report.silenced
    .map(entry => {
      finding = file.findings[entry.finding]
      "{finding.rule}{finding.position.line}<{file.scopes.directives[entry.directive].start.line}"
    })
    .join(" ")
}

// Lists the problems, each after its directive's line.
pub fn problems(lines: [Str], rules_run: [Text]? = none, prefix: Str = "lint:") -> List<Text> {
  file = checked(lines, rules_run, prefix)
  file.report.problems.map(problem => {
    "{file.scopes.directives[problem.directive].start.line}: {problem.kind}"
  })
}

// Lists a cleanup's edits, each after its comment's line. A new text is shown in brackets.
pub fn edits(
  lines: [Str],
  rules_run: [Text]? = none,
  listed: [Line]? = none,
  prefix: Str = "lint:",
) -> List<Text> {
  file = checked(lines, prefix: prefix)
  file.scopes.cleanup(file.findings, rules_run, listed).map(entry => {
    directive = file.scopes.directives.first_where(directive => directive.comment == entry.comment)
      else panic("only a directive is edited")

    match entry.change {
      :delete => "{directive.start.line} deleted"
      :rewrite(text) => "{directive.start.line} [{text}]"
    }
  })
}
