// White space is whatever Unicode says it is, since an author can't see which kind was typed.
import suppressions { Comment, Finding }
import ./helpers { at, parser, today }

test "an enable after a no-break space ends its block" {
  comments = [
    Comment { text: " lint: disable a", start: at(1, 1) },
    Comment { text: "\u{a0}lint: enable a", start: at(3, 1) },
    Comment { text: " lint: disable a", start: at(5, 1) },
    Comment { text: " lint: enable a", start: at(7, 1) },
  ]

  findings = [2, 4, 6].map(line => Finding { rule: "a", position: at(line, 1) })
  report = parser().parse(comments, [2, 4, 6], today).report(findings)
  expect report.problems == []
  expect report.shown == [1]
}
