// Cleanups of comments that run over several lines, with code before and after them.
import suppressions { Comment, Edit, Finding }
import ./helpers { at, parser, today }

fn rewritten(text: Text) -> List<Edit> { [Edit { comment: 0, change: :rewrite(text) }] }

test "a new text doesn't move the code after it onto a disable-line's line" {
  comment = Comment { text: " lint: disable-line a,\n b ", start: at(1, 1), last_line: 2 }
  findings = [Finding { rule: "a", position: at(2, 7) }]
  expect parser().parse([comment], [2], today).cleanup(findings, ["b"])
    == rewritten(" lint: disable-line a\n  ")
}

test "a new text keeps the line break before a dropped name" {
  comment = Comment { text: " lint: disable-next-line a,\n b ", start: at(1, 1), last_line: 2 }
  findings = [2, 3].map(line => Finding { rule: "a", position: at(line, 7) })
  expect parser().parse([comment], [2, 3], today).cleanup(findings)
    == rewritten(" lint: disable-next-line a\n  ")
}

test "a new text keeps the line break after a dropped name" {
  comment = Comment { text: " lint: disable-file a, b,\r\n c", start: at(1, 1), last_line: 2 }
  findings = [Finding { rule: "c", position: at(3, 1) }]
  expect parser().parse([comment], [3], today).cleanup(findings)
    == rewritten(" lint: disable-file \r\n c")
}
