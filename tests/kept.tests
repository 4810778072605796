// Comments that a cleanup keeps, since they may hold more than a directive.
import suppressions { Comment, Edit, Parser, Problem }
import ./helpers { at, line_breaks, parser, spaces, today }

test "a comment with a line break between its dashes and the end of its reason is kept" {
  text: Text = each(
    " lint: disable-file a -- generated\n Copyright 2027 Acme. ",
    " lint: disable-file a --\n Copyright 2027 Acme. ",
    " lint: disable-file a\n -- from the\n old parser",
  )

  comment = Comment { text, start: at(1, 1), last_line: 1 + text.count("\n") }
  scopes = parser().parse([comment], [], today)
  expect scopes.cleanup([]) == []
  expect scopes.report([]).problems == [Problem { directive: 0, kind: :unused }]
}

test "a line break before the dashes or after the reason doesn't keep a comment" {
  text = " lint: disable-file a\n -- generated\n "
  scopes = parser().parse([Comment { text, start: at(1, 1), last_line: 3 }], [], today)
  expect scopes.cleanup([]) == [Edit { comment: 0, change: :delete }]
}

test "a stale disable that's kept for its reason keeps its enable" {
  comments = [
    Comment { text: " lint: disable a -- old\n notes", start: at(1, 1), last_line: 2 },
    Comment { text: " lint: enable a", start: at(4, 1) },
  ]

  expect parser().parse(comments, [3], today).cleanup([]) == []
}

test "of all white space in all gaps, just a line break inside the reason keeps a comment" {
  prefix = each("lint:", "-- lint")
  directive = each("disable-line a", "disable a, b until=2027-06-30", "enable a", "restore")
  before_reason = " {prefix} {directive} {each("--", "----")}"
  plain = "{before_reason} see -- this "
  tool = Parser.new(prefix, ["a", "b"])
  for space in spaces.chars {
    for gap, byte in plain.bytes {
      if byte != ' ' { continue }
      text = "{plain[..gap]}{space}{plain[gap + 1..]}"
      scopes = tool.parse([Comment { text, start: at(1, 1) }], [], today)
      is_kept = line_breaks.chars.has(space) and before_reason.size <= gap < plain.size - 1

      // With other white space inside it, the prefix is no longer there.
      is_prose = 0 < gap <= prefix.size and space != ' '
      expect scopes.cleanup([], ["a"]).is_empty() == (is_kept or is_prose)
    }
  }
}
