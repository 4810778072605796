// Comments that a cleanup keeps, since they may hold more than a directive.
import suppressions { Comment, Edit, Line, Parser, Problem }
import ./helpers { at, line_breaks, parser, spaces, today }

test "a comment with a line break between its dashes and the end of its reason is kept" {
  text: Text = each(
    " lint: disable-file a -- generated\n Copyright 2027 Acme. ",
    " lint: disable-file a --\n Copyright 2027 Acme. ",
    " lint: disable-file a\n -- from the\n old parser",
  )

  comment = Comment { text, start: at(1, 1), last_line: 1 + text.count("\n") }
  scopes = parser().parse([comment], [], today)
  expect scopes.cleanup([]) == []
  expect scopes.report([]).problems == [Problem { directive: 0, kind: :unused }]
}

test "a line break before the dashes or after the reason doesn't keep a comment" {
  text = " lint: disable-file a\n -- generated\n "
  scopes = parser().parse([Comment { text, start: at(1, 1), last_line: 3 }], [], today)
  expect scopes.cleanup([]) == [Edit { comment: 0, change: :delete }]
}

test "a stale disable that's kept for its reason keeps its enable" {
  comments = [
    Comment { text: " lint: disable a -- old\n notes", start: at(1, 1), last_line: 2 },
    Comment { text: " lint: enable a", start: at(4, 1) },
  ]

  expect parser().parse(comments, [3], today).cleanup([]) == []
}

test "of all white space in all gaps, just a line break inside the reason keeps a comment" {
  prefix = each("lint:", "-- lint")
  directive = each("disable-line a", "disable a, b until=2027-06-30", "enable a", "restore")
  before_reason = " {prefix} {directive} {each("--", "----")}"
  plain = "{before_reason} see -- this "
  tool = Parser.new(prefix, ["a", "b"])
  for space in spaces.chars {
    for gap, byte in plain.bytes {
      if byte != ' ' { continue }
      text = "{plain[..gap]}{space}{plain[gap + 1..]}"
      scopes = tool.parse([Comment { text, start: at(1, 1) }], [], today)
      is_kept = line_breaks.chars.has(space) and before_reason.size <= gap < plain.size - 1

      // With other white space inside it, the prefix is no longer there.
      is_prose = 0 < gap <= prefix.size and space != ' '
      expect scopes.cleanup([], ["a"]).is_empty() == (is_kept or is_prose)
    }
  }
}

// The file has no findings, and one comment on each line.
fn deleted_lines(prefix: Str, texts: [Str], content: [Line]) -> List<Int> {
  comments =
    List.filled_by(texts.size, n => Comment { text: " {prefix}{texts[n]}", start: at(n + 1, 3) })
  edits = parser(prefix).parse(comments, content, today).cleanup([])
  expect edits.all(entry => entry.change is :delete)
  edits.map(entry => entry.comment + 1)
}

test "with an empty prefix, a verb that could be prose is kept" {
  texts = ["save", "restore", "restore", "disable a", "disable-line", "enable"]
  expect deleted_lines(each("", " "), texts, [1, 2, 3, 5]) == [4, 5]
  expect deleted_lines("lint: ", texts, [1, 2, 3, 5]) == [1, 2, 3, 4, 5, 6]
}

test "with an empty prefix, a date or a reason isn't a name" {
  expect deleted_lines("", [each("disable until=2027-06-30", "restore -- see above")], []) == []
}

test "another tool's directive goes with a reason, unless it's passed as a separate comment" {
  (ours, theirs) = (" lint: disable-line a -- legacy ", " type: ignore")
  whole = [Comment { text: "{ours}#{theirs}", start: at(1, 3) }]
  parts = [Comment { text: ours, start: at(1, 3) }, Comment { text: theirs, start: at(1, 36) }]
  expect parser().parse(whole, [1], today).cleanup([]) == [Edit { comment: 0, change: :delete }]
  expect parser().parse(parts, [1], today).cleanup([]) == [Edit { comment: 0, change: :delete }]
}
