// Comments that a cleanup leaves alone, since they may hold prose.
import suppressions { Comment, Edit, Parser }
import ./helpers { at, edits, line_breaks, parser, problems, spaces, today }

test "a comment with a line break between its dashes and the end of its reason is left alone" {
  comment = each(
    "# disable-file a -- generated\n Copyright 2027 Acme. ",
    "# disable-file a --\n Copyright 2027 Acme. ",
    "# disable-file a\n -- from the\n old parser",
  )

  expect edits([comment]) == []
  expect problems([comment]) == ["1: did nothing, and can be removed"]
}

test "a line break before the dashes or after the reason doesn't protect a comment" {
  expect edits(["# disable-file a\n -- generated\n "]) == ["1 deleted"]
}

test "a stale disable that's left alone for its reason keeps its enable" {
  expect edits(["# disable a -- old\n notes", "x", "# enable a"]) == []
}

test "a comment with a long reason doesn't even lose a name" {
  lines = ["# disable-file a, b -- old\n notes", "a"]
  expect edits(lines) == []
  expect problems(lines) == ["1: silenced nothing for b"]
}

test "a save with a long reason keeps its restore, but not the stale block between them" {
  expect edits(["# save -- before the\n table", "# disable a", "", "# restore"]) == ["3 deleted"]
}

test "an enable with a long reason doesn't keep its stale disable" {
  expect edits(["# disable a", "", "# enable a -- end of\n the table"]) == ["1 deleted"]
}

test "of all white space in all gaps, just a line break inside the reason protects a comment" {
  prefix = each("lint:", "-- lint")
  directive = each("disable-line a", "disable a, b until=2027-06-30", "enable a", "restore")
  before_reason = " {prefix} {directive} {each("--", "----")}"
  plain = "{before_reason} see -- this "
  tool = Parser.new(prefix, ["a", "b"])
  for space in spaces.chars {
    for gap, byte in plain.bytes {
      if byte != ' ' { continue }
      text = "{plain[..gap]}{space}{plain[gap + 1..]}"
      scopes = tool.parse([Comment { text, start: at(1, 1) }], [], today)
      is_locked = line_breaks.chars.has(space) and before_reason.size <= gap < plain.size - 1

      // With other white space inside it, the prefix is no longer there.
      is_prose = 0 < gap <= prefix.size and space != ' '
      expect scopes.cleanup([], ["a"]).is_empty() == (is_locked or is_prose)
    }
  }
}

test "with an empty prefix, a verb that could be prose is left alone" {
  lines = ["x # save", "x # restore", "x # restore", "# disable a", "x # disable-line", "# enable"]
  expect edits(lines, prefix: each("", " ")) == ["4 deleted", "5 deleted"]
  expect edits(lines, prefix: "lint: ") == [1, 2, 3, 4, 5, 6].map(line => "{line} deleted")
}

test "with an empty prefix, a date or a reason isn't a name" {
  expect edits([each("# disable until=2027-06-30", "# restore -- see above")], prefix: "") == []
}

test "with an empty prefix, a stale bare disable keeps the enable that ends its block" {
  lines = ["# disable", "x", "# enable a, b", "# enable a"]
  expect edits(lines, prefix: "") == ["4 deleted"]
  expect problems(lines, prefix: "") == [
    "1: did nothing, and can be removed",
    "1: is never closed",
    "4: did nothing, and can be removed",
  ]
}

test "another tool's directive goes with a reason, unless it's passed as a separate comment" {
  (ours, theirs) = (" lint: disable-line a -- legacy ", " type: ignore")
  whole = [Comment { text: "{ours}#{theirs}", start: at(1, 3) }]
  parts = [Comment { text: ours, start: at(1, 3) }, Comment { text: theirs, start: at(1, 36) }]
  expect parser().parse(whole, [1], today).cleanup([]) == [Edit { comment: 0, change: :delete }]
  expect parser().parse(parts, [1], today).cleanup([]) == [Edit { comment: 0, change: :delete }]
}
