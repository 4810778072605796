// Cleanups that are given a list of lines.
import suppressions { Comment, Edit, Line }
import ./helpers { at, edits, parser, today }

test "only the listed lines are cleaned up, whatever the list's order and repeats" {
  lines = ["x # disable-line a", "x # disable-line a", "b # disable-line a, b"]
  expect edits(lines, listed: [2]) == ["2 deleted"]
  expect edits(lines, listed: [3, 1, 3, 99]) == ["1 deleted", "3 [ lint: disable-line b]"]
  expect edits(lines, listed: []) == []
  expect edits(lines) == ["1 deleted", "2 deleted", "3 [ lint: disable-line b]"]
  expect edits(lines, listed: [1, 2, 3]) == edits(lines)
}

test "a block is covered only by its own comments' lines" {
  lines = ["# disable a", "x", "# enable a", "# save", "# disable b", "x", "# restore"]
  expect edits(lines, listed: [4, 5, 6, 7]) == ["4 deleted", "5 deleted", "7 deleted"]
  expect edits(lines, listed: [2, 6]) == []
}

test "a disable-next-line is also covered by the line that it silences" {
  lines = ["# disable-next-line a", "# just prose", "x", "x"]
  expect edits(lines, listed: [each(1, 3)], prefix: "") == ["1 deleted"]
  expect edits(lines, listed: [2, 4], prefix: "") == []
}

test "a disable-next-line with no content after it is covered only by its own lines" {
  lines = ["x", "# disable-next-line a", ""]
  expect edits(lines, listed: [2]) == ["2 deleted"]
  expect edits(lines, listed: [1, 3, 4]) == []
}

test "a comment of several lines is covered by any of them" {
  lines = ["", "# disable-file\n a\n -- from the old parser"]
  expect edits(lines, listed: [each(2, 3, 4)]) == ["2 deleted"]
  expect edits(lines, listed: [1, 5]) == []
}

test "a comment may span as many lines as there can be" {
  last_line: Line = Int.max_value()
  comment = Comment { text: "lint: disable-file a", start: at(2, 1), last_line }
  scopes = parser().parse([comment], [], today)
  expect scopes.cleanup([], lines: [last_line]) == [Edit { comment: 0, change: :delete }]
  expect scopes.cleanup([], lines: [1]) == []
}

test "a finding on a line that isn't listed still counts" {
  lines = ["# disable-file a, b -- generated", "x", "a"]
  expect edits(lines, listed: [1]) == ["1 [ lint: disable-file a -- generated]"]
  expect edits(lines, listed: [2, 3]) == []
}

test "the lines may be given along with the rules that ran" {
  lines = ["x # disable-line a, b", "x # disable-line a", "x # disable-line c"]
  expect edits(lines, ["a"], [1, 3]) == ["1 [ lint: disable-line b]"]
}

test "a stale disable goes without its enable, but an enable never goes without its disable" {
  lines = ["# disable a", "x", "# enable a", "a"]
  expect edits(lines, listed: [1]) == ["1 deleted"]
  expect edits(lines, listed: [3]) == []
  expect edits(lines, listed: [1, 3]) == ["1 deleted", "3 deleted"]
}

test "an enable keeps the names that an uncovered disable still has, and no others" {
  lines = ["# disable a, b", "a", "# enable a, b, c", "b"]
  expect edits(lines, listed: [3]) == ["3 [ lint: enable a, b]"]
  expect edits(lines, listed: [1]) == ["1 [ lint: disable a]"]
}

test "a restore with nothing saved goes only if it's covered" {
  expect edits(["# restore", "# restore"], listed: [2]) == ["2 deleted"]
}

test "a save and its restore go only if both are covered" {
  lines = ["# save", "# disable a", "# save", "# restore", "a", "# restore", "a"]
  expect edits(lines, listed: [each(3, 4)]) == []
  expect edits(lines, listed: [3, 4]) == ["3 deleted", "4 deleted"]
}

test "a stale disable or enable that isn't covered keeps the pair around it" {
  expect edits(["# save", each("# disable a", "# enable a"), "# restore", "a"], listed: [1, 3])
    == []
}

test "a pair that isn't covered neither keeps the pair around it nor lends it a partner" {
  lines = ["# save", "# save", "# restore", "# restore"]
  expect edits(lines, listed: [1, 4]) == ["1 deleted", "4 deleted"]
  expect edits(lines, listed: [1, each(2, 3), 4]) == ["1 deleted", "4 deleted"]
  expect edits(lines, listed: [1, 3]) == []
  expect edits(lines, listed: [2, 4]) == []
}

test "an ignored directive that isn't covered still keeps its closers" {
  ignored = each("# disable aa", "# disable a until=2027-01-07")
  expect edits(["# save", ignored, "# enable a", "# restore"], listed: [1, 3, 4]) == []
}
