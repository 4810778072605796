import suppressions { Comment, Edit }
import ./helpers { at, edits, parser, problems, today }

test "a directive that disables, and is responsible for no finding, is deleted" {
  verb = each("disable-line", "disable-next-line", "disable-file", "disable")
  expect edits(["c # {verb} {each("a", "a, b", "ab", "empty")}", "c"]) == ["1 deleted"]
  expect edits(["x # {verb}"]) == ["1 deleted"]
}

test "spacing stays, and a group needs one finding" {
  expect edits(["a # disable-line  c,ab , b until=2027-06-30 c", "a b # disable-line"])
    == ["1 [ lint: disable-line  ab until=2027-06-30]"]
}

test "only the responsible directive keeps a name" {
  lines = [
    "# disable-file a",
    "# save",
    "# disable a, b",
    "a # disable-line a",
    "b",
    "# restore",
    "# save",
  ]

  expect edits(lines) == ["1 deleted", "3 [ lint: disable b]"]
  expect problems(lines).has("7: is never closed")
}

test "a name that's written twice stays or goes twice" {
  expect edits(["a # disable-line b a b a b"]) == ["1 [ lint: disable-line a a]"]
}

test "an ignored directive is never edited" {
  rest = each("a until=2027-01-07", "a, aa", "a until=soon")
  expect edits(["x # {each("disable-line", "disable")} {rest}"]) == []
}

test "a name stays if it stands for a rule that didn't run, or for a finding that was passed" {
  expect edits(["# disable-next-line c, ab, a"], ["a", "c", "ab"])
    == ["1 [ lint: disable-next-line ab]"]
  expect edits(["a # disable-line a, b"], ["b"]) == ["1 [ lint: disable-line a]"]
}

test "edits are in the order of the directives, and give the indexes of their comments" {
  comments = [
    Comment { text: "prose", start: at(1, 1) },
    Comment { text: "\tlint:disable-file a b ", start: at(3, 1) },
    Comment { text: "lint: disable-line a", start: at(2, 1) },
  ]

  expect parser().parse(comments, [], today).cleanup([], ["a"]) == [
    Edit { comment: 2, change: :delete },
    Edit { comment: 1, change: :rewrite("\tlint:disable-file b ") },
  ]
}

test "both ends of a block lose names" {
  expect edits(["# disable a, b, c until=2027-06-30 -- see a, c", "b", "# enable c,b,a"])
    == ["1 [ lint: disable b until=2027-06-30 -- see a, c]", "3 [ lint: enable b]"]
}

test "an enable keeps each name that stands for a rule whose block it ends" {
  expect edits(["# disable ab", "a", "# enable c, b, ab, empty, a"])
    == ["3 [ lint: enable b, ab, a]"]
}

test "an enable that another block still needs stays, and an open block stays open" {
  expect edits(["# disable a", "a", "# disable a", "x", "# enable", "# disable b, c", "c"])
    == ["3 deleted", "6 [ lint: disable c]"]
}

test "an enable that ends no block goes, and so does a restore with nothing saved" {
  expect edits(["# restore", "# disable-file a", "a", "# enable"]) == ["1 deleted", "4 deleted"]
}

test "a misspelled opener keeps its closers" {
  lines = [
    "# enable c", "# save", "# disable aa", "a", "# enable a", "# restore", "x # disable-line b",
  ]
  expect edits(lines) == ["1 deleted", "7 deleted"]
}

test "an expired block keeps its closer, but an expired line directive keeps none" {
  lines = [
    "x # {each("disable-line", "disable-next-line", "disable-file")} a until=2027-01-07",
    "# enable b",
    "# disable a until=2027-01-07",
    "a",
    "# enable a",
  ]

  expect edits(lines) == ["2 deleted"]
}

test "any malformed or misspelled directive keeps all later closers just as they are" {
  ignored = each("# svae", "# save a", "# disable-line aa", "#")
  expect edits([ignored, "# disable a, b", "a", "# enable a, b, empty", "# restore"])
    == ["2 [ lint: disable a]"]
}

test "what a rule that didn't run may need stays" {
  lines = [
    "# disable a, b",
    "x",
    "# enable a, b",
    "x # disable-line",
    "x # disable-line ab",
    "x # disable-line a",
  ]

  expect edits(lines, ["a", "zz"]) == ["1 [ lint: disable b]", "3 [ lint: enable b]", "6 deleted"]
  expect edits(lines, []) == []
  expect edits(lines) == ["1 deleted", "3 deleted", "4 deleted", "5 deleted", "6 deleted"]
}

test "a stale block goes in one pass, with the saves around it" {
  lines = [
    "# save",
    "# save",
    "# disable a -- old",
    "x",
    "# enable a",
    "# restore",
    "# restore",
    "# restore",
  ]

  expect edits(lines) == [1, 2, 3, 5, 6, 7, 8].map(line => "{line} deleted")
  expect problems(lines) == [3, 8].map(line => "{line}: did nothing, and can be removed")
}

test "a disable or an enable that's left keeps each pair around it, and no other" {
  block = each("# disable b", "# enable a")
  expect edits(["# disable a", "a", "# save", "# save", block, "b", "# restore", "# restore"]) == []
  expect edits(["# disable a", "a", "# save", block, "# save", "b", "# restore", "# restore"])
    == ["5 deleted", "7 deleted"]
}

test "a directive for a line or the file doesn't keep a pair" {
  between = each("a # disable-line a", "a # disable-file a", "a # disable-line until=2027-01-07")
  expect edits(["# save", between, "# restore"]) == ["1 deleted", "3 deleted"]
}

test "a save that's never restored stays" {
  expect edits(["# save", "# save", "# restore"]) == ["2 deleted", "3 deleted"]
}

test "a restore after an ignored directive keeps its save" {
  expect edits(["# save", "# save", "# restore", "# disable until=2027-01-07", "# restore"])
    == ["2 deleted", "3 deleted"]
  expect edits(["# svae", "# save", "# restore"]) == []
}
