import suppressions { Comment, Finding }
import ./helpers { at, parser, silenced, today }

test "a block runs from its disable to its enable" {
  expect silenced(["a # disable a", "a b", "a # enable a", "a"]) == "a2<1 a3<1"
}

test "a block begins and ends at the columns where its comments begin" {
  comments = [
    Comment { text: "lint: enable", start: at(1, 30) },
    Comment { text: "lint: disable", start: at(1, 10) },
  ]

  findings = [9, 10, 29, 30].map(column => Finding { rule: "a", position: at(1, column) })
  expect parser().parse(comments, [1], today).report(findings).shown == [0, 3]
}

test "comments at the same position act in the order that they were given" {
  (first, second, shown) = each(("disable", "enable", 1), ("enable", "disable", 0))
  comments = [first, second].map(verb => Comment { text: "lint: {verb}", start: at(1, 1) })
  report = parser().parse(comments, [], today).report([Finding { rule: "a", position: at(1, 1) }])
  expect report.shown.size == shown
}

test "one rule can be enabled out of a group, or out of all of them" {
  expect silenced(["# disable ab", "# enable a", "a b c"]) == "b3<1"
  expect silenced(["# disable", "# enable a", "a b c"]) == "b3<1 c3<1"
}

test "blocks don't nest: the latest disable is responsible, and one enable ends both" {
  expect silenced(["# disable a", "a", "# disable a", "a", "# enable", "a"]) == "a2<1 a4<3"
}

test "enable ends only blocks" {
  expect silenced(["# disable-file a", "# disable-next-line b", "# enable", "a b"]) == "a4<1 b4<2"
}

test "a block is wider than a line, and narrower than the file" {
  expect silenced(["# disable a", "a # disable-line", "a # disable-file"]) == "a2<2 a3<1"
}

test "restore brings back what was saved, and the directive that was responsible" {
  expect silenced(["# disable a", "# save", "# enable a", "# disable b", "a b", "# restore", "a b"])
    == "b5<4 a7<1"
}

test "saved states nest" {
  lines = ["# save", "# disable a", "# save", "# disable", "# restore", "a b", "# restore", "a b"]
  expect silenced(lines) == "a6<2"
}

test "a restore with nothing saved changes nothing" {
  expect silenced(["# save", "# restore", "# disable a", "# restore", "a"]) == "a5<3"
}

test "an expired block isn't brought back by a restore" {
  expect silenced(["# disable until=2020-01-01", "# save", "a", "# restore", "a"]) == ""
}

test "an expired disable doesn't take over from one that works" {
  expect silenced(["# disable a", "# disable a until=2020-01-01", "a"]) == "a3<1"
}
