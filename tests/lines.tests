import suppressions { Comment, Finding, Parser, Silenced }
import ./helpers { at, checked, parser, silenced, today }

test "disable-line silences the named rules on its own line" {
  expect silenced(["a", "a b # disable-line a", "a"]) == "a2<2"
}

test "disable-next-line skips lines that hold no content" {
  expect silenced(["a # disable-next-line a", "", "# disable-next-line b", "a b c", "a b"])
    == "a4<1 b4<3"
}

test "disable-next-line at the end of a file silences nothing" {
  expect silenced(["a # disable-next-line", ""]) == ""
}

test "the next line comes after the comment's last, whatever order the lines are given in" {
  comment = Comment { text: "lint: disable-next-line\n a", start: at(1, 1), last_line: 2 }
  findings = [2, 3, 4].map(line => Finding { rule: "a", position: at(line, 9) })
  report = parser().parse([comment], [4, 3, 1, 3, 2], today).report(findings)
  expect report.shown == [0, 2] and report.silenced == [Silenced { finding: 1, directive: 0 }]
}

test "disable-file reaches the lines above it too" {
  expect silenced(["a b c", "# disable-file ab", "a c"]) == "a1<2 b1<2 a3<2"
}

test "no names means every rule that the tool declared, and an empty group means none" {
  expect silenced(["a b c other # disable-line"]) == "a1<1 b1<1 c1<1"
  expect silenced(["a b c # disable-line empty"]) == ""
}

test "the narrowest directive is responsible, and then the latest" {
  expect silenced(["# disable-next-line", "a b # disable-line a", "a # disable-file"])
    == "a2<2 b2<1 a3<3"
}

test "a directive works through its expiry date" {
  expect silenced(["a # disable-line until=2027-01-07"]) == ""
  expect silenced(["a # disable-line until=2027-01-08"]) == "a1<1"
  expect silenced(["a # disable-line until=9999-12-31"]) == "a1<1"
}

test "a malformed or misspelled directive silences nothing" {
  expect silenced(["a # {each("disable-line a until=soon", "disable-line a, d", "disable-lin")}"])
    == ""
}

test "a directive knows its comment and its reason" {
  directives = parser()
    .parse(
      [
        Comment { text: "lint: disable-line -- later", start: at(7, 1) },
        Comment { text: "prose", start: at(1, 1) },
        Comment { text: "lint: disable-line", start: at(2, 1) },
      ],
      [],
      today,
    ).directives

  expect directives.map(directive => directive.comment) == [2, 0]
  expect directives[0].reason() is none and directives[1].reason() == "later"
}

test "an empty file has an empty report" {
  report = checked([]).report
  expect report.shown.is_empty() and report.silenced.is_empty() and report.problems.is_empty()
}

test "disable-line silences the first line of a comment that has several" {
  comment = Comment { text: "lint: disable-line\n a\n", start: at(2, 5), last_line: 4 }
  findings = [1, 2, 3, 4, 5].map(line => Finding { rule: "a", position: at(line, 1) })
  report = parser().parse([comment], [1, 2, 4, 5], today).report(findings)
  expect report.silenced == [Silenced { finding: 1, directive: 0 }]
}

test "white space around the prefix is no part of it" {
  comments = [Comment { text: "lint disable-line", start: at(1, 1) }]
  scopes = Parser.new(each(" lint", "lint\t\n"), ["a"]).parse(comments, [1], today)
  expect scopes.report([Finding { rule: "a", position: at(1, 1) }]).shown == []
}
