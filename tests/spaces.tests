// White space is whatever Unicode says it is, since an author can't see which kind was typed.
import suppressions { Comment, Finding, Group, Parser, Reading, SetupError }
import ./helpers { at, parser, spaces, today }

test "an enable after a no-break space ends its block" {
  comments = [
    Comment { text: " lint: disable a", start: at(1, 1) },
    Comment { text: "\u{a0}lint: enable a", start: at(3, 1) },
    Comment { text: " lint: disable a", start: at(5, 1) },
    Comment { text: " lint: enable a", start: at(7, 1) },
  ]

  findings = [2, 4, 6].map(line => Finding { rule: "a", position: at(line, 1) })
  report = parser().parse(comments, [2, 4, 6], today).report(findings)
  expect report.problems == []
  expect report.shown == [1]
}

fn readings(prefix: Str, text: Str) -> List<Reading> {
  Parser.new(prefix, ["a", "b"])
    .parse([Comment { text, start: at(1, 1) }], [], today).directives
    .map(directive => directive.reading)
}

test "any kind of white space, in any one gap, is read as a plain space is" {
  prefix = each("lint:", "lint", "")
  rest = each(
    "enable a b",
    "disable-line a , b until=2030-01-01 -- why",
    "disable --",
    "disable -- until=soon",
    "disable-lin a",
    "disable a nonsense",
  )

  plain = " {prefix} {rest} "
  expected = readings(prefix, plain)
  expect expected.size == 1
  for space in spaces.chars {
    expect readings("{space}{prefix}{space}", plain) == expected
    for gap, byte in plain.bytes {
      if byte != ' ' { continue }
      expect readings(prefix, "{plain[..gap]}{space}{plain[gap + 1..]}") == expected
    }
  }
}

test "any kind of white space in a reason starts a word" {
  space = each(spaces.char_list())
  expect readings("", "disable -- slow{space}until=soon") == [:malformed(:expiry_in_reason)]
}

test "a name with any kind of white space in it is refused" {
  name = "a{each(spaces.char_list())}b"
  expect Parser.new("", [name]) fails SetupError.unwritable_name(name)
  expect Parser.new("", [], [Group { name, rules: [] }]) fails SetupError.unwritable_name(name)
}
