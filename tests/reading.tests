// Compares how a comment is read with a model that works on whole pieces, and so splits no text.
import suppressions { Comment, Instruction, Mistake, Parser, Reading, Verb }
import time { Date }
import ./helpers { at, parser, today }

table Piece   | written: Str       | stands_for: Str {
  rule        | "a"                | "a"
  group       | "ab,"              | "ab"
  unknown     | "nonsense"         | "nonsense"
  dash        | "-"                | "-"
  dashes_last | "a--"              | "a--"
  dashes_lead | "--a"              | "--a"
  comma       | ","                | ""
  marker      | "--"               | ""
  date        | "until=2030-01-01" | ""
  bad_date    | "until=soon"       | ""
}

table Gap | written: Str {
  space   | " "
  tab     | "\t"
  newline | "\r\n  "
}

fn read(verb: Verb, pieces: [Piece], gap: Gap) -> Reading {
  text = "lint: {verb.name.replace("_", "-")}{gap.written}{joined(pieces, gap)}"
  parser().parse([Comment { text, start: at(1, 1) }], [], today).directives[0].reading
}

fn joined(pieces: [Piece], gap: Gap) -> Text {
  pieces.map(piece => piece.written).join(gap.written)
}

fn names_in(pieces: [Piece]) -> List<Text> {
  pieces.filter(piece => not piece.stands_for.is_empty()).map(piece => Text(piece.stands_for))
}

// The rules don't say which of several mistakes is reported, so this returns them all.
fn mistakes_in(verb: Verb, arguments: [Piece], reason: [Piece]) -> List<Mistake> {
  disables = verb is not :enable | :save | :restore
  has_names = not names_in(arguments).is_empty()
  dates = arguments.count(piece => piece is :date | :bad_date)

  var mistakes = List<Mistake>()
  if has_names and verb is :save | :restore { mistakes.push(:names_not_allowed) }
  if arguments.has(:comma) and not has_names { mistakes.push(:comma_without_name) }
  if dates > 0 and not disables { mistakes.push(:expiry_not_allowed) }
  if dates > 1 { mistakes.push(:second_expiry) }
  if arguments.has(:bad_date) { mistakes.push(:bad_date("soon")) }
  if disables and reason.any(piece => piece is :date | :bad_date) {
    mistakes.push(:expiry_in_reason)
  }

  mistakes
}

fn expect_model(verb: Verb, pieces: [Piece], gap: Gap) {
  marker = pieces.find(:marker) else pieces.size
  arguments = pieces[..marker]
  reason = pieces[min(marker + 1, pieces.size)..]
  mistakes = mistakes_in(verb, arguments, reason)
  unknown = names_in(arguments.filter(piece => piece is not :rule | :group))

  reading = read(verb, pieces, gap)
  if not mistakes.is_empty() {
    expect reading is :malformed(mistake) and mistakes.has(mistake)
  } else if not unknown.is_empty() {
    expect reading is :misspelled(typos) and typos.map(typo => typo.word) == unknown
  } else {
    expect reading == :understood(Instruction {
      verb,
      names: names_in(arguments),
      expiry: if arguments.has(:date) { Date.of(2030, 1, 1) } else { none },
      reason: if reason.is_empty() { none } else { joined(reason, gap) },
    })
  }
}

test "every verb with up to three pieces is read as the model says" {
  (verb, gap) = (each(Verb.all), each(Gap.all))
  expect_model(verb, [], gap)
  for first in Piece.all {
    expect_model(verb, [first], gap)
    for second in Piece.all {
      expect_model(verb, [first, second], gap)
      for third in Piece.all { expect_model(verb, [first, second, third], gap) }
    }
  }
}

test "longer comments are read as the model says" (verb: Verb, pieces: List<Piece>, gap: Gap) {
  expect_model(verb, pieces, gap)
}

// Setup and the reader have to agree on what a name is, or a rule could never be silenced.
fn expect_nameable(name: Text) {
  comment = Comment { text: "disable {name}, {name} -- why", start: at(1, 1) }
  expect Parser.new("", [name]).parse([comment], [], today).directives[0].reading
    == :understood(Instruction { verb: :disable, names: [name, name], reason: "why" })
}

test "names like those of real tools are accepted, and read as they're written" {
  expect_nameable(each("@typescript-eslint/no-var", "-Wall", "--strict", "wait_until=load", "save"))
}

test "a name may hold any visible ASCII character but a comma, in any place" {
  for byte in '!'..='~' {
    if byte == ',' { continue }
    c = Char(byte)
    for name in ["{c}", "{c}a", "a{c}", "a{c}b"] { expect_nameable(name) }
  }
}

test "any name that setup accepts can be written in a directive" (name: Text) {
  _ = Parser.new("", [name]) catch _ { return }
  expect_nameable(name)
}
