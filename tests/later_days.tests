// A cleanup keeps what a finding will need once other directives have expired.
import ./helpers { edits, problems }

test "a lasting directive stays behind one that will expire, though a report calls it unused" {
  lines = ["# disable-file a -- generated", "a # disable-line a until=2027-01-08"]
  expect edits(lines) == []
  expect problems(lines) == ["1: did nothing, and can be removed"]
}

test "a directive with a date stays only if it outlasts the one that's responsible" {
  today_only = "a # disable-line a until=2027-01-08"
  expect edits(["# disable-file a, b until=2027-01-09", today_only])
    == ["1 [ lint: disable-file a until=2027-01-09]"]
  expect edits(["# disable-file a until=2027-01-08", today_only]) == ["1 deleted"]
}

test "each block that will have its turn stays" {
  lines = [
    "# disable a",
    "# disable a until=2027-03-01",
    "# disable a until=2027-02-01",
    "# disable a until=2027-02-15",
    "a",
    "# enable a",
  ]

  expect edits(lines) == ["3 deleted"]
}

test "a directive with no date outlasts one with the last date there is" {
  last = "a # disable-line a until=9999-12-31"
  expect edits(["# disable-file a", last]) == []
  expect edits(["# disable-file a until=9999-12-31", last]) == ["1 deleted"]
}

test "a block that's needed on a later day keeps its closers" {
  lines = ["# save", "# disable a, b", "a # disable-line until=2027-01-08", "# enable", "# restore"]
  expect edits(lines) == ["2 [ lint: disable a]"]
}

test "a line, a block and the file each stay only if they will have a turn" {
  (last_day, expected): (Str, List<Text>) =
    each(("2027-03-01", []), ("2027-01-31", ["2 deleted", "4 deleted"]))
  lines = [
    "# disable-file a",
    "# disable a until={last_day}",
    "a # disable-line a until=2027-02-01",
    "# enable a",
  ]

  expect edits(lines) == expected
  expect problems(lines) == [1, 2].map(line => "{line}: did nothing, and can be removed")
}

test "a group stays for a later day, at both ends of its block" {
  lines = [
    "# disable ab, c",
    "a # disable-line a until=2027-02-01",
    "c # disable-line c",
    "# enable ab, c",
  ]

  expect edits(lines) == ["1 [ lint: disable ab]", "4 [ lint: enable ab]"]
  expect problems(lines) == ["1: did nothing, and can be removed"]
}

test "later days, the rules that ran and a list of lines all count together" {
  lines = ["# disable-file a, b, c", "a # disable-line a until=2027-02-01", "x # disable-line b"]
  expect edits(lines, ["a", "b"], [1]) == ["1 [ lint: disable-file a, c]"]
  expect edits(lines, ["a", "b"], [3]) == ["3 deleted"]
  expect problems(lines, ["a", "b"])
    == ["1: silenced nothing for a, b", "3: did nothing, and can be removed"]
}
