// A cleanup keeps what a finding will need once other directives have expired.
import ./helpers { edits, problems }

test "a lasting directive stays behind one that will expire, though a report calls it unused" {
  lines = ["# disable-file a -- generated", "a # disable-line a until=2027-01-08"]
  expect edits(lines) == []
  expect problems(lines) == ["1: did nothing, and can be removed"]
}

test "a directive with a date stays only if it outlasts the one that's responsible" {
  today_only = "a # disable-line a until=2027-01-08"
  expect edits(["# disable-file a, b until=2027-01-09", today_only])
    == ["1 [ lint: disable-file a until=2027-01-09]"]
  expect edits(["# disable-file a until=2027-01-08", today_only]) == ["1 deleted"]
}

test "each block that will have its turn stays" {
  lines = [
    "# disable a",
    "# disable a until=2027-03-01",
    "# disable a until=2027-02-01",
    "# disable a until=2027-02-15",
    "a",
    "# enable a",
  ]

  expect edits(lines) == ["3 deleted"]
}

test "a directive with no date outlasts one with the last date there is" {
  last = "a # disable-line a until=9999-12-31"
  expect edits(["# disable-file a", last]) == []
  expect edits(["# disable-file a until=9999-12-31", last]) == ["1 deleted"]
}

test "a block that's kept for a later day keeps its closers" {
  lines = ["# save", "# disable a, b", "a # disable-line until=2027-01-08", "# enable", "# restore"]
  expect edits(lines) == ["2 [ lint: disable a]"]
}
