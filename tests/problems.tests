import ./helpers { checked, problems }

fn unused_lines(lines: [Str]) -> List<Int> {
  file = checked(lines)
  file.report.problems
    .filter(problem => problem.kind is :unused)
    .map(problem => Int(file.scopes.directives[problem.directive].start.line))
}

test "directives that all do something have no problems" {
  expect problems(["# save", "# disable a", "a", "# enable", "b # disable-line b", "# restore"])
    == []
}

test "a directive that silences no finding is unused" {
  expect problems(["b # {each("disable-line", "disable-next-line", "disable-file")} a"])
    == ["1: did nothing, and can be removed"]
}

test "of two directives that cover the same findings, only one is unused" {
  expect unused_lines(["# disable-next-line a", "a # disable-line a"]) == [1]
  expect unused_lines(["# disable a", "# disable a", "a", "# enable a"]) == [1]
}

test "a disable that's used only after a restore is used" {
  expect unused_lines(["# disable a", "# save", "# enable", "# restore", "a", "# enable"]) == []
}

test "an enable that ends no block is unused" {
  expect unused_lines(["# disable-file a", "# enable a", "a"]) == [2]
  expect unused_lines(["# disable a", "a", "# enable b", "# enable", "# enable"]) == [3, 5]
}

test "the enable of an unused block isn't unused, as removing it alone would silence more" {
  expect unused_lines(["# disable a", "# enable a", "a"]) == [1]
}

test "a restore with nothing saved is unused" {
  expect unused_lines(["# restore", "# save", "# restore", "# restore"]) == [1, 4]
}

test "a directive that's ignored says why, and isn't also called unused" {
  expect problems([
    "a # disable until=2027-01-07",
    "a # disable emtpy, nonsense",
    "a # disable until=tomorrow",
    "a # save a",
  ])
    == [
      "1: expired after 2027-01-07",
      `2: ignored, because "emtpy" is unknown (did you mean "empty"?) and "nonsense" is unknown`,
      `3: ignored, because "tomorrow" isn't a date written as YYYY-MM-DD`,
      "4: ignored, because save and restore take no names",
    ]
}

test "a block that's never closed is reported, and silences to the end" {
  expect problems(["# disable a", "a"]) == ["1: is never closed"]
  expect problems(["# disable a"]) == ["1: did nothing, and can be removed", "1: is never closed"]
}

test "a block is open until every one of its rules is enabled" {
  expect problems(["# disable ab", "a", "# enable a"]) == ["1: is never closed"]
  expect problems(["# disable ab", "a", "# enable a", "# enable b"]) == []
}

test "another disable doesn't close a block" {
  expect problems(["# disable a", "a", "# disable a", "a"])
    == ["1: is never closed", "3: is never closed"]
}

test "a restore closes the blocks since its save, and reopens those before it" {
  expect problems(["# save", "# disable", "a", "# restore"]) == []
  expect problems(["# disable", "a", "# save", "# enable", "# restore"]) == ["1: is never closed"]
}

test "a save that's never restored is reported" {
  expect problems(["# save", "# save", "# restore"]) == ["1: is never closed"]
}

test "a misspelled enable leaves its block open, and both are reported" {
  expect problems(["# disable a", "a", "# enabel a"])
    == ["1: is never closed", `3: ignored, because "enabel" is unknown (did you mean "enable"?)`]
}

test "names that silenced nothing are listed, and a group needs just one finding" {
  expect problems(["a # disable-line c, a, b"]) == ["1: silenced nothing for c, b"]
  expect problems(["a # disable-line ab, empty"]) == ["1: silenced nothing for empty"]
  expect problems(["c # disable-line ab, c"]) == ["1: silenced nothing for ab"]
  expect problems(["a # disable-line"]) == []
}

test "each mistake is explained" {
  expect problems([
    "#",
    "# disable ,",
    "# enable until=2030-01-01",
    "# disable until=2030-01-01 until=2030-01-01",
    "# disable -- until=2030-01-01",
  ])
    == [
      "1: ignored, because it doesn't say what to do",
      "2: ignored, because it has a comma but no names",
      "3: ignored, because only a directive that disables can expire",
      "4: ignored, because it has two expiry dates",
      `5: ignored, because its expiry date has to come before the "--"`,
    ]
}

test "a directive that wasn't understood has no reason" {
  expect checked(["# disable nonsense -- why"]).scopes.directives[0].reason() is none
}

test "nothing is called unused for a rule that didn't run" {
  lines = [
    "# disable a, b",
    "x",
    "# enable a, b",
    "x # disable-line",
    "x # disable-line ab",
    "x # disable-line a",
  ]

  expect problems(lines, ["a", "zz"])
    == ["1: silenced nothing for a", "6: did nothing, and can be removed"]
  expect problems(lines, []) == []
  expect problems(lines, ["c", "b", "a", "a"]) == problems(lines)
}

test "a group in the list of rules that ran is ignored" {
  expect problems(["x # disable-line a, b", "x # disable-line ab"], ["ab"]) == []
}

test "a finding counts whether or not its rule is listed" {
  expect checked(["a # disable-line a, b"], ["b"]).report.silenced.size == 1
  expect problems(["a # disable-line ab, b"], ["b"]) == ["1: silenced nothing for b"]
}

test "a directive with no next line isn't unused if its rule didn't run" {
  expect problems(["# disable-next-line a, b"], ["a"]) == ["1: silenced nothing for a"]
}

test "the list of rules that ran excuses no other problem" {
  lines = ["# enable a", "# restore", "# disable empty", "# disable a", "# disable aa", "# save"]
  expect problems(lines, []) == [
    "1: did nothing, and can be removed",
    "2: did nothing, and can be removed",
    "3: did nothing, and can be removed",
    "4: is never closed",
    `5: ignored, because "aa" is unknown (did you mean "a"?)`,
    "6: is never closed",
  ]
}
