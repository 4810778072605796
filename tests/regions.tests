import suppressions { Comment, Region }
import ./helpers { at, checked, parser, today }

test "a block's region is exact to the column" {
  scopes = checked(["x # disable ab", "", "xyz # enable a"]).scopes
  expect scopes.regions("a") == [Region { start: at(1, 3), end: at(3, 5), directive: 0 }]
  expect scopes.regions("b") == [Region { start: at(1, 3), end: none, directive: 0 }]
  expect scopes.regions("c") == []
}

test "a narrower directive splits a wider one's region" {
  expect checked(["# disable-next-line", "x", "# disable-file"]).scopes.regions("a") == [
    Region { start: at(1, 1), end: at(2, 1), directive: 1 },
    Region { start: at(2, 1), end: at(3, 1), directive: 0 },
    Region { start: at(3, 1), end: none, directive: 1 },
  ]
}

test "a directive that changes nothing doesn't split a region" {
  expect checked(["# disable a", "# save", "# enable b", "# restore", "# enable"]).scopes
      .regions("a")
    == [Region { start: at(1, 1), end: at(5, 1), directive: 0 }]
}

test "a group or an unknown name has no regions to ask for" {
  expect checked(["# disable"]).scopes.regions(each("ab", "other")) is none
}

test "the last possible line can be silenced" {
  last = Int.max_value()
  scopes =
    parser().parse([Comment { text: "lint: disable-line", start: at(last, last) }], [], today)
  expect scopes.regions("a") == [Region { start: at(last, 1), end: none, directive: 0 }]
}
