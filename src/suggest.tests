test "each kind of slip counts as one" {
  typed = each("sve", "saave", "sove", "svae")
  expect distance(typed.char_list(), "save".char_list()) == 1
}

expect distance("kitten".char_list(), "sitting".char_list()) == 3
expect distance("".char_list(), "abc".char_list()) == 3

test "the closest word wins, and then the first" {
  expect likely_meant("no-tabz", ["no-taps", "no-tabs", "no-taby"]) == "no-tabs"
  expect likely_meant("RÈGLE", ["règle"]) == "règle"
}

test "a distant word isn't suggested" {
  expect likely_meant(each("", "x", "sole", "restaurant"), ["y", "save", "restore"]) is none
  expect likely_meant("save".repeat(100_000), ["save"]) is none
}
