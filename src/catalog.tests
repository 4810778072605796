fn sample() -> Catalog {
  Catalog.new(["no-tabs", "max-length"], [Group { name: "style", rules: ["no-tabs"] }])
}

test "a name stands for its rule, or for its group's rules" {
  expect sample().rules_named("max-length")?.value == Set<Text>.of(["max-length"])
  expect sample().rules_named("style")?.value == Set<Text>.of(["no-tabs"])
  expect sample().rules_named("Style") is none
}

test "a near miss gets a suggestion" {
  expect sample().suggestion("no-tab") == "no-tabs"
  expect sample().suggestion("stlye") == "style"
  expect sample().suggestion("indentation") is none
}

test "a name that no directive could spell is refused" {
  name: Text = each("", "a b", "a,b", "a\n", "--", "---", "until=x")
  expect Catalog.new([name], []) fails SetupError.unwritable_name(name)
  expect Catalog.new([], [Group { name, rules: [] }]) fails SetupError.unwritable_name(name)
}

test "a name has one meaning" {
  group = Group { name: "g", rules: [] }
  expect Catalog.new(["g"], [group]) fails :name_taken("g")
  expect Catalog.new([], [group, group]) fails :name_taken("g")
  expect Catalog.new(["a", "a"], []).all_rules.value.size == 1
}

test "a group holds only rules" {
  inner = Group { name: "inner", rules: ["a"] }
  expect Catalog.new([], [inner]) fails :unknown_member("a")
  expect Catalog.new(
    ["a"],
    [inner, Group { name: "outer", rules: ["inner"] }],
  ) fails :unknown_member("inner")
}

test "a refusal says which name is at fault" {
  expect "{SetupError.unwritable_name("a b")}" == `a directive couldn't name "a b"`
  expect "{SetupError.name_taken("g")}"
    == `the group "g" has the name of a rule or of another group`
  expect "{SetupError.unknown_member("x")}" == `a group lists "x", which isn't a rule`
}
