// The rules and groups that a tool has, and what each name in a directive stands for.
import ./suggest { likely_meant }

// A set is shared, so that a directive that names a large group doesn't copy it.
pub type RuleSet = Frozen<Set<Text>>

// A name that stands for several rules.
pub data Group { name: Text, rules: List<Text> }

// Why a tool's rules and groups were refused.
pub type SetupError = unwritable_name(Text) | name_taken(Text) | unknown_member(Text)

pub SetupError is Shown {
  fn text(self) -> Text {
    match self {
      :unwritable_name(name) => "a directive couldn't name \"{name}\""
      :name_taken(name) => "the group \"{name}\" has the name of a rule or of another group"
      :unknown_member(name) => "a group lists \"{name}\", which isn't a rule"
    }
  }
}

pub const expiry_marker = "until="

pub fn is_name_separator(c: Char) -> Bool { c == ',' or c.is_space() }

// Whether a word is the "--" that comes before a directive's reason. More dashes are allowed.
pub fn is_reason_marker(word: Str) -> Bool { word.size >= 2 and word.bytes.all(c => c == '-') }

fn is_writable(name: Str) -> Bool {
  not name.is_empty()
    and not name.chars.any(is_name_separator)
    and not name.starts_with(expiry_marker)
    and not is_reason_marker(name)
}

pub type Catalog { pub readonly all_rules: RuleSet, meanings: Map<Text, RuleSet> }
  claim every _, rules in @meanings { @all_rules.value.has_all(rules.value) }

pub spec fn Catalog.has_rule(self, rule: Str) -> Bool { @all_rules.value.has(rule) }
pub spec fn Catalog.has_name(self, name: Str) -> Bool { @meanings.has(name) }

pub spec fn Catalog.stands_for(self, name: Str, rule: Str) -> Bool {
  @meanings.get(name) is some(rules) and rules.value.has(rule)
}

// A rule's name stands for that rule, a group's for its members, and there are no other names.
pub spec fn Catalog.is_of(self, rules: [Text], groups: [Group]) -> Bool {
  (every rule: Text { @has_rule(rule) == rules.has(rule) })
    and (every name, _ in @meanings {
      rules.has(name) or any group in groups { group.name == name }
    })
    and (every rule in rules { means_itself(@meanings, rule) })
    and every group in groups { means_members(@meanings, group) }
}

spec fn means_itself(meanings: Map<Text, RuleSet>, name: Str) -> Bool {
  meanings.get(name) is some(rules) and every rule: Text { rules.value.has(rule) == (rule == name) }
}

spec fn means_members(meanings: Map<Text, RuleSet>, group: Group) -> Bool {
  meanings.get(group.name) is some(rules)
    and every rule: Text { rules.value.has(rule) == group.rules.has(rule) }
}

// Each name can be written, each group's is its own, and groups hold only rules.
pub spec fn is_valid_setup(rules: [Text], groups: [Group]) -> Bool {
  (every rule in rules { is_writable(rule) }) and every index, group in groups {
    is_writable(group.name)
      and not rules.has(group.name)
      and (every earlier in 0..index { groups[earlier].name != group.name })
      and every rule in group.rules { rules.has(rule) }
  }
}

pub fn Catalog.new(rules: [Text], groups: [Group]) -> Catalog {
  claim succeeds == is_valid_setup(rules, groups)
  claim if succeeds { result.is_of(rules, groups) }

  all_rules = Set.of(rules)
  var meanings = Map<Text, RuleSet>()
  for rule in all_rules {
    invariant every name, _ in meanings { all_rules.has(name) }
    invariant every _, members in meanings { all_rules.has_all(members.value) }
    invariant every name in all_rules { _rest.has(name) or means_itself(meanings, name) }

    if not is_writable(rule) { fail SetupError.unwritable_name(rule) }
    meanings[rule] = Frozen.of(Set.of([rule]))
  }

  for done, group in groups {
    invariant every name, _ in meanings {
      all_rules.has(name) or any index in 0..done { groups[index].name == name }
    }

    invariant every _, members in meanings { all_rules.has_all(members.value) }
    invariant every name in all_rules { means_itself(meanings, name) }
    invariant every index in 0..done { means_members(meanings, groups[index]) }

    if not is_writable(group.name) { fail SetupError.unwritable_name(group.name) }
    if meanings.has(group.name) { fail SetupError.name_taken(group.name) }
    for rule in group.rules {
      if not all_rules.has(rule) { fail SetupError.unknown_member(rule) }
    }

    meanings[group.name] = Frozen.of(Set.of(group.rules))
  }

  Catalog { all_rules: Frozen.of(all_rules), meanings }
}

// Returns the rules that a rule's or a group's name stands for, or none if the name is unknown.
pub fn Catalog.rules_named(self, name: Str) -> RuleSet? {
  claim (result is not none) == @has_name(name)
  claim if result is some(rules) {
    every rule: Text { rules.value.has(rule) == @stands_for(name, rule) }
  }

  @meanings.get(name)
}

// Returns the name that was probably meant by an unknown one.
pub fn Catalog.suggestion(self, typed: Str) -> Text? {
  var names = List<Str>()
  for name, _ in @meanings { names.push(name) }
  likely_meant(typed, names)
}
