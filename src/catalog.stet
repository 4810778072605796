// The rules and groups that a tool has, and what each name in a directive stands for.
import ./suggest { likely_meant }

// A set is shared, so that a directive that names a large group doesn't copy it.
pub type RuleSet = Frozen<Set<Text>>

// A name that stands for several rules.
pub data Group { name: Text, rules: List<Text> }

// Why a tool's rules and groups were refused.
pub type SetupError = unwritable_name(Text) | name_taken(Text) | unknown_member(Text)

pub SetupError is Shown {
  fn text(self) -> Text {
    match self {
      :unwritable_name(name) => "a directive couldn't name \"{name}\""
      :name_taken(name) => "the group \"{name}\" has the name of a rule or of another group"
      :unknown_member(name) => "a group lists \"{name}\", which isn't a rule"
    }
  }
}

pub const name_separators = ascii_set(", \t\n\r\u{c}")
pub const expiry_marker = "until="

// Whether a word is the "--" that comes before a directive's reason. More dashes are allowed.
pub fn is_reason_marker(word: Str) -> Bool { word.size >= 2 and word.bytes.all(c => c == '-') }

fn is_writable(name: Str) -> Bool {
  not name.is_empty()
    and name.find_in(name_separators) is none
    and not name.starts_with(expiry_marker)
    and not is_reason_marker(name)
}

pub type Catalog { pub readonly all_rules: RuleSet, meanings: Map<Text, RuleSet> }
  claim every _, rules in @meanings { @all_rules.value.has_all(rules.value) }

pub fn Catalog.new(rules: [Text], groups: [Group]) -> Catalog {
  all_rules = Set.of(rules)
  var meanings = Map<Text, RuleSet>()
  for rule in all_rules {
    if not is_writable(rule) { fail SetupError.unwritable_name(rule) }
    meanings[rule] = Frozen.of(Set.of([rule]))
  }

  for group in groups {
    if not is_writable(group.name) { fail SetupError.unwritable_name(group.name) }
    if meanings.has(group.name) { fail SetupError.name_taken(group.name) }
    for rule in group.rules {
      if not all_rules.has(rule) { fail SetupError.unknown_member(rule) }
    }

    meanings[group.name] = Frozen.of(Set.of(group.rules))
  }

  Catalog { all_rules: Frozen.of(all_rules), meanings }
}

// Returns the rules that a rule's or a group's name stands for, or none if the name is unknown.
pub fn Catalog.rules_named(self, name: Str) -> RuleSet? { @meanings.get(name) }

// Returns the name that was probably meant by an unknown one.
pub fn Catalog.suggestion(self, typed: Str) -> Text? {
  var names = List<Str>()
  for name, _ in @meanings { names.push(name) }
  likely_meant(typed, names)
}
