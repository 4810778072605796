// Says which of one step's targets are needed. A directive in force has a target for each name, or
// just one if it has no names.
import ./directives { Directive }
import ./timeline { Step }

// `partly_needed` has a flag for each target. Most steps have one target, and so take no list.
pub type Need = unneeded | partly_needed(List<Bool>) | needed

pub fn Need.has(self, target: Int) -> Bool {
  match self {
    :unneeded => false
    :partly_needed(flags) => flags.get(target) else panic("a step has a target for each name")
    :needed => true
  }
}

// Whether the case is the right one for the step's targets.
pub spec fn Need.is_of(self, step: Step) -> Bool {
  match self {
    :unneeded => true
    :partly_needed(flags) =>
      flags.size == step.targets.size and flags.has(true) and flags.has(false)
    :needed => not step.targets.is_empty()
  }
}

pub spec fn Need.has_rule(self, step: Step, rule: Str) -> Bool {
  @is_of(step) and any target, rules in step.targets { @has(target) and rules.value.has(rule) }
}

pub spec fn are_needs_of(needs: [Need], steps: [Step]) -> Bool {
  needs.size == steps.size and every index, step in steps { needs[index].is_of(step) }
}

internal fn Need.of(step: Step, is_needed: pure fn(Size) -> Bool) -> Need {
  claim result.is_of(step)
  claim every target in 0..step.targets.size { result.has(target) == is_needed(target) }

  if step.targets.size == 1 {
    return if is_needed(0) { :needed } else { :unneeded }
  }

  flags = List.filled_by(step.targets.size, target => is_needed(target))
  if not flags.has(true) { return :unneeded }
  if flags.has(false) { :partly_needed(flags) } else { :needed }
}

// Marks each target that has the rule as needed.
internal fn Need.add_rule(edit self, step: Step, rule: Str) {
  proved require @is_of(step)
  claim @is_of(step)
  claim every target, rules in step.targets {
    @has(target) == ((old self).has(target) or rules.value.has(rule))
  }

  match edit self {
    :unneeded => self = Need.of(step, target => step.targets[target].value.has(rule))
    :partly_needed(flags) => {
      flag_targets(edit flags, step, rule)
      if not flags.has(false) { self = :needed }
    }
    :needed => {}
  }
}

fn flag_targets(edit flags: [Bool], step: Step, rule: Str) {
  proved require flags.size == step.targets.size
  claim every target, rules in step.targets {
    flags[target] == ((old flags)[target] or rules.value.has(rule))
  }

  for target, rules in step.targets {
    if not flags[target] and rules.value.has(rule) { flags[target] = true }
  }
}

internal fn Need.needed_names(self, directive: Directive) -> List<Text> {
  names_where(directive, target => @has(target))
}

internal fn Need.unneeded_names(self, directive: Directive) -> List<Text> {
  names_where(directive, target => not @has(target))
}

fn names_where(directive: Directive, is_wanted: fn(Int) -> Bool) -> List<Text> {
  :understood(instruction) =
    directive.reading else panic("only an understood directive has targets")

  var names = List<Text>()
  for target, name in instruction.names {
    if is_wanted(target) { names.push(name) }
  }

  names
}
