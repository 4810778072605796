// Finds the steps, and the names in them, that did something.
import ./directives { Directive }
import ./timeline { Step, block_owners }
import ./specs/step_meaning { ends_block, is_paired }

// Returns, for each step, whether the blocks need each of its targets. They need an enable's if it
// ends the block of one of its rules, a save's, and a restore's if something was saved. A save and
// its restore always count, since removing just one would pair the other with a different partner.
internal fn needed_for_blocks(steps: [Step], rules: Set<Text>) -> List<List<Bool>> {
  claim result.size == steps.size
  claim every index, step in steps { result[index].size == step.targets.size }
  claim every index, step in steps {
    every target, its_rules in step.targets {
      result[index][target]
        == (is_paired(steps, index)
          or any rule in rules { its_rules.value.has(rule) and ends_block(steps, index, rule) })
    }
  }

  var needed = needed_for_saves(steps)
  if steps.any(step => step.action is :enable) {
    for rule in rules {
      invariant needed.size == steps.size
      invariant every index, step in steps { needed[index].size == step.targets.size }
      invariant every index, step in steps {
        every target, its_rules in step.targets {
          needed[index][target]
            == (is_paired(steps, index) or any done in rules {
              not _rest.has(done) and its_rules.value.has(done) and ends_block(steps, index, done)
            })
        }
      }

      mark_enables(edit needed, steps, rule)
    }
  }

  needed
}

fn needed_for_saves(steps: [Step]) -> List<List<Bool>> {
  claim result.size == steps.size
  claim every index, step in steps {
    result[index].size == step.targets.size
      and every is_needed in result[index] { is_needed == is_paired(steps, index) }
  }

  var needed = List<List<Bool>>(), depth = 0
  for step in steps {
    is_needed = step.action is :save or (step.action is :restore and depth > 0)
    if is_needed {
      depth += if step.action is :save { 1 } else { -1 }
    }

    needed.push(List.filled(step.targets.size, is_needed))
  }

  needed
}

fn mark_enables(edit needed: [List<Bool>], steps: [Step], rule: Str) {
  proved require needed.size == steps.size
  proved require every index, step in steps { needed[index].size == step.targets.size }
  claim every index, step in steps { needed[index].size == step.targets.size }
  claim every index, step in steps {
    every target, rules in step.targets {
      needed[index][target]
        == ((old needed)[index][target]
          or (rules.value.has(rule) and ends_block(steps, index, rule)))
    }
  }

  owners = block_owners(steps, rule)
  for index, step in steps {
    invariant every other, its_step in steps {
      every target, rules in its_step.targets {
        needed[other][target]
          == ((old needed)[other][target]
            or (other < index and rules.value.has(rule) and ends_block(steps, other, rule)))
      }
    }

    if step.action is not :enable or owners[index] == owners[index + 1] { continue }
    mark_targets(edit needed[index], step, rule)
  }
}

internal fn mark_targets(edit needed: [Bool], step: Step, rule: Str) {
  proved require needed.size == step.targets.size
  claim every target, rules in step.targets {
    needed[target] == ((old needed)[target] or rules.value.has(rule))
  }

  for target, rules in step.targets {
    if not needed[target] and rules.value.has(rule) { needed[target] = true }
  }
}

// Returns whether a step that disables needs each of its targets. `silenced` has the rules of the
// findings that it's responsible for. A rule that didn't run might have had some too.
internal fn needed_targets(step: Step, silenced: Set<Text>, not_run: Set<Text>) -> List<Bool> {
  claim result.size == step.targets.size
  claim every target, rules in step.targets {
    result[target] == any rule in rules.value { silenced.has(rule) or not_run.has(rule) }
  }

  step.targets.map(rules => rules.value.has_any(silenced) or rules.value.has_any(not_run))
}

// Returns the names that have the wanted flag, given a flag for each of a directive's targets.
internal fn names_flagged(directive: Directive, flags: [Bool], wanted: Bool) -> List<Text> {
  :understood(instruction) =
    directive.reading else panic("only an understood directive has targets")

  var names = List<Text>()
  for index, name in instruction.names {
    flag = flags.get(index) else panic("a step has a target for each name")
    if flag == wanted { names.push(name) }
  }

  names
}
