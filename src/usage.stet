// Finds the steps, and the names in them, that did something.
import ./directives { Directive }
import ./meaning { depth_after, is_idle, is_needed_for_blocks }
import ./timeline { Step, block_owners }

// Returns whether each step ends a block for some rule, saves, or restores something that was
// saved. A save and its restore always count, since removing just one of them would pair the other
// with a different partner.
internal fn needed_for_blocks(steps: [Step], rules: Set<Text>) -> List<Bool> {
  claim result.size == steps.size
  claim every index in 0..steps.size { result[index] == is_needed_for_blocks(steps, index, rules) }

  var is_used = List.filled(steps.size, false)
  mark_saves_and_restores(edit is_used, steps)
  if steps.any(step => step.action is :enable) {
    spec before = is_used
    for rule in rules {
      invariant is_used.size == steps.size
      invariant every index, was_used in before { is_used[index] or not was_used }
      invariant every index in 0..steps.size {
        is_used[index] == before[index] or is_needed_for_blocks(steps, index, rules)
      }

      invariant every index, step in steps {
        if step.action is :enable and not is_used[index] {
          every done in rules { _rest.has(done) or is_idle(steps, index, done) }
        }
      }

      mark_enables(edit is_used, steps, rule)
    }
  }

  is_used
}

fn mark_saves_and_restores(edit is_used: [Bool], steps: [Step]) {
  require is_used.size == steps.size
  claim every index, step in steps {
    is_used[index]
      == ((old is_used)[index]
        or step.action is :save
        or (step.action is :restore and depth_after(steps, index) > 0))
  }

  var depth = 0
  for index, step in steps {
    invariant depth == depth_after(steps, index)

    if step.action is :save {
      is_used[index] = true
      depth += 1
    } else if step.action is :restore and depth > 0 {
      is_used[index] = true
      depth -= 1
    }
  }
}

fn mark_enables(edit is_used: [Bool], steps: [Step], rule: Str) {
  require is_used.size == steps.size
  claim every index, step in steps {
    is_used[index]
      == ((old is_used)[index] or (step.action is :enable and not is_idle(steps, index, rule)))
  }

  owners = block_owners(steps, rule)
  for index, step in steps {
    if step.action is :enable and owners[index] != owners[index + 1] { is_used[index] = true }
  }
}

// Returns whether a step that disables needs each of its targets. `silenced` has the rules of the
// findings that it's responsible for. A rule that didn't run might have had some too.
internal fn needed_targets(step: Step, silenced: Set<Text>, not_run: Set<Text>) -> List<Bool> {
  step.targets.map(rules => rules.value.has_any(silenced) or rules.value.has_any(not_run))
}

// Returns a directive's names that have the wanted flag, given a flag for each of its targets.
internal fn names_flagged(directive: Directive, flags: [Bool], wanted: Bool) -> List<Text> {
  :understood(instruction) =
    directive.reading else panic("only an understood directive has targets")
  var names = List<Text>()
  for index, name in instruction.names {
    flag = flags.get(index) else panic("a step has a target for each name")
    if flag == wanted { names.push(name) }
  }

  names
}
