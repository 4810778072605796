// Finds the steps, and the names in them, that did something.
import ./directives { Directive }
import ./meaning { depth_after, is_idle, is_needed_for_blocks }
import ./timeline { Step, block_owners }

// A step is used if it owns a finding, ends a block for some rule, saves, or restores something
// that was saved. A save and its restore always count, since removing just one of them would pair
// the other with a different partner.
internal fn used_steps(steps: [Step], rules: Set<Text>, owners: [Size?]) -> List<Bool> {
  proved require every owner in owners {
    if owner is some(index) { index < steps.size }
  }

  claim result.size == steps.size
  claim every index in 0..steps.size {
    result[index] == (owners.has(index) or is_needed_for_blocks(steps, index, rules))
  }

  var is_used = List.filled(steps.size, false)
  for done, owner in owners {
    invariant every index in 0..steps.size { is_used[index] == owners[..done].has(index) }

    if owner is some(index) { is_used[index] = true }
  }

  mark_saves_and_restores(edit is_used, steps)
  if steps.any(step => step.action is :enable) {
    spec before = is_used
    for rule in rules {
      invariant is_used.size == steps.size
      invariant every index, was_used in before { is_used[index] or not was_used }
      invariant every index in 0..steps.size {
        is_used[index] == before[index] or is_needed_for_blocks(steps, index, rules)
      }

      invariant every index, step in steps {
        if step.action is :enable and not is_used[index] {
          every done in rules { _rest.has(done) or is_idle(steps, index, done) }
        }
      }

      mark_enables(edit is_used, steps, rule)
    }
  }

  is_used
}

fn mark_saves_and_restores(edit is_used: [Bool], steps: [Step]) {
  require is_used.size == steps.size
  claim every index, step in steps {
    is_used[index]
      == ((old is_used)[index]
        or step.action is :save
        or (step.action is :restore and depth_after(steps, index) > 0))
  }

  var depth = 0
  for index, step in steps {
    invariant depth == depth_after(steps, index)

    if step.action is :save {
      is_used[index] = true
      depth += 1
    } else if step.action is :restore and depth > 0 {
      is_used[index] = true
      depth -= 1
    }
  }
}

fn mark_enables(edit is_used: [Bool], steps: [Step], rule: Str) {
  require is_used.size == steps.size
  claim every index, step in steps {
    is_used[index]
      == ((old is_used)[index] or (step.action is :enable and not is_idle(steps, index, rule)))
  }

  owners = block_owners(steps, rule)
  for index, step in steps {
    if step.action is :enable and owners[index] != owners[index + 1] { is_used[index] = true }
  }
}

// Returns the names in a directive that stand for none of the rules whose findings it silenced.
internal fn unused_names(directive: Directive, step: Step, silenced: Set<Text>) -> List<Text> {
  :understood(instruction) = directive.reading else panic("only an understood directive silences")
  var unused = List<Text>()
  for index, name in instruction.names {
    rules = step.targets.get(index) else panic("a step has a target for each name")
    if not rules.value.has_any(silenced) { unused.push(name) }
  }

  unused
}
