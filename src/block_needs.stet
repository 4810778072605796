// Works out what a file's blocks need of each enable, save and restore.
import ./need { Need, are_needs_of }
import ./timeline { Step, block_owners }
import ./specs/step_meaning { ends_block, is_paired }

// Returns, for each step, whether the blocks need each of its targets. They need an enable's if it
// ends the block of one of its rules, a save's, and a restore's if something was saved. A save and
// its restore always count, since removing just one would pair the other with a different partner.
internal fn needs_of_blocks(steps: [Step], rules: Set<Text>) -> List<Need> {
  claim are_needs_of(result, steps)
  claim every index, step in steps {
    every target, its_rules in step.targets {
      result[index].has(target)
        == (is_paired(steps, index)
          or any rule in rules { its_rules.value.has(rule) and ends_block(steps, index, rule) })
    }
  }

  var needs = needs_of_saves(steps)
  if steps.any(step => step.action is :enable) {
    for rule in rules {
      invariant every index, step in steps {
        every target, its_rules in step.targets {
          needs[index].has(target)
            == (is_paired(steps, index) or any done in rules {
              not _rest.has(done) and its_rules.value.has(done) and ends_block(steps, index, done)
            })
        }
      }

      mark_enables(edit needs, steps, rule)
    }
  }

  needs
}

fn needs_of_saves(steps: [Step]) -> List<Need> {
  claim are_needs_of(result, steps)
  claim every index, step in steps {
    every target in 0..step.targets.size { result[index].has(target) == is_paired(steps, index) }
  }

  var needs = List<Need>(), depth = 0
  for step in steps {
    is_needed = step.action is :save or (step.action is :restore and depth > 0)
    if is_needed {
      depth += if step.action is :save { 1 } else { -1 }
    }

    needs.push(Need.of(step, _ => is_needed))
  }

  needs
}

fn mark_enables(edit needs: [Need], steps: [Step], rule: Str) {
  proved require are_needs_of(needs, steps)
  claim are_needs_of(needs, steps)
  claim every index, step in steps {
    every target, rules in step.targets {
      needs[index].has(target)
        == ((old needs)[index].has(target)
          or (rules.value.has(rule) and ends_block(steps, index, rule)))
    }
  }

  owners = block_owners(steps, rule)
  for index, step in steps {
    if step.action is not :enable or owners[index] == owners[index + 1] { continue }
    needs[index].add_rule(step, rule)
  }
}
