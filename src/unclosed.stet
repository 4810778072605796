// Finds the blocks and saves that are still open at the end of a file.
import ./timeline { Step }
import ./specs/step_meaning { is_about, state_after }

// A disable is closed once each of its rules has been enabled again, or a restore has undone it.
// Another disable doesn't close it.
internal fn unclosed_steps(steps: [Step]) -> Set<Size> {
  claim every index in result {
    index < steps.size and steps[index].action is :save | :disable
  }

  claim every rule: Text {
    if state_after(steps, steps.size, rule).owner is some(index) { result.has(index) }
  }

  var unclosed = Set<Size>(), enabled_later = Set<Text>()
  outside = outside_restores(steps)
  for place, index in reverse outside {
    invariant every rule in enabled_later {
      any later in place..outside.size { enables(steps, outside[later], rule) }
    }

    invariant every rule: Text {
      every done in place..outside.size {
        if state_after(steps, steps.size, rule).owner == outside[done] {
          unclosed.has(outside[done])
        }
      }
    }

    step = steps[index]
    match step.action {
      :save => unclosed.add(index)
      :enable => for rules in step.targets { enabled_later.add_all(rules.value) }
      :disable => if step.targets.any(rules => not enabled_later.has_all(rules.value)) {
        unclosed.add(index)
      }
      :restore | :nothing | :silence_line(_) | :silence_file => {}
    }
  }

  unclosed
}

spec fn enables(steps: [Step], index: Int, rule: Str) -> Bool {
  steps.get(index) is some(step) and step.action is :enable and is_about(step, rule)
}

// Whether a block's disable is among the first `count` of `outside`, with no enable after it.
spec fn is_left_open(steps: [Step], outside: [Size], count: Int, rule: Str, owner: Int?) -> Bool {
  0 <= count <= outside.size
    and if owner is some(index) {
      (any place in 0..count { outside[place] == index }) and every place in 0..count {
        outside[place] <= index or not enables(steps, outside[place], rule)
      }
    } else {
      true
    }
}

// Returns the indexes that are left when each save is dropped with all the steps up to its restore.
fn outside_restores(steps: [Step]) -> List<Size> {
  claim every j, index in result {
    index < steps.size and every i in 0..j { result[i] < index }
  }

  claim every rule: Text {
    is_left_open(steps, result, result.size, rule, state_after(steps, steps.size, rule).owner)
  }

  var outside = List<Size>(), sizes_at_saves = List<Size>()
  for index, step in steps {
    invariant every j, done in outside {
      done < index and every i in 0..j { outside[i] < done }
    }

    invariant every j, size in sizes_at_saves {
      size <= outside.size and every i in 0..j { sizes_at_saves[i] <= size }
    }

    invariant every rule: Text {
      state_after(steps, index, rule).saved.size == sizes_at_saves.size
    }

    invariant every rule: Text {
      is_left_open(steps, outside, outside.size, rule, state_after(steps, index, rule).owner)
    }

    invariant every rule: Text {
      every depth, size in sizes_at_saves {
        is_left_open(steps, outside, size, rule, state_after(steps, index, rule).saved[depth])
      }
    }

    if step.action is :save { sizes_at_saves.push(outside.size) }
    outside.push(index)
    if step.action is :restore and sizes_at_saves.pop() is some(size) { outside.truncate(size) }
  }

  outside
}
