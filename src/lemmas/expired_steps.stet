// Proves that a later day's owner is found by following the steps' fallbacks past the expired ones.
import ../timeline { Position, Step }
import ../specs/step_meaning {
  are_fallbacks, file_owner, line_owner, responsible_on, state_after, steps_on, steps_taken,
}

// A step's heir on a day is the first that still works, of itself and those that it falls back on.
pub spec fn heir(steps: [Step], fallbacks: [Size?], index: Int, day: Int) -> Int? {
  decreases index
  claim if result is some(found) {
    0 <= found <= index < steps.size and day < steps[found].lapses
  }

  if not 0 <= index < min(steps.size, fallbacks.size) { return none }
  if day < steps[index].lapses { return index }
  if fallbacks[index] is some(next) and next < index {
    heir(steps, fallbacks, next, day)
  } else {
    none
  }
}

pub spec fn heir_of(steps: [Step], fallbacks: [Size?], owner: Int?, day: Int) -> Int? {
  if owner is some(index) { heir(steps, fallbacks, index, day) } else { none }
}

pub proof fn heirs_take_over(steps: [Step], fallbacks: [Size?], rule: Str, at: Position, day: Int) {
  require are_fallbacks(fallbacks, steps, rule)

  spec line = line_owner(steps, steps.size, at.line, rule)
  spec block = state_after(steps, steps_taken(steps, at), rule).owner
  spec file = file_owner(steps, steps.size, rule)
  claim responsible_on(steps, rule, at, day)
    == (heir_of(steps, fallbacks, line, day)
      else heir_of(steps, fallbacks, block, day)
      else heir_of(steps, fallbacks, file, day))

  prove steps_taken(steps_on(steps, day), at) == steps_taken(steps, at)
  lines_and_file_pass_on(steps, fallbacks, rule, steps.size, at.line, day)
  blocks_pass_on(steps, fallbacks, rule, steps_taken(steps, at), day)
}

proof fn lines_and_file_pass_on(
  steps: [Step],
  fallbacks: [Size?],
  rule: Str,
  count: Int,
  line: Int,
  day: Int,
) {
  require are_fallbacks(fallbacks, steps, rule) and 0 <= count <= steps.size
  decreases count
  claim line_owner(steps_on(steps, day), count, line, rule)
    == heir_of(steps, fallbacks, line_owner(steps, count, line, rule), day)
  claim file_owner(steps_on(steps, day), count, rule)
    == heir_of(steps, fallbacks, file_owner(steps, count, rule), day)

  if count > 0 {
    lines_and_file_pass_on(steps, fallbacks, rule, count - 1, line, day)
  }
}

proof fn blocks_pass_on(steps: [Step], fallbacks: [Size?], rule: Str, count: Int, day: Int) {
  require are_fallbacks(fallbacks, steps, rule) and 0 <= count <= steps.size
  decreases count

  spec was = state_after(steps, count, rule)
  spec now = state_after(steps_on(steps, day), count, rule)
  claim now.owner == heir_of(steps, fallbacks, was.owner, day) and now.saved.size == was.saved.size
  claim every depth in 0..was.saved.size {
    now.saved[depth] == heir_of(steps, fallbacks, was.saved[depth], day)
  }

  if count > 0 { blocks_pass_on(steps, fallbacks, rule, count - 1, day) }
}
