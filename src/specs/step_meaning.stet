// What a file's steps mean, in the slow and plain terms that the claims use. None of it is
// compiled.
import ../timeline { Position, Step }

pub spec fn is_about(step: Step, rule: Str) -> Bool {
  any rules in step.targets { rules.value.has(rule) }
}

pub spec fn are_alike(a: Step, b: Step, rule: Str) -> Bool {
  a.start == b.start and a.action == b.action and is_about(a, rule) == is_about(b, rule)
}

// For one rule, the disable that's in force, and those that each open save will bring back.
pub spec data State { owner: Int?, saved: List<Int?> }

pub spec fn is_none_or_disable(steps: [Step], count: Int, rule: Str, owner: Int?) -> Bool {
  if owner is some(index) {
    0 <= index < count
      and index < steps.size
      and steps[index].action is :disable
      and is_about(steps[index], rule)
  } else {
    true
  }
}

pub spec fn state_after(steps: [Step], count: Int, rule: Str) -> State {
  decreases count
  claim is_none_or_disable(steps, count, rule, result.owner)
  claim every owner in result.saved { is_none_or_disable(steps, count, rule, owner) }

  if count <= 0 or count > steps.size { return State { owner: none, saved: [] } }
  before = state_after(steps, count - 1, rule)
  step = steps[count - 1]
  depth = before.saved.size
  match step.action {
    :disable if is_about(step, rule) => State { owner: count - 1, saved: before.saved }
    :enable if is_about(step, rule) => State { owner: none, saved: before.saved }
    :save => State { owner: before.owner, saved: before.saved + [before.owner] }
    :restore if depth > 0 => State {
      owner: before.saved[depth - 1],
      saved: before.saved[..depth - 1],
    }
    else => before
  }
}

pub spec fn silences_line(step: Step, line: Int, rule: Str) -> Bool {
  step.action is :silence_line(silenced) and silenced == line and is_about(step, rule)
}

pub spec fn silences_file(step: Step, rule: Str) -> Bool {
  step.action is :silence_file and is_about(step, rule)
}

// The last of the first `count` steps that silences the rule on this line.
pub spec fn line_owner(steps: [Step], count: Int, line: Int, rule: Str) -> Int? {
  decreases count
  claim if result is some(index) {
    0 <= index < count <= steps.size and silences_line(steps[index], line, rule)
  }

  if count <= 0 or count > steps.size { return none }
  if silences_line(steps[count - 1], line, rule) { return count - 1 }
  line_owner(steps, count - 1, line, rule)
}

// The last of the first `count` steps that silences the rule in the whole file.
pub spec fn file_owner(steps: [Step], count: Int, rule: Str) -> Int? {
  decreases count
  claim if result is some(index) {
    0 <= index < count <= steps.size and silences_file(steps[index], rule)
  }

  if count <= 0 or count > steps.size { return none }
  if silences_file(steps[count - 1], rule) { return count - 1 }
  file_owner(steps, count - 1, rule)
}

pub spec fn is_in_order(steps: [Step]) -> Bool {
  every j in 0..steps.size {
    every i in 0..j { steps[i].start <= steps[j].start }
  }
}

// How many steps come at or before a position.
pub spec fn steps_taken(steps: [Step], at: Position) -> Int {
  steps.find_where(step => step.start > at) else steps.size
}

// Whether a step could be to blame for a finding, whatever the other steps do.
pub spec fn reaches(step: Step, rule: Str, at: Position) -> Bool {
  is_about(step, rule) and match step.action {
    :silence_line(line) => line == at.line
    :silence_file => true
    :disable => step.start <= at
    :nothing | :enable | :save | :restore => false
  }
}

// The step that's responsible for silencing a rule at a position.
pub spec fn responsible(steps: [Step], rule: Str, at: Position) -> Int? {
  claim if result is some(index) { 0 <= index < steps.size and reaches(steps[index], rule, at) }

  line_owner(steps, steps.size, at.line, rule)
    else state_after(steps, steps_taken(steps, at), rule).owner
    else file_owner(steps, steps.size, rule)
}

// What a step is on a day. Only one that disables can expire.
pub spec fn step_on(step: Step, day: Int) -> Step {
  if day < step.lapses or step.action is :enable | :save | :restore { return step }
  Step { start: step.start, action: :nothing, targets: [], lapses: step.lapses }
}

pub spec fn steps_on(steps: [Step], day: Int) -> List<Step> {
  claim result.size == steps.size
  claim every index in 0..steps.size { identical(result[index], step_on(steps[index], day)) }

  steps.map(step => step_on(step, day))
}

pub spec fn responsible_on(steps: [Step], rule: Str, at: Position, day: Int) -> Int? {
  claim if result is some(index) {
    0 <= index < steps.size and reaches(steps[index], rule, at) and day < steps[index].lapses
  }

  responsible(steps_on(steps, day), rule, at)
}

// The step of the same kind that one takes over from.
pub spec fn fallback(steps: [Step], index: Int, rule: Str) -> Int? {
  claim if result is some(earlier) { 0 <= earlier < index }

  step = try steps.get(index)
  match step.action {
    :silence_line(line) if is_about(step, rule) => line_owner(steps, index, line, rule)
    :silence_file if is_about(step, rule) => file_owner(steps, index, rule)
    :disable => state_after(steps, index, rule).owner
    else => none
  }
}

pub spec fn are_fallbacks(fallbacks: [Size?], steps: [Step], rule: Str) -> Bool {
  fallbacks.size == steps.size
    and every index, earlier in fallbacks { earlier == fallback(steps, index, rule) }
}

// How many saves are waiting for a restore after the first `count` steps.
pub spec fn depth_after(steps: [Step], count: Int) -> Int {
  decreases count
  claim result >= 0

  if count <= 0 or count > steps.size { return 0 }
  depth = depth_after(steps, count - 1)
  action = steps[count - 1].action
  if action is :save {
    depth + 1
  } else if action is :restore and depth > 0 {
    depth - 1
  } else {
    depth
  }
}

// Whether a step leaves a rule's state alone, unless that's by silencing the rule itself.
pub spec fn is_idle(steps: [Step], index: Int, rule: Str) -> Bool {
  0 <= index < steps.size and match steps[index].action {
    :save => false
    :restore => depth_after(steps, index) == 0
    :enable => not is_about(steps[index], rule) or state_after(steps, index, rule).owner is none
    :nothing | :silence_line(_) | :silence_file | :disable => true
  }
}

// Whether a step saves, or restores something that was saved.
pub spec fn is_paired(steps: [Step], index: Int) -> Bool {
  steps.get(index) is some(step)
    and (step.action is :save or (step.action is :restore and depth_after(steps, index) > 0))
}

pub spec fn ends_block(steps: [Step], index: Int, rule: Str) -> Bool {
  steps.get(index) is some(step) and step.action is :enable and not is_idle(steps, index, rule)
}

// Whether a step saves, restores something that was saved, or ends some rule's block.
pub spec fn is_needed_for_blocks(steps: [Step], index: Int, rules: Set<Text>) -> Bool {
  0 <= index < steps.size and match steps[index].action {
    :save => true
    :restore => depth_after(steps, index) > 0
    :enable => any rule in rules { not is_idle(steps, index, rule) }
    :nothing | :silence_line(_) | :silence_file | :disable => false
  }
}
