// Proves that muting some of a file's steps changes no owner, unless that owner was muted. A muted
// step keeps its index, but no longer does anything to the rule.
import ../timeline { Position, Step }
import ../specs/step_meaning {
  are_alike, depth_after, file_owner, is_about, is_idle, line_owner, responsible_on, state_after,
  steps_on, steps_taken,
}

pub spec fn is_mute(step: Step, rule: Str) -> Bool {
  step.action is :nothing or (step.action is not :save | :restore and not is_about(step, rule))
}

pub spec fn only_mutes(before: [Step], after: [Step], rule: Str) -> Bool {
  after.size == before.size and every index, step in after {
    step.start == before[index].start
      and step.lapses == before[index].lapses
      and (are_alike(step, before[index], rule) or is_mute(step, rule))
  }
}

pub spec fn only_mutes_idle(before: [Step], after: [Step], rule: Str) -> Bool {
  only_mutes(before, after, rule) and every index, step in after {
    are_alike(step, before[index], rule) or is_idle(before, index, rule)
  }
}

// An owner can change only if it was itself muted.
pub spec fn agree(after: [Step], rule: Str, was: Int?, now: Int?) -> Bool {
  now == was or (was is some(index) and after.get(index) is some(step) and is_mute(step, rule))
}

pub proof fn muting_idle_keeps_owner(
  before: [Step],
  after: [Step],
  rule: Str,
  at: Position,
  day: Int,
) {
  require only_mutes_idle(before, after, rule)
  claim agree(
    after,
    rule,
    responsible_on(before, rule, at, day),
    responsible_on(after, rule, at, day),
  )

  spec was = steps_on(before, day)
  spec now = steps_on(after, day)
  idle_stays_idle(before, rule, day)
  prove steps_taken(now, at) == steps_taken(was, at)

  lines_and_file_agree(was, now, was.size, at.line, rule)
  blocks_agree(was, now, steps_taken(was, at), rule)
}

// A step that expires is muted, which opens no block for an idle enable to end.
proof fn idle_stays_idle(steps: [Step], rule: Str, day: Int) {
  claim every index in 0..steps.size {
    if is_idle(steps, index, rule) { is_idle(steps_on(steps, day), index, rule) }
  }

  prove every index in 0..steps.size {
    if is_idle(steps, index, rule) { is_idle(steps_on(steps, day), index, rule) }
  } by {
    blocks_agree(steps, steps_on(steps, day), index, rule)
  }
}

proof fn lines_and_file_agree(before: [Step], after: [Step], count: Int, line: Int, rule: Str) {
  require only_mutes(before, after, rule) and 0 <= count <= before.size
  decreases count
  claim agree(
    after,
    rule,
    line_owner(before, count, line, rule),
    line_owner(after, count, line, rule),
  )
  claim agree(after, rule, file_owner(before, count, rule), file_owner(after, count, rule))

  if count > 0 { lines_and_file_agree(before, after, count - 1, line, rule) }
}

proof fn blocks_agree(before: [Step], after: [Step], count: Int, rule: Str) {
  require only_mutes_idle(before, after, rule) and 0 <= count <= before.size
  decreases count

  spec was = state_after(before, count, rule)
  spec now = state_after(after, count, rule)
  claim was.saved.size == depth_after(before, count) and now.saved.size == was.saved.size
  claim agree(after, rule, was.owner, now.owner)
  claim every depth in 0..was.saved.size { agree(after, rule, was.saved[depth], now.saved[depth]) }

  if count > 0 { blocks_agree(before, after, count - 1, rule) }
}

// Whether just a save and its own restore were muted, and no disable or enable is between them.
pub spec fn mutes_pair(before: [Step], after: [Step], save: Int, restore: Int, rule: Str) -> Bool {
  only_mutes(before, after, rule)
    and 0 <= save < restore < before.size
    and before[save].action is :save
    and before[restore].action is :restore
    and (every index, step in after {
      if index == save or index == restore {
        step.action is :nothing
      } else {
        are_alike(step, before[index], rule)
      }
    })
    and (every index in save + 1..restore { before[index].action is not :disable | :enable })
    and depth_after(before, restore) == depth_after(before, save) + 1
    and every count in save + 1..=restore { depth_after(before, count) > depth_after(before, save) }
}

pub proof fn muting_pair_keeps_owner(
  before: [Step],
  after: [Step],
  save: Int,
  restore: Int,
  rule: Str,
  at: Position,
  day: Int,
) {
  require mutes_pair(before, after, save, restore, rule)
  claim responsible_on(after, rule, at, day) == responsible_on(before, rule, at, day)

  spec was = steps_on(before, day)
  spec now = steps_on(after, day)
  prove every count in save..=restore { depth_after(was, count) == depth_after(before, count) }

  prove mutes_pair(was, now, save, restore, rule)
  prove steps_taken(now, at) == steps_taken(was, at)
  lines_and_file_agree(was, now, was.size, at.line, rule)
  pair_is_idle(was, now, save, restore, steps_taken(was, at), rule)
}

// Between the two, the only difference is that the current owner is saved one more time.
proof fn pair_is_idle(
  before: [Step],
  after: [Step],
  save: Int,
  restore: Int,
  count: Int,
  rule: Str,
) {
  require mutes_pair(before, after, save, restore, rule) and 0 <= count <= before.size
  decreases count

  spec was = state_after(before, count, rule)
  spec now = state_after(after, count, rule)
  claim was.owner == now.owner and was.saved.size == depth_after(before, count)
  claim was.saved.size == now.saved.size + if save < count <= restore { 1 } else { 0 }
  claim every depth, owner in was.saved { owner == (now.saved + [now.owner])[depth] }
  claim if save < count <= restore {
    every depth in depth_after(before, save)..was.saved.size { was.saved[depth] == was.owner }
  }

  if count > 0 { pair_is_idle(before, after, save, restore, count - 1, rule) }
}
