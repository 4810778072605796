// Proves that each of a cleanup's three stages leaves the same steps responsible for the findings.
import ../finding_needs { Needs }
import ../findings { Finding }
import ../plan { Fate, Plan }
import ../scopes { Scopes }
import ../timeline { Position, Step }
import ../specs/plan_meaning {
  are_idle_saves, are_within, depth_left, have_same_owners, is_fate_for, is_idle_save, is_left_of,
  is_plan_for, keeps_locks, keeps_target, left_by, left_of, owner_after, spares_owners,
  trims_disables,
}
import ../specs/step_meaning {
  are_alike, depth_after, ends_block, is_about, is_idle, is_paired, responsible_on,
}
import ./muted_steps { is_mute, muting_idle_keeps_owner, muting_pair_keeps_owner, only_mutes_idle }

pub proof fn trimming_disables_spares_owners(start: Plan, plan: Plan, steps: [Step], needs: Needs) {
  require keeps_locks(start, plan) and trims_disables(start, plan, steps, needs)
  require every index, step in steps {
    step.action is not :enable | :save | :restore or not plan[index].is_edited()
  }

  claim spares_owners(plan, steps, needs)

  prove every rule: Text {
    every at: Position {
      every day: Int {
        owner_after(plan, steps, rule, at, day) == responsible_on(steps, rule, at, day)
          or (responsible_on(steps, rule, at, day) is some(owner)
            and not needs.by_findings[owner].has_rule(steps[owner], rule)
            and not needs.not_run.has(rule))
      }
    }
  } by {
    // Only the steps that disable have lost targets, and those always count as idle.
    prove only_mutes_idle(steps, left_by(plan, steps, rule), rule)
    muting_idle_keeps_owner(steps, left_by(plan, steps, rule), rule, at, day)
  }
}

// Whether an enable or a restore keeps just the targets that the blocks need.
spec fn keeps_needed(fate: Fate, steps: [Step], index: Int, rules: Set<Text>) -> Bool {
  steps.get(index) is some(step)
    and step.action is :enable | :restore
    and is_fate_for(fate, step)
    and every target, its_rules in step.targets {
      keeps_target(fate, target)
        == (is_paired(steps, index)
          or any rule in rules { its_rules.value.has(rule) and ends_block(steps, index, rule) })
    }
}

pub proof fn trimming_closers_keeps_owners(
  before: Plan,
  after: Plan,
  steps: [Step],
  left: [Step],
  rules: Set<Text>,
) {
  require is_plan_for(before, steps) and is_plan_for(after, steps) and are_within(steps, rules)
  require left.size == steps.size
  require every index, step in steps { is_left_of(left[index], step, before[index]) }
  require every index, step in steps {
    after[index] == before[index]
      or (identical(left[index], step) and keeps_needed(after[index], left, index, rules))
  }

  claim have_same_owners(before, after, steps)

  prove every rule: Text {
    every at: Position {
      every day: Int {
        owner_after(after, steps, rule, at, day) == owner_after(before, steps, rule, at, day)
      }
    }
  } by {
    prove every index in 0..steps.size {
      spec now = left_of(steps[index], after[index], rule)
      are_alike(now, left[index], rule) or (is_mute(now, rule) and is_idle(left, index, rule))
    } by {
      if after[index] != before[index] {
        only_idle_closer_is_muted(after[index], left, index, rules, rule)
      }
    }

    muting_idle_keeps_owner(left_by(before, steps, rule), left, rule, at, day)
    muting_idle_keeps_owner(left, left_by(after, steps, rule), rule, at, day)
  }
}

proof fn only_idle_closer_is_muted(
  fate: Fate,
  steps: [Step],
  index: Int,
  rules: Set<Text>,
  rule: Str,
) {
  require keeps_needed(fate, steps, index, rules)
  require every its_rules in steps[index].targets { rules.has_all(its_rules.value) }

  spec now = left_of(steps[index], fate, rule)
  claim are_alike(now, steps[index], rule) or (is_mute(now, rule) and is_idle(steps, index, rule))
}

// Whether just an idle save and its own restore were deleted.
spec fn deletes_pair(before: Plan, after: Plan, steps: [Step], save: Int, restore: Int) -> Bool {
  is_idle_save(save, before, steps, restore)
    and is_plan_for(after, steps)
    and restore < steps.size
    and steps[restore].action is :restore
    and depth_left(before, steps, restore) == depth_left(before, steps, save) + 1
    and every index in 0..steps.size {
      if index == save or index == restore {
        after[index] is :deleted and before[index] is not :deleted
      } else {
        identical(after[index], before[index])
      }
    }
}

pub proof fn deleting_pair_keeps_outer_saves(
  before: Plan,
  after: Plan,
  steps: [Step],
  outer: [Size],
  save: Size,
  restore: Int,
) {
  require deletes_pair(before, after, steps, save, restore)
  require are_idle_saves(outer + [save], before, steps, restore)
  claim are_idle_saves(outer, after, steps, restore + 1)

  // Only the steps inside the pair get shallower, and each is still deeper than the outer saves.
  prove every count in 0..=restore + 1 {
    depth_left(after, steps, count)
      == depth_left(before, steps, count) - if save < count <= restore { 1 } else { 0 }
  }
}

pub proof fn deleting_pair_keeps_owners(
  before: Plan,
  after: Plan,
  steps: [Step],
  save: Int,
  restore: Int,
) {
  require deletes_pair(before, after, steps, save, restore)
  claim have_same_owners(before, after, steps)

  prove every rule: Text {
    every at: Position {
      every day: Int {
        owner_after(after, steps, rule, at, day) == owner_after(before, steps, rule, at, day)
      }
    }
  } by {
    prove every count in save..=restore {
      depth_left(before, steps, count) == depth_after(left_by(before, steps, rule), count)
    }

    muting_pair_keeps_owner(
      left_by(before, steps, rule),
      left_by(after, steps, rule),
      save,
      restore,
      rule,
      at,
      day,
    )
  }
}

pub proof fn is_deleted_unless_needed(
  scopes: Scopes,
  index: Int,
  fate: Fate,
  findings: [Finding],
  rules_run: [Text]?,
) {
  require scopes.steps.get(index) is some(step)
    and step.action is not :enable | :save | :restore
    and is_fate_for(fate, step)
    and not step.targets.is_empty()
    and every target, rules in step.targets {
      keeps_target(fate, target) == any rule in rules.value {
        scopes.will_silence(index, rule, findings) or scopes.didnt_run(rule, rules_run)
      }
    }

  claim (fate is :deleted) != scopes.is_ever_needed(index, findings, rules_run)

  prove (fate is not :deleted) == any rule in scopes.rules.value {
    is_about(scopes.steps[index], rule)
      and (scopes.will_silence(index, rule, findings) or scopes.didnt_run(rule, rules_run))
  }
}
