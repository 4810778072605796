// What a cleanup's plan leaves of a file's steps, in the slow and plain terms that the claims use.
// None of it is compiled.
import time { Date }
import ../directives { Directive }
import ../finding_needs { Needs }
import ../need { are_needs_of }
import ../plan { Fate, Plan }
import ../scopes { Edit }
import ../timeline { Position, Step }
import ./step_meaning { are_alike, responsible_on }

// An ignored directive has no targets and is always locked. A trimmed one keeps some, but not all.
pub spec fn is_fate_for(fate: Fate, step: Step) -> Bool {
  match fate {
    :locked => true
    :untouched | :deleted => not step.targets.is_empty()
    :trimmed(need) => need is :partly_needed(_) and need.is_of(step)
  }
}

pub spec fn is_plan_for(plan: Plan, steps: [Step]) -> Bool {
  plan.size == steps.size and every index, step in steps { is_fate_for(plan[index], step) }
}

pub spec fn is_start_for(plan: Plan, steps: [Step]) -> Bool {
  is_plan_for(plan, steps) and every fate in plan { not fate.is_edited() }
}

pub spec fn keeps_locks(before: Plan, after: Plan) -> Bool {
  after.size == before.size
    and every index, fate in before { (after[index] is :locked) == (fate is :locked) }
}

pub spec fn keeps_target(fate: Fate, target: Int) -> Bool {
  match fate {
    :locked | :untouched => true
    :trimmed(need) => need is :partly_needed(flags) and flags.get(target) == true
    :deleted => false
  }
}

// Whether there are edits for just the directives that lose a target, and deletions for just those
// that lose them all.
pub spec fn carries_out(edits: [Edit], plan: Plan, directives: [Directive]) -> Bool {
  plan.size == directives.size
    and (every entry in edits {
      any index, directive in directives { is_edit_for(entry, directive, plan[index]) }
    })
    and every index, directive in directives {
      not plan[index].is_edited()
        or any entry in edits { is_edit_for(entry, directive, plan[index]) }
    }
}

pub spec fn is_edit_for(entry: Edit, directive: Directive, fate: Fate) -> Bool {
  entry.comment == directive.comment
    and fate.is_edited()
    and (entry.change is :delete) == (fate is :deleted)
}

pub spec fn keeps_rule(step: Step, fate: Fate, rule: Str) -> Bool {
  any target, rules in step.targets { keeps_target(fate, target) and rules.value.has(rule) }
}

// What's left of a step, as far as one rule can tell.
pub spec fn left_of(step: Step, fate: Fate, rule: Str) -> Step {
  Step {
    start: step.start,
    action: if fate is :deleted { :nothing } else { step.action },
    targets: if keeps_rule(step, fate, rule) { step.targets } else { [] },
    lapses: step.lapses,
  }
}

pub spec fn left_by(plan: Plan, steps: [Step], rule: Str) -> List<Step> {
  claim result.size == steps.size
  claim every index in 0..min(steps.size, plan.size) {
    identical(result[index], left_of(steps[index], plan[index], rule))
  }

  range_list(0, steps.size).map(index => {
    if index < plan.size { left_of(steps[index], plan[index], rule) } else { steps[index] }
  })
}

// The step that's responsible for a rule at a position on a day, once a plan is carried out.
pub spec fn owner_after(plan: Plan, steps: [Step], rule: Str, at: Position, day: Int) -> Int? {
  responsible_on(left_by(plan, steps, rule), rule, at, day)
}

pub spec fn have_same_owners(before: Plan, after: Plan, steps: [Step]) -> Bool {
  every rule: Text {
    every at: Position {
      every day: Int {
        owner_after(after, steps, rule, at, day) == owner_after(before, steps, rule, at, day)
      }
    }
  }
}

pub spec fn is_left_of(left: Step, step: Step, fate: Fate) -> Bool {
  (fate.is_edited() or identical(left, step))
    and left.lapses == step.lapses
    and every rule: Text { are_alike(left, left_of(step, fate, rule), rule) }
}

pub spec fn are_within(steps: [Step], rules: Set<Text>) -> Bool {
  every step in steps {
    every its_rules in step.targets { rules.has_all(its_rules.value) }
  }
}

// Whether a malformed or misspelled directive, or an expired disable, comes before this one.
pub spec fn follows_ignored(directives: [Directive], index: Int, today: Date) -> Bool {
  any earlier, directive in directives {
    earlier < index
      and not directive.is_in_force(today)
      and not (directive.reading is :understood(instruction) and instruction.verb != :disable)
  }
}

// Unless it starts out locked, a step that disables keeps just its targets that a finding needs, or
// that have a rule that didn't run.
pub spec fn trims_disables(start: Plan, plan: Plan, steps: [Step], needs: Needs) -> Bool {
  start.size == steps.size
    and is_plan_for(plan, steps)
    and are_needs_of(needs.by_findings, steps)
    and every index, step in steps {
      if start[index] is not :locked and step.action is not :enable | :save | :restore {
        every target, rules in step.targets {
          keeps_target(plan[index], target)
            == (needs.by_findings[index].has(target)
              or any rule in rules.value { needs.not_run.has(rule) })
        }
      }
    }
}

// On each day, where a rule was on, it still is. Where it was off, it's still off by the same step,
// if that step has it in a target that a finding needs, or it didn't run.
pub spec fn spares_owners(plan: Plan, steps: [Step], needs: Needs) -> Bool {
  are_needs_of(needs.by_findings, steps) and every rule: Text {
    every at: Position {
      every day: Int {
        owner_after(plan, steps, rule, at, day) == responsible_on(steps, rule, at, day)
          or (responsible_on(steps, rule, at, day) is some(owner)
            and not needs.by_findings[owner].has_rule(steps[owner], rule)
            and not needs.not_run.has(rule))
      }
    }
  }
}

// How many saves are waiting for a restore after the first `count` steps, of those that are left.
pub spec fn depth_left(plan: Plan, steps: [Step], count: Int) -> Int {
  decreases count
  claim result >= 0

  if count <= 0 or count > steps.size or count > plan.size { return 0 }
  depth = depth_left(plan, steps, count - 1)
  if plan[count - 1] is :deleted { return depth }
  match steps[count - 1].action {
    :save => depth + 1
    :restore if depth > 0 => depth - 1
    else => depth
  }
}

// Whether a save is left, and up to `end` it's still open, with no disable or enable left after it.
pub spec fn is_idle_save(save: Int, plan: Plan, steps: [Step], end: Int) -> Bool {
  is_plan_for(plan, steps)
    and 0 <= save < end <= steps.size
    and steps[save].action is :save
    and plan[save] is not :deleted
    and (every index in save + 1..end {
      plan[index] is :deleted or steps[index].action is not :disable | :enable
    })
    and every count in save + 1..=end {
      depth_left(plan, steps, count) > depth_left(plan, steps, save)
    }
}

// Whether these are the innermost saves that are open at `end`, in order, and each is idle.
pub spec fn are_idle_saves(saves: [Size], plan: Plan, steps: [Step], end: Int) -> Bool {
  every depth, save in saves {
    is_idle_save(save, plan, steps, end)
      and (every outer in 0..depth { saves[outer] < save })
      and depth_left(plan, steps, end) == depth_left(plan, steps, save) + saves.size - depth
  }
}
