// What a cleanup's plan leaves of a file's steps, in the slow and plain terms that the claims use.
// None of it is compiled.
import time { Date }
import ../directives { Directive }
import ../need { are_needs_of }
import ../needs { Needs }
import ../scopes { Edit, Plan }
import ../timeline { Position, Step }
import ./step_meaning { are_alike, responsible_on }

pub spec fn is_plan_for(plan: Plan, steps: [Step]) -> Bool {
  plan.size == steps.size and every index, step in steps { plan[index].size == step.targets.size }
}

pub spec fn is_deleted(stays: [Bool]) -> Bool { stays.has(false) and not stays.has(true) }

// Whether there are edits for just the directives that lose a target, and deletions for just those
// that lose them all.
pub spec fn carries_out(edits: [Edit], plan: Plan, directives: [Directive]) -> Bool {
  plan.size == directives.size
    and (every entry in edits {
      any index, directive in directives { is_edit_for(entry, directive, plan[index]) }
    })
    and every index, directive in directives {
      not plan[index].has(false)
        or any entry in edits { is_edit_for(entry, directive, plan[index]) }
    }
}

pub spec fn is_edit_for(entry: Edit, directive: Directive, stays: [Bool]) -> Bool {
  entry.comment == directive.comment
    and stays.has(false)
    and (entry.change is :delete) == is_deleted(stays)
}

pub spec fn keeps_rule(step: Step, stays: [Bool], rule: Str) -> Bool {
  any target, rules in step.targets { stays.get(target) == true and rules.value.has(rule) }
}

// What's left of a step, as far as one rule can tell.
pub spec fn left_of(step: Step, stays: [Bool], rule: Str) -> Step {
  Step {
    start: step.start,
    action: if is_deleted(stays) { :nothing } else { step.action },
    targets: if keeps_rule(step, stays, rule) { step.targets } else { [] },
    lapses: step.lapses,
  }
}

pub spec fn left_by(plan: Plan, steps: [Step], rule: Str) -> List<Step> {
  claim result.size == steps.size
  claim every index in 0..min(steps.size, plan.size) {
    identical(result[index], left_of(steps[index], plan[index], rule))
  }

  range_list(0, steps.size).map(index => {
    if index < plan.size { left_of(steps[index], plan[index], rule) } else { steps[index] }
  })
}

// The step that's responsible for a rule at a position on a day, once a plan is carried out.
pub spec fn owner_after(plan: Plan, steps: [Step], rule: Str, at: Position, day: Int) -> Int? {
  responsible_on(left_by(plan, steps, rule), rule, at, day)
}

pub spec fn have_same_owners(before: Plan, after: Plan, steps: [Step]) -> Bool {
  every rule: Text {
    every at: Position {
      every day: Int {
        owner_after(after, steps, rule, at, day) == owner_after(before, steps, rule, at, day)
      }
    }
  }
}

pub spec fn is_left_of(left: Step, step: Step, stays: [Bool]) -> Bool {
  (stays.has(false) or identical(left, step))
    and left.lapses == step.lapses
    and every rule: Text { are_alike(left, left_of(step, stays, rule), rule) }
}

pub spec fn are_within(steps: [Step], rules: Set<Text>) -> Bool {
  every step in steps {
    every its_rules in step.targets { rules.has_all(its_rules.value) }
  }
}

// Whether a malformed or misspelled directive, or an expired disable, comes before this one.
pub spec fn follows_ignored(directives: [Directive], index: Int, today: Date) -> Bool {
  any earlier, directive in directives {
    earlier < index
      and not directive.is_in_force(today)
      and not (directive.reading is :understood(instruction) and instruction.verb != :disable)
  }
}

// An editable directive that disables keeps just its targets that are in use, or have a rule that
// didn't run.
pub spec fn trims_disables(
  plan: Plan,
  directives: [Directive],
  steps: [Step],
  needs: Needs,
  editable: [Bool],
) -> Bool {
  is_plan_for(plan, steps)
    and editable.size == steps.size
    and directives.size == steps.size
    and are_needs_of(needs.by_findings, steps)
    and every index, step in steps {
      if editable[index] and directives[index].disables() {
        every target, rules in step.targets {
          plan[index][target]
            == (needs.by_findings[index].has(target)
              or any rule in rules.value { needs.not_run.has(rule) })
        }
      }
    }
}

// On each day, where a rule was on, it still is. Where it was off, it's still off by the same step,
// if that step has it in a target that's in use, or it didn't run.
pub spec fn spares_owners(plan: Plan, steps: [Step], needs: Needs) -> Bool {
  are_needs_of(needs.by_findings, steps) and every rule: Text {
    every at: Position {
      every day: Int {
        owner_after(plan, steps, rule, at, day) == responsible_on(steps, rule, at, day)
          or (responsible_on(steps, rule, at, day) is some(owner)
            and not needs.by_findings[owner].has_rule(steps[owner], rule)
            and not needs.not_run.has(rule))
      }
    }
  }
}

// How many saves are waiting for a restore after the first `count` steps, of those that are left.
pub spec fn depth_left(plan: Plan, steps: [Step], count: Int) -> Int {
  decreases count
  claim result >= 0

  if count <= 0 or count > steps.size or count > plan.size { return 0 }
  depth = depth_left(plan, steps, count - 1)
  if is_deleted(plan[count - 1]) { return depth }
  match steps[count - 1].action {
    :save => depth + 1
    :restore if depth > 0 => depth - 1
    else => depth
  }
}

// Whether a save is left, and up to `end` it's still open, with no disable or enable left after it.
pub spec fn is_idle_save(save: Int, plan: Plan, steps: [Step], end: Int) -> Bool {
  is_plan_for(plan, steps)
    and 0 <= save < end <= steps.size
    and steps[save].action is :save
    and not is_deleted(plan[save])
    and (every index in save + 1..end {
      is_deleted(plan[index]) or steps[index].action is not :disable | :enable
    })
    and every count in save + 1..=end {
      depth_left(plan, steps, count) > depth_left(plan, steps, save)
    }
}

// Whether these are the innermost saves that are open at `end`, in order, and each is idle.
pub spec fn are_idle_saves(saves: [Size], plan: Plan, steps: [Step], end: Int) -> Bool {
  every depth, save in saves {
    is_idle_save(save, plan, steps, end)
      and (every outer in 0..depth { saves[outer] < save })
      and depth_left(plan, steps, end) == depth_left(plan, steps, save) + saves.size - depth
  }
}
