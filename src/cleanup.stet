// Decides what a cleanup leaves of each directive, and turns that into edits to the comments.
import time { Date }
import ./catalog { RuleSet }
import ./directives { Directive, has_expired }
import ./syntax { with_only_names }
import ./timeline { Step }
import ./usage { names_flagged, needed_for_blocks }
import ./lemmas/cleanup_stages {
  deleting_pair_keeps_outer_saves, deleting_pair_keeps_owners, trimming_closers_keeps_owners,
  trimming_disables_spares_owners,
}
import ./specs/directive_meaning { has_shape_of }
import ./specs/plan_meaning {
  are_idle_saves, are_within, follows_ignored, have_same_owners, is_deleted, is_left_of,
  is_plan_for, spares_owners, trims_disables,
}

// `rewrite` has a comment's whole new text, without its markers.
pub type Change = delete | rewrite(Text)

// `comment` is an index among the comments that were passed in.
pub data Edit { comment: Size, change: Change }

// For each step, whether each of its targets stays. A directive in force has a target for each
// name, or just one if it has no names, and goes when they all do. An ignored one has none to lose.
pub type Plan = List<List<Bool>>

// `in_use` says, for each step, which targets have a finding that it's responsible for, today or on
// a later day. A step that isn't `editable` keeps all its targets, and the others are judged with
// it still in place.
internal fn plan_cleanup(
  directives: [Directive],
  steps: [Step],
  today: Date,
  rules: Set<Text>,
  in_use: Plan,
  not_run: Set<Text>,
  editable: [Bool],
) -> Plan {
  proved require directives.size == steps.size and is_plan_for(in_use, steps)
  proved require editable.size == steps.size
  proved require every index, step in steps { has_shape_of(step, directives[index], today) }
  proved require are_within(steps, rules)
  claim is_plan_for(result, steps)
  claim trims_disables(result, directives, steps, in_use, not_run, editable)
  claim spares_owners(result, steps, in_use, not_run)
  claim every index, stays in result { editable[index] or not stays.has(false) }
  claim every index, directive in directives {
    if follows_ignored(directives, index, today) and not directive.disables() {
      not result[index].has(false)
    }
  }

  end = directives.find_where(directive => may_need_closers(directive, today)) else steps.size
  var plan = trim_disables(directives, steps, in_use, not_run, editable)
  proof trimming_disables_spares_owners(plan, directives, steps, today, in_use, not_run, editable)
  trim_closers(edit plan, steps, rules, editable, end)
  delete_idle_pairs(edit plan, steps, editable, end)
  plan
}

// Whether a directive is ignored, but might open a block or a save once it's mended or renewed.
fn may_need_closers(directive: Directive, today: Date) -> Bool {
  match directive.reading {
    :malformed(_) | :misspelled(_) => true
    :understood(instruction) => instruction.verb == :disable and has_expired(instruction, today)
  }
}

// Leaves an editable directive that disables with the targets that it needs, and any other with all
// it has.
fn trim_disables(
  directives: [Directive],
  steps: [Step],
  in_use: Plan,
  not_run: Set<Text>,
  editable: [Bool],
) -> Plan {
  proved require directives.size == steps.size and is_plan_for(in_use, steps)
  proved require editable.size == steps.size
  claim is_plan_for(result, steps)
  claim trims_disables(result, directives, steps, in_use, not_run, editable)
  claim every index, directive in directives {
    (editable[index] and directive.disables()) or not result[index].has(false)
  }

  List.filled_by(steps.size, index => {
    if editable[index] and directives[index].disables() {
      List.filled_by(steps[index].targets.size, target => {
        in_use[index][target] or steps[index].targets[target].value.has_any(not_run)
      })
    } else {
      List.filled(steps[index].targets.size, true)
    }
  })
}

// Leaves each editable enable and restore before `end` with the targets that the blocks still need.
fn trim_closers(edit plan: Plan, steps: [Step], rules: Set<Text>, editable: [Bool], end: Size) {
  proved require is_plan_for(plan, steps) and end <= steps.size and are_within(steps, rules)
  proved require editable.size == steps.size
  proved require every index, step in steps {
    if step.action is :enable | :restore { not plan[index].has(false) }
  }

  claim is_plan_for(plan, steps)
  claim every index, step in steps {
    (index < end and editable[index] and step.action is :enable | :restore)
      or plan[index] == (old plan)[index]
  }

  claim have_same_owners(old plan, plan, steps)

  left = steps_left(steps, plan)
  needed = needed_for_blocks(left, rules)
  for index in 0..end {
    if editable[index] and steps[index].action is :enable | :restore { plan[index] = needed[index] }
  }

  proof trimming_closers_keeps_owners(old plan, plan, steps, left, rules)
}

// Deletes each save and its restore, among the steps before `end`, if both are editable and no
// disable or enable is left between them. Deleting just one would give the other a new partner.
fn delete_idle_pairs(edit plan: Plan, steps: [Step], editable: [Bool], end: Size) {
  proved require is_plan_for(plan, steps) and end <= steps.size and editable.size == steps.size
  proved require every step in steps {
    step.action is :nothing
      or (not step.targets.is_empty()
        and (step.action is not :save | :restore or step.targets.size == 1))
  }

  claim is_plan_for(plan, steps)
  claim every index, step in steps {
    (index < end and editable[index] and step.action is :save | :restore)
      or plan[index] == (old plan)[index]
  }

  claim have_same_owners(old plan, plan, steps)

  var idle_saves = List<Size>()
  for index in 0..end {
    invariant is_plan_for(plan, steps)
    invariant are_idle_saves(idle_saves, plan, steps, index)

    // No pair that's been deleted so far has changed who's responsible anywhere.
    invariant have_same_owners(old plan, plan, steps)

    if not plan[index].has(true) { continue }
    match steps[index].action {
      :save => idle_saves.push(index)
      :disable | :enable => idle_saves.clear()
      :restore => if idle_saves.pop() is some(save) and editable[save] and editable[index] {
        spec before = plan
        plan[save] = [false]
        plan[index] = [false]
        proof deleting_pair_keeps_owners(before, plan, steps, save, index)
        proof deleting_pair_keeps_outer_saves(before, plan, steps, idle_saves, save, index)
      }
      :nothing | :silence_line(_) | :silence_file => {}
    }
  }
}

// A step that goes is left as one that does nothing, so that the others keep their indexes.
fn steps_left(steps: [Step], plan: Plan) -> List<Step> {
  proved require is_plan_for(plan, steps)
  claim result.size == steps.size
  claim every index, step in steps { is_left_of(result[index], step, plan[index]) }

  List.filled_by(steps.size, index => step_left(steps[index], plan[index]))
}

fn step_left(step: Step, stays: [Bool]) -> Step {
  proved require stays.size == step.targets.size
  claim is_left_of(result, step, stays)

  if not stays.has(false) { return step }

  var targets = List<RuleSet>()
  for index, rules in step.targets {
    if stays[index] { targets.push(rules) }
  }

  action = if stays.has(true) { step.action } else { :nothing }
  Step { start: step.start, action, targets, lapses: step.lapses }
}

// Returns none if the directive's comment stays as it is.
internal fn change_for(directive: Directive, stays: [Bool], text: Str, prefix: Str) -> Change? {
  claim (result is not none) == stays.has(false)
  claim (result is some(:delete)) == is_deleted(stays)

  if not stays.has(false) { return none }
  if not stays.has(true) { return :delete }
  :rewrite(with_only_names(text, prefix, names_flagged(directive, stays, true)))
}
