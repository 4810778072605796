// Decides what a cleanup leaves of each directive, and turns that into edits to the comments.
import time { Date }
import ./catalog { RuleSet }
import ./directives { Directive, has_expired }
import ./syntax { with_only_names }
import ./timeline { Step }
import ./usage { names_flagged, needed_for_blocks, needed_targets }
import ./wording { has_shape_of }

// `rewrite` has a comment's whole new text, without its markers.
pub type Change = delete | rewrite(Text)

// `comment` is an index among the comments that were passed in.
pub data Edit { comment: Size, change: Change }

// For each step, whether each of its targets stays. A directive in force has a target for each
// name, or just one if it has no names, and goes when they all do. An ignored one has none to lose.
pub type Plan = List<List<Bool>>

pub spec fn is_plan_for(plan: Plan, steps: [Step]) -> Bool {
  plan.size == steps.size and every index, step in steps { plan[index].size == step.targets.size }
}

// `silenced` has, for each step, the rules of the findings that it's responsible for.
internal fn plan_cleanup(
  directives: [Directive],
  steps: [Step],
  today: Date,
  rules: Set<Text>,
  silenced: [Set<Text>],
  not_run: Set<Text>,
) -> Plan {
  proved require directives.size == steps.size and silenced.size == steps.size
  proved require every index, step in steps { has_shape_of(step, directives[index], today) }
  claim is_plan_for(result, steps)

  var plan = steps.map(step => List.filled(step.targets.size, true))
  for index, directive in directives {
    if directive.disables() {
      plan[index] = needed_targets(steps[index], silenced[index], not_run)
    }
  }

  end = directives.find_where(directive => may_need_closers(directive, today)) else steps.size
  needed = needed_for_blocks(steps_left(steps, plan), rules)
  for index in 0..end {
    if steps[index].action is :enable | :restore { plan[index] = needed[index] }
  }

  delete_idle_pairs(edit plan, steps, end)
  plan
}

// Deletes each save and its restore, among the steps before `end`, if no disable or enable is left
// between them.
fn delete_idle_pairs(edit plan: Plan, steps: [Step], end: Size) {
  proved require is_plan_for(plan, steps) and end <= steps.size
  proved require every step in steps {
    step.action is not :save | :restore or step.targets.size == 1
  }

  claim is_plan_for(plan, steps)

  var idle_saves = List<Size>()
  for index in 0..end {
    if not plan[index].has(true) { continue }
    match steps[index].action {
      :save => idle_saves.push(index)
      :disable | :enable => idle_saves.clear()
      :restore => if idle_saves.pop() is some(save) {
        plan[save] = [false]
        plan[index] = [false]
      }
      :nothing | :silence_line(_) | :silence_file => {}
    }
  }
}

// Whether a directive is ignored, but might open a block or a save once it's mended or renewed.
fn may_need_closers(directive: Directive, today: Date) -> Bool {
  match directive.reading {
    :malformed(_) | :misspelled(_) => true
    :understood(instruction) => instruction.verb == :disable and has_expired(instruction, today)
  }
}

// A step that goes is left as one that does nothing, so that the others keep their indexes.
fn steps_left(steps: [Step], plan: Plan) -> List<Step> {
  proved require is_plan_for(plan, steps)

  List.filled_by(steps.size, index => step_left(steps[index], plan[index]))
}

fn step_left(step: Step, stays: [Bool]) -> Step {
  proved require stays.size == step.targets.size

  if not stays.has(false) { return step }

  var targets = List<RuleSet>()
  for index, rules in step.targets {
    if stays[index] { targets.push(rules) }
  }

  Step { start: step.start, action: if stays.has(true) { step.action } else { :nothing }, targets }
}

// Returns none if the directive's comment stays as it is.
internal fn change_for(directive: Directive, stays: [Bool], text: Str, prefix: Str) -> Change? {
  if not stays.has(false) { return none }
  if not stays.has(true) { return :delete }
  :rewrite(with_only_names(text, prefix, names_flagged(directive, stays, true)))
}
