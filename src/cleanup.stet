// Decides what a cleanup leaves of each directive, and turns that into edits to the comments.
import ./directives { Directive }
import ./syntax { with_only_names }
import ./timeline { Step }
import ./usage { names_flagged, needed_targets }

// `rewrite` has a comment's whole new text, without its markers.
pub type Change = delete | rewrite(Text)

// `comment` is an index among the comments that were passed in.
pub data Edit { comment: Size, change: Change }

// For each step, whether each of its targets stays. A directive in force has a target for each
// name, or just one if it has no names, and goes when they all do. An ignored one has none to lose.
pub type Plan = List<List<Bool>>

// `silenced` has, for each step, the rules of the findings that it's responsible for.
internal fn plan_cleanup(
  directives: [Directive],
  steps: [Step],
  silenced: [Set<Text>],
  not_run: Set<Text>,
) -> Plan {
  var plan = steps.map(step => List.filled(step.targets.size, true))
  for index, directive in directives {
    if directive.disables() {
      plan[index] = needed_targets(steps[index], silenced[index], not_run)
    }
  }

  plan
}

// Returns none if the directive's comment stays as it is.
internal fn change_for(directive: Directive, stays: [Bool], text: Str, prefix: Str) -> Change? {
  if not stays.has(false) { return none }
  if not stays.has(true) { return :delete }
  :rewrite(with_only_names(text, prefix, names_flagged(directive, stays, true)))
}
