// What a directive's words ask for, in the slow and plain terms that the claims use. None of it is
// compiled, and it shares nothing with the code that turns a directive into a step.
import time { Date }
import ../catalog { Catalog, RuleSet }
import ../directives { Directive }
import ../timeline { Action, Line, Step, end_of_time }
import ./step_meaning { is_about }

// Whether a step has the position, the action, the rules and the date that a directive asks for.
pub spec fn is_step_for(
  step: Step,
  directive: Directive,
  catalog: Catalog,
  content: [Line],
  today: Date,
) -> Bool {
  step.start == directive.start
    and if directive.is_in_force(today) {
      asks_for(directive, step.action, content)
        and every rule: Text { is_about(step, rule) == names_rule(directive, catalog, rule) }
        and directive.reading is :understood(instruction)
        and are_targets_for(step.targets, instruction.names, catalog)
        and step.lapses == (instruction.expiry.map(last => last.day_number() + 1) else end_of_time)
    } else {
      step.action is :nothing and step.targets.is_empty()
    }
}

pub spec fn asks_for(directive: Directive, action: Action, content: [Line]) -> Bool {
  directive.reading is :understood(instruction) and match instruction.verb {
    :disable_line => action is :silence_line(line) and line == directive.start.line
    :disable_next_line => silences_next_line(action, directive.last_line, content)
    :disable_file => action is :silence_file
    :disable => action is :disable
    :enable => action is :enable
    :save => action is :save
    :restore => action is :restore
  }
}

// The next line is the first with content after the comment's last, if there is one.
pub spec fn silences_next_line(action: Action, last_line: Int, content: [Line]) -> Bool {
  if action is :silence_line(next) {
    next > last_line
      and content.has(next)
      and every line in content { line <= last_line or line >= next }
  } else {
    action is :nothing and every line in content { line <= last_line }
  }
}

// With no names, a directive is about every rule that the tool has.
pub spec fn names_rule(directive: Directive, catalog: Catalog, rule: Str) -> Bool {
  directive.reading is :understood(instruction)
    and if instruction.names.is_empty() {
      catalog.has_rule(rule)
    } else {
      any name in instruction.names { catalog.stands_for(name, rule) }
    }
}

// There's a target for each name, with that name's rules, or just one if there are no names.
pub spec fn are_targets_for(targets: [RuleSet], names: [Text], catalog: Catalog) -> Bool {
  targets.size == max(names.size, 1) and every index, name in names {
    every rule: Text {
      targets[index].value.has(rule) == catalog.stands_for(name, rule)
    }
  }
}

// What can be said of a directive's step without the catalog or the content lines.
pub spec fn has_shape_of(step: Step, directive: Directive, today: Date) -> Bool {
  if directive.is_in_force(today) and directive.reading is :understood(instruction) {
    step.targets.size == max(instruction.names.size, 1) and match instruction.verb {
      :disable_line | :disable_next_line | :disable_file =>
        step.action is :silence_line(_) | :silence_file | :nothing
      :disable => step.action is :disable
      :enable => step.action is :enable
      :save => step.action is :save and step.targets.size == 1
      :restore => step.action is :restore and step.targets.size == 1
    }
  } else {
    step.action is :nothing and step.targets.is_empty()
  }
}
