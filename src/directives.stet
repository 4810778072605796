// Turns a file's comments into directives, and each directive into the step that it takes.
import time { Date }
import ./catalog { Catalog, RuleSet }
import ./syntax { Instruction, Reading, read_comment }
import ./timeline { Action, Line, Position, Step, end_of_time }
import ./specs/directive_meaning { are_targets_for, is_step_for, silences_next_line }

// The text leaves out markers such as "//". Only a comment of several lines needs a last line.
pub data Comment { text: Text, start: Position, last_line: Line? = none }
  where (last_line else start.line) >= start.line

// A comment that's meant as a directive. `comment` is its index among those that were passed in.
pub data Directive { comment: Size, start: Position, last_line: Line, reading: Reading }

pub fn Directive.reason(self) -> Text? {
  if @reading is :understood(instruction) { instruction.reason } else { none }
}

// Whether it was understood as any of the four verbs that disable.
internal fn Directive.disables(self) -> Bool {
  @reading is :understood(instruction)
    and instruction.verb is :disable_line | :disable_next_line | :disable_file | :disable
}

// Whether it has no names, and a verb that's an everyday word.
internal fn Directive.is_plain_word(self) -> Bool {
  @reading is :understood(instruction)
    and instruction.verb is :disable | :enable | :save | :restore
    and instruction.names.is_empty()
}

// Whether a directive was understood, and its last day hasn't passed.
pub spec fn Directive.is_in_force(self, today: Date) -> Bool {
  @reading is :understood(instruction) and today <= (instruction.expiry else today)
}

// Directives at the same position act in the order that their comments were passed in.
pub spec fn are_in_order(directives: [Directive]) -> Bool {
  every j, later in directives {
    every i in 0..j {
      directives[i].start < later.start
        or (directives[i].start == later.start and directives[i].comment < later.comment)
    }
  }
}

// Whether the directives are just the comments that `read_comment` takes for directives, each with
// its own comment's reading and lines.
pub spec fn are_read_from(
  directives: [Directive],
  comments: [Comment],
  prefix: Str,
  catalog: Catalog,
) -> Bool {
  (every directive in directives { is_read_from(directive, comments, prefix, catalog) })
    and every index, comment in comments {
      is_prose(comment, prefix, catalog)
        or any directive in directives { directive.comment == index }
    }
}

pub spec fn is_prose(comment: Comment, prefix: Str, catalog: Catalog) -> Bool {
  read_comment(comment.text, prefix, catalog) is none
}

pub spec fn is_read_from(
  directive: Directive,
  comments: [Comment],
  prefix: Str,
  catalog: Catalog,
) -> Bool {
  comments.get(directive.comment) is some(comment)
    and directive.start == comment.start
    and directive.last_line == (comment.last_line else comment.start.line)
    and read_comment(comment.text, prefix, catalog) is some(reading)
    and identical(directive.reading, reading)
}

internal fn find_directives(comments: [Comment], prefix: Str, catalog: Catalog) -> List<Directive> {
  claim are_in_order(result)
  claim are_read_from(result, comments, prefix, catalog)

  var directives = List<Directive>()
  for index, comment in comments {
    invariant every directive in directives {
      directive.comment < index and is_read_from(directive, comments, prefix, catalog)
    }

    invariant every j, later in directives {
      every i in 0..j { directives[i].comment < later.comment }
    }

    invariant every done in 0..index {
      is_prose(comments[done], prefix, catalog)
        or any directive in directives { directive.comment == done }
    }

    reading = read_comment(comment.text, prefix, catalog) else continue
    last_line = comment.last_line else comment.start.line
    directives.push(Directive { comment: index, start: comment.start, last_line, reading })
  }

  directives.sort_by(directive => directive.start)
  directives
}

// A directive still works on its expiry date.
internal fn has_expired(instruction: Instruction, today: Date) -> Bool {
  instruction.expiry is some(last_day) and last_day < today
}

internal fn step_for(directive: Directive, catalog: Catalog, content: [Line], today: Date) -> Step {
  proved require content.is_sorted()
  claim is_step_for(result, directive, catalog, content, today)
  claim result.start == directive.start
  claim directive.is_in_force(today) or result.action is :nothing
  claim every rules in result.targets { catalog.all_rules.value.has_all(rules.value) }

  start = directive.start
  if directive.reading is :understood(instruction) and not has_expired(instruction, today) {
    action: Action = match instruction.verb {
      :disable_line => :silence_line(start.line)
      :disable_next_line => silence_line_after(directive.last_line, content)
      :disable_file => :silence_file
      :disable => :disable
      :enable => :enable
      :save => :save
      :restore => :restore
    }

    lapses = if instruction.expiry is some(last_day) {
      last_day.day_number() + 1
    } else {
      end_of_time
    }

    return Step { start, action, targets: targets_of(instruction.names, catalog), lapses }
  }

  Step { start, action: :nothing, targets: [] }
}

fn silence_line_after(last_line: Line, content: [Line]) -> Action {
  proved require content.is_sorted()
  claim silences_next_line(result, last_line, content)

  next = content.get(content.partition_point(line => line <= last_line)) else return :nothing
  :silence_line(next)
}

// Returns one set for each name, or the set of all rules if there are no names.
fn targets_of(names: [Text], catalog: Catalog) -> List<RuleSet> {
  claim are_targets_for(result, names, catalog)
  claim every rules in result { catalog.all_rules.value.has_all(rules.value) }
  claim every rule: Text {
    (any rules in result { rules.value.has(rule) })
      == if names.is_empty() {
        catalog.has_rule(rule)
      } else {
        any name in names { catalog.stands_for(name, rule) }
      }
  }

  if names.is_empty() { return [catalog.all_rules] }
  names.map(name => catalog.rules_named(name) else panic("an understood directive's names exist"))
}
