// Works out which directive, if any, has one rule switched off at each position of a file.
import ./catalog { RuleSet }
import ./specs/step_meaning as meaning

pub type Line = Int where it >= 1
pub type Column = Int where it >= 1

pub data Position { line: Line, column: Column }
pub Position is Ordered

pub type Action = nothing | silence_line(Line) | silence_file | disable | enable | save | restore

// Days are counted as by Date.day_number. This is later than any of them.
pub const end_of_time = Int.max_value()

// What one directive does. A file's steps are in order, and are referred to by their indexes.
// `lapses` is the first day on which it no longer works.
pub data Step { start: Position, action: Action, targets: List<RuleSet>, lapses: Int = end_of_time }

pub fn Step.has_rule(self, rule: Str) -> Bool {
  claim result == meaning.is_about(self, rule)

  @targets.any(rules => rules.value.has(rule))
}

// A position's owner is the step that's responsible for silencing the rule there.
// block_owners[n] is the disable that's in force after the first n steps.
pub type Timeline { line_owners: Map<Int, Size>, block_owners: List<Size?>, file_owner: Size? }

pub spec fn Timeline.is_of(self, steps: [Step], rule: Str) -> Bool {
  (every line: Int {
    @line_owners.get(line) == meaning.line_owner(steps, steps.size, line, rule)
  })
    and @file_owner == meaning.file_owner(steps, steps.size, rule)
    and @block_owners.size == steps.size + 1
    and every count, owner in @block_owners {
      owner == meaning.state_after(steps, count, rule).owner
    }
}

pub fn Timeline.of(steps: [Step], rule: Str) -> Timeline {
  claim result.is_of(steps, rule)

  var line_owners = Map<Int, Size>(), file_owner: Size? = none
  for index, step in steps {
    invariant every line: Int {
      line_owners.get(line) == meaning.line_owner(steps, index, line, rule)
    }

    invariant file_owner == meaning.file_owner(steps, index, rule)

    if step.action is :silence_line(line) and step.has_rule(rule) { line_owners[line] = index }
    if step.action is :silence_file and step.has_rule(rule) { file_owner = index }
  }

  Timeline { line_owners, block_owners: block_owners(steps, rule), file_owner }
}

internal fn block_owners(steps: [Step], rule: Str) -> List<Size?> {
  claim result.size == steps.size + 1
  claim every count, owner in result { owner == meaning.state_after(steps, count, rule).owner }

  var owners: List<Size?> = [none], owner: Size? = none, saved = List<Size?>()
  for index, step in steps {
    spec state = meaning.state_after(steps, index, rule)

    invariant owner == state.owner and saved.size == state.saved.size
    invariant every depth, earlier in saved { earlier == state.saved[depth] }
    invariant owners.size == index + 1

    match step.action {
      :disable => if step.has_rule(rule) { owner = index }
      :enable => if step.has_rule(rule) { owner = none }
      :save => saved.push(owner)
      :restore => if saved.pop() is some(earlier) { owner = earlier }
      :nothing | :silence_line(_) | :silence_file => {}
    }

    owners.push(owner)
  }

  owners
}

// Returns, for each step, the owner of the same kind that it took over from, and gives way to if it
// expires. A timeline leaves these out, since a report has no use for them.
internal fn Timeline.fallbacks(self, steps: [Step], rule: Str) -> List<Size?> {
  proved require @is_of(steps, rule)
  claim meaning.are_fallbacks(result, steps, rule)

  var fallbacks = List<Size?>(), line_owners = Map<Int, Size>(), file_owner: Size? = none
  for index, step in steps {
    invariant every line: Int {
      line_owners.get(line) == meaning.line_owner(steps, index, line, rule)
    }

    invariant file_owner == meaning.file_owner(steps, index, rule)
    invariant fallbacks.size == index

    fallbacks.push(match step.action {
      :silence_line(line) if step.has_rule(rule) => line_owners.put(line, index)
      :silence_file if step.has_rule(rule) => replace(edit file_owner, index)
      :disable => @block_owners[index]
      else => none
    })
  }

  fallbacks
}

// The narrowest kind of directive wins. The steps have to be the ones that the timeline is of.
pub fn Timeline.owner(self, steps: [Step], at: Position) -> Size? {
  require @block_owners.size == steps.size + 1
  claim every rule: Text {
    if meaning.is_in_order(steps) and @is_of(steps, rule) {
      result == meaning.responsible(steps, rule, at)
    }
  }

  (line, block, file) = @candidates(steps, at)
  line else block else file
}

// Returns the owners of a position's line, of its block and of the file.
pub fn Timeline.candidates(self, steps: [Step], at: Position) -> (Size?, Size?, Size?) {
  require @block_owners.size == steps.size + 1
  claim every rule: Text {
    if meaning.is_in_order(steps) and @is_of(steps, rule) {
      result.0 == meaning.line_owner(steps, steps.size, at.line, rule)
        and result.1 == meaning.state_after(steps, meaning.steps_taken(steps, at), rule).owner
        and result.2 == meaning.file_owner(steps, steps.size, rule)
    }
  }

  steps_taken = steps.partition_point(step => step.start <= at)
  (@line_owners.get(at.line), @block_owners[steps_taken], @file_owner)
}
