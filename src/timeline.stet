// Works out which directive, if any, has one rule switched off at each position of a file.
import ./catalog { RuleSet }

pub type Line = Int where it >= 1
pub type Column = Int where it >= 1

pub data Position { line: Line, column: Column }
pub Position is Ordered

pub type Action = nothing | silence_line(Line) | silence_file

// What one directive does. A file's steps are in order, and are referred to by their indexes.
pub data Step { start: Position, action: Action, targets: List<RuleSet> }

pub fn Step.covers(self, rule: Str) -> Bool { @targets.any(rules => rules.value.has(rule)) }

// A position's owner is the step that's responsible for silencing the rule there.
pub type Timeline { line_owners: Map<Int, Size>, file_owner: Size? }

pub fn Timeline.of(steps: [Step], rule: Str) -> Timeline {
  var line_owners = Map<Int, Size>(), file_owner: Size? = none
  for index, step in steps {
    match step.action {
      :silence_line(line) => if step.covers(rule) { line_owners[line] = index }
      :silence_file => if step.covers(rule) { file_owner = index }
      :nothing => {}
    }
  }

  Timeline { line_owners, file_owner }
}

// The narrowest kind of directive wins.
pub fn Timeline.owner(self, at: Position) -> Size? { @line_owners.get(at.line) else @file_owner }
