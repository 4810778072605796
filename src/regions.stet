// Lists the stretches of a file in which one rule is switched off.
import ./timeline { Position, Step, Timeline }

// A region includes its start and not its end. With no end, it runs to the end of the file.
// `directive` is the index of the directive that's responsible for all of it.
pub data Region { start: Position, end: Position?, directive: Size }

pub fn Region.contains(self, position: Position) -> Bool {
  @start <= position and (if @end is some(end) { position < end } else { true })
}

internal fn regions_of(steps: [Step], rule: Str) -> List<Region> {
  timeline = Timeline.of(steps, rule)
  var regions = List<Region>(), current: Size? = none
  for position in boundaries(steps) {
    owner = timeline.owner(steps, position)
    if owner == current { continue }
    if current is not none { regions[regions.size - 1].end = position }
    if owner is some(directive) {
      regions.push(Region { start: position, end: none, directive })
    }

    current = owner
  }

  regions
}

// Returns, in order, every position at which a rule's owner could change.
fn boundaries(steps: [Step]) -> List<Position> {
  var positions: List<Position> = [Position { line: 1, column: 1 }]
  for step in steps {
    positions.push(step.start)
    if step.action is :silence_line(line) {
      positions.push(Position { line, column: 1 })
      if line < Int.max_value() { positions.push(Position { line: line + 1, column: 1 }) }
    }
  }

  positions.sort()
  positions
}
