// Lists the stretches of a file in which one rule is switched off.
import ./timeline { Position, Step, Timeline }
import ./specs/step_meaning { is_in_order, responsible, steps_taken }

// A region includes its start and not its end. With no end, it runs to the end of the file.
// `directive` is the index of the directive that's responsible for all of it.
pub data Region { start: Position, end: Position?, directive: Size }

pub fn Region.contains(self, position: Position) -> Bool {
  claim result == lies_in(position, self)

  @start <= position and (if @end is some(end) { position < end } else { true })
}

pub spec fn lies_in(at: Position, region: Region) -> Bool {
  region.start <= at and not (region.end is some(end) and end <= at)
}

// Whether the regions put a position down to this directive, or with none, leave it out.
pub spec fn assigns(regions: [Region], at: Position, owner: Int?) -> Bool {
  (every region in regions { not lies_in(at, region) or owner == region.directive })
    and (owner is none or any region in regions { lies_in(at, region) })
}

// None is empty, each ends before the later ones start, and no two could be joined.
pub spec fn are_tidy(regions: [Region]) -> Bool {
  every j, later in regions {
    lies_in(later.start, later) and every i in 0..j {
      regions[i].end is some(end)
        and end <= later.start
        and (end != later.start or regions[i].directive != later.directive)
    }
  }
}

internal fn regions_of(steps: [Step], rule: Str) -> List<Region> {
  proved require is_in_order(steps)
  claim every at: Position { assigns(result, at, responsible(steps, rule, at)) }
  claim are_tidy(result)

  timeline = Timeline.of(steps, rule)
  positions = boundaries(steps)
  var regions = List<Region>(), current: Size? = none
  for done, position in positions {
    invariant if done == 0 {
      regions.is_empty() and current is none
    } else {
      current == responsible(steps, rule, positions[done - 1])
        and stop_at(regions, positions[done - 1], current)
    }

    invariant are_tidy(regions)
    invariant every at: Position {
      if done == positions.size or at < positions[done] {
        assigns(regions, at, responsible(steps, rule, at))
      }
    }

    owner = timeline.owner(steps, position)
    prove every at: Position {
      if position <= at and (done + 1 == positions.size or at < positions[done + 1]) {
        responsible(steps, rule, at) == owner
      }
    } by {
      owner_holds_until_next(steps, rule, positions, done, at)
    }

    if owner == current { continue }
    if current is not none { regions[regions.size - 1].end = position }
    if owner is some(directive) {
      regions.push(Region { start: position, end: none, directive })
    }

    current = owner
  }

  regions
}

// No region starts or ends after a position, and the last is open just when there's an owner.
spec fn stop_at(regions: [Region], at: Position, owner: Int?) -> Bool {
  (every region in regions { region.start <= at and (region.end else at) <= at })
    and owner
      == if regions.last() is some(last) and last.end is none { last.directive } else { none }
}

spec fn has_bounds_of(positions: [Position], step: Step) -> Bool {
  positions.has(step.start)
    and if step.action is :silence_line(line) {
      positions.has(Position { line, column: 1 })
        and (line == Int.max_value() or positions.has(Position { line: line + 1, column: 1 }))
    } else {
      true
    }
}

spec fn are_boundaries(positions: [Position], steps: [Step]) -> Bool {
  positions.has(Position { line: 1, column: 1 })
    and (every step in steps { has_bounds_of(positions, step) })
    and every j in 0..positions.size {
      every i in 0..j { positions[i] <= positions[j] }
    }
}

// Returns, in order, every position at which a rule's owner could change.
fn boundaries(steps: [Step]) -> List<Position> {
  claim are_boundaries(result, steps)

  var positions: List<Position> = [Position { line: 1, column: 1 }]
  for step in steps {
    invariant positions.has(Position { line: 1, column: 1 })

    positions.push(step.start)
    if step.action is :silence_line(line) {
      positions.push(Position { line, column: 1 })
      if line < Int.max_value() { positions.push(Position { line: line + 1, column: 1 }) }
    }
  }

  positions.sort()
  positions
}

proof fn owner_holds_until_next(
  steps: [Step],
  rule: Str,
  positions: [Position],
  index: Int,
  at: Position,
) {
  require are_boundaries(positions, steps) and 0 <= index < positions.size
  require positions[index] <= at and (index + 1 == positions.size or at < positions[index + 1])
  claim responsible(steps, rule, at) == responsible(steps, rule, positions[index])

  // No step starts between the two positions.
  prove steps_taken(steps, at) == steps_taken(steps, positions[index])

  // And no silenced line starts or ends there.
  prove every step in steps {
    if step.action is :silence_line(line) { (line == at.line) == (line == positions[index].line) }
  }
}
