// Finds the steps that are responsible for a rule's findings today, or will be as others expire.
//
// A finding has up to three chains of steps: its line's, its blocks' and the file's. On any day,
// the first step in them that hasn't expired is responsible. So it's enough to know the first day
// on which some finding gets as far as each step, and the work doesn't grow with the number of
// dates.
import ./timeline { Position, Step, Timeline, end_of_time }

// Returns the steps that own one of the positions on some day from `today` on.
internal fn owners_from(today: Int, steps: [Step], rule: Str, positions: [Position]) -> List<Size> {
  timeline = Timeline.of(steps, rule)
  chain_ends = ends_of_chains(steps, timeline)
  var due = List.filled(steps.size, end_of_time)
  for at in positions {
    var day = today
    (line, block, file) = timeline.candidates(steps, at)
    for head in [line, block, file] {
      index = head else continue
      due[index] = min(due[index], day)
      day = max(day, chain_ends[index])
    }
  }

  var owners = List<Size>()
  for index, step in reverse steps {
    if due[index] == end_of_time { continue }
    if due[index] < step.lapses { owners.push(index) }
    if timeline.fallback(steps, index) is some(next) {
      due[next] = min(due[next], max(due[index], step.lapses))
    }
  }

  owners
}

// Returns, for each step, the first day on which it and all that it falls back on have expired.
fn ends_of_chains(steps: [Step], timeline: Timeline) -> List<Int> {
  var ends = List<Int>()
  for index, step in steps {
    ends.push(
      if timeline.fallback(steps, index) is some(next) {
        max(step.lapses, ends[next])
      } else {
        step.lapses
      }
    )
  }

  ends
}
