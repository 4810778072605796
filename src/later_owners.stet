// Finds the steps that are responsible for a rule's findings today, or will be as others expire.
//
// A finding has up to three chains of steps: its line's, its blocks' and the file's. On any day,
// the first step in them that hasn't expired is responsible. So it's enough to know the first day
// on which some finding gets as far as each step, and the work doesn't grow with the number of
// dates.
import ./timeline { Position, Step, Timeline, end_of_time }
import ./lemmas/expired_steps { heir, heir_of, heirs_take_over }
import ./specs/step_meaning { are_fallbacks, is_in_order, responsible_on }

// Returns the steps that own one of the positions on some day from `today` on.
internal fn owners_from(today: Int, steps: [Step], rule: Str, positions: [Position]) -> List<Size> {
  proved require is_in_order(steps)
  claim every owner in result {
    owner < steps.size
      and today < steps[owner].lapses
      and owns_any(steps, rule, positions, owner, steps[owner].lapses - 1)
  }

  claim every at in positions {
    every day: Int {
      if today <= day and responsible_on(steps, rule, at, day) is some(owner) { result.has(owner) }
    }
  }

  timeline = Timeline.of(steps, rule)
  fallbacks = timeline.fallbacks(steps, rule)
  var due = days_for_heads(today, steps, rule, timeline, fallbacks, positions)
  pass_down(edit due, steps, fallbacks)

  var owners = List<Size>()
  for index, day in due {
    invariant every owner in owners { owner < index and due[owner] < steps[owner].lapses }
    invariant every done in 0..index { due[done] >= steps[done].lapses or owners.has(done) }

    // Most steps are never due, and the first test saves reading them.
    if day < end_of_time and day < steps[index].lapses { owners.push(index) }
  }

  owners
}

// Returns, for each step, the first day on which a finding gets to a chain that it's the head of.
fn days_for_heads(
  today: Int,
  steps: [Step],
  rule: Str,
  timeline: Timeline,
  fallbacks: [Size?],
  positions: [Position],
) -> List<Int> {
  proved require is_in_order(steps) and timeline.is_of(steps, rule)
  proved require are_fallbacks(fallbacks, steps, rule)
  claim result.size == steps.size and every day in result { today <= day }
  claim every owner: Int {
    every day: Int {
      if today <= day {
        leads_to(result, steps, fallbacks, steps.size, owner, day)
          == owns_any(steps, rule, positions, owner, day)
      }
    }
  }

  ends = ends_of_chains(steps, fallbacks)
  var due = List.filled(steps.size, end_of_time)
  for done, at in positions {
    // On each day, the steps that are due lead to just the owners of the positions so far.
    invariant every owner: Int {
      every day: Int {
        if today <= day {
          leads_to(due, steps, fallbacks, steps.size, owner, day)
            == owns_any(steps, rule, positions[..done], owner, day)
        }
      }
    }

    (line, block, file) = timeline.candidates(steps, at)
    spec before = due
    past_line = enter_chain(edit due, steps, fallbacks, ends, line, today)
    past_block = enter_chain(edit due, steps, fallbacks, ends, block, past_line)
    _ = enter_chain(edit due, steps, fallbacks, ends, file, past_block)
    prove every owner: Int {
      every day: Int {
        if today <= day {
          leads_to(due, steps, fallbacks, steps.size, owner, day)
            == (leads_to(before, steps, fallbacks, steps.size, owner, day)
              or responsible_on(steps, rule, at, day) == owner)
        }
      }
    } by {
      heirs_take_over(steps, fallbacks, rule, at, day)
    }
  }

  due
}

// Notes that a finding gets to a chain on the day `first`, and returns the day it gets past it.
fn enter_chain(
  edit due: [Int],
  steps: [Step],
  fallbacks: [Size?],
  ends: [Int],
  head: Size?,
  first: Int,
) -> Int {
  proved require due.size == steps.size and are_ends(ends, steps, fallbacks, steps.size)
  proved require if head is some(index) { index < steps.size }
  claim first <= result and every index, day in due { day >= min((old due)[index], first) }
  claim every day: Int {
    (result <= day) == (first <= day and heir_of(steps, fallbacks, head, day) is none)
  }

  claim every owner: Int {
    every day: Int {
      leads_to(due, steps, fallbacks, steps.size, owner, day)
        == (leads_to(old due, steps, fallbacks, steps.size, owner, day)
          or (first <= day and heir_of(steps, fallbacks, head, day) == owner))
    }
  }

  index = head else return first
  due[index] = min(due[index], first)
  max(first, ends[index])
}

// Returns, for each step, the first day on which it and all that it falls back on have expired.
fn ends_of_chains(steps: [Step], fallbacks: [Size?]) -> List<Int> {
  proved require point_back(fallbacks, steps)
  claim are_ends(result, steps, fallbacks, steps.size)

  var ends = List<Int>()
  for index, step in steps {
    ends.push(
      if fallbacks[index] is some(next) { max(step.lapses, ends[next]) } else { step.lapses }
    )
  }

  ends
}

// A finding that gets to a step also gets to its fallback, once the step has expired.
fn pass_down(edit due: [Int], steps: [Step], fallbacks: [Size?]) {
  proved require due.size == steps.size and point_back(fallbacks, steps)
  claim every owner, step in steps {
    every day: Int {
      (due[owner] <= day < step.lapses)
        == leads_to(old due, steps, fallbacks, steps.size, owner, day)
    }
  }

  for index in reverse 0..steps.size {
    invariant every owner, step in steps {
      every day: Int {
        leads_to(old due, steps, fallbacks, steps.size, owner, day)
          == if owner < index {
            leads_to(due, steps, fallbacks, index, owner, day)
          } else {
            due[owner] <= day < step.lapses
          }
      }
    }

    if fallbacks[index] is some(next) {
      due[next] = min(due[next], max(due[index], steps[index].lapses))
    }
  }
}

pub spec fn owns_any(
  steps: [Step],
  rule: Str,
  positions: [Position],
  owner: Int,
  day: Int,
) -> Bool {
  any at in positions { responsible_on(steps, rule, at, day) == owner }
}

// Whether one of the first `count` steps is due by a day, and has this heir then.
spec fn leads_to(
  due: [Int],
  steps: [Step],
  fallbacks: [Size?],
  count: Int,
  owner: Int,
  day: Int,
) -> Bool {
  any index in 0..min(count, due.size) {
    due[index] <= day and heir(steps, fallbacks, index, day) == owner
  }
}

spec fn point_back(fallbacks: [Size?], steps: [Step]) -> Bool {
  fallbacks.size == steps.size and every index, fallback in fallbacks {
    if fallback is some(next) { next < index }
  }
}

spec fn are_ends(ends: [Int], steps: [Step], fallbacks: [Size?], count: Int) -> Bool {
  ends.size == count and every index, end in ends {
    every day: Int { (end <= day) == (heir(steps, fallbacks, index, day) is none) }
  }
}
