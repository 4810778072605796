// Proves that dropping idle steps from a file changes no owner, unless that owner was dropped.
//
// `places` has the index that each step of `after` had in `before`.
import ../timeline { Position, Step }
import ../specs/step_meaning {
  are_alike, depth_after, file_owner, is_idle, is_in_order, line_owner, responsible, state_after,
  steps_taken,
}

// Whether these are indexes into a list of this size, in order and with no repeats.
pub spec fn picks_in_order(indexes: [Int], size: Int) -> Bool {
  every j, index in indexes {
    0 <= index < size and every i in 0..j { indexes[i] < index }
  }
}

pub spec fn lacks_only_idle(before: [Step], after: [Step], places: [Int], rule: Str) -> Bool {
  places.size == after.size
    and picks_in_order(places, before.size)
    and (every index, place in places { are_alike(after[index], before[place], rule) })
    and every index in 0..before.size { places.has(index) or is_idle(before, index, rule) }
}

// An owner can change only if it was itself dropped.
pub spec fn agree(places: [Int], was: Int?, now: Int?) -> Bool {
  if was is some(place) {
    not places.has(place) or (now is some(index) and places.get(index) == place)
  } else {
    now is none
  }
}

pub proof fn dropping_idle_keeps_owner(
  before: [Step],
  after: [Step],
  places: [Int],
  rule: Str,
  at: Position,
) {
  require lacks_only_idle(before, after, places, rule) and is_in_order(before)
  claim agree(places, responsible(before, rule, at), responsible(after, rule, at))

  lines_and_file_agree(before, after, places, before.size, after.size, at.line, rule)
  blocks_agree(before, after, places, steps_taken(before, at), steps_taken(after, at), rule)
}

pub proof fn alike_steps_have_same_owner(a: [Step], b: [Step], rule: Str, at: Position) {
  require a.size == b.size and is_in_order(a)
  require every index, step in b { are_alike(step, a[index], rule) }
  claim responsible(a, rule, at) == responsible(b, rule, at)

  spec places = range_list(0, a.size)
  dropping_idle_keeps_owner(a, b, places, rule, at)
}

// Whether `left` of the first `count` steps weren't dropped.
spec fn are_left(places: [Int], count: Int, left: Int) -> Bool {
  0 <= left <= places.size and every index, place in places { (index < left) == (place < count) }
}

// How many are left of one step fewer.
spec fn left_before(places: [Int], count: Int, left: Int) -> Int {
  if places.get(left - 1) == count - 1 { left - 1 } else { left }
}

proof fn lines_and_file_agree(
  before: [Step],
  after: [Step],
  places: [Int],
  count: Int,
  left: Int,
  line: Int,
  rule: Str,
) {
  require lacks_only_idle(before, after, places, rule)
  require 0 <= count <= before.size and are_left(places, count, left)
  decreases count
  claim agree(places, line_owner(before, count, line, rule), line_owner(after, left, line, rule))
  claim agree(places, file_owner(before, count, rule), file_owner(after, left, rule))

  if count > 0 {
    lines_and_file_agree(
      before,
      after,
      places,
      count - 1,
      left_before(places, count, left),
      line,
      rule,
    )
  }
}

proof fn blocks_agree(
  before: [Step],
  after: [Step],
  places: [Int],
  count: Int,
  left: Int,
  rule: Str,
) {
  require lacks_only_idle(before, after, places, rule)
  require 0 <= count <= before.size and are_left(places, count, left)
  decreases count

  spec was = state_after(before, count, rule)
  spec now = state_after(after, left, rule)
  claim was.saved.size == depth_after(before, count) and now.saved.size == was.saved.size
  claim agree(places, was.owner, now.owner)
  claim every depth in 0..was.saved.size { agree(places, was.saved[depth], now.saved[depth]) }

  if count > 0 {
    blocks_agree(before, after, places, count - 1, left_before(places, count, left), rule)
  }
}
