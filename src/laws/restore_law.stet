// Proves that restoring a saved state brings back exactly what was in force when it was saved.
import ../timeline { Step, block_owners }
import ../specs/step_meaning { state_after }

// How many more saves than restores there are from `first` up to `end`.
spec fn open_saves(steps: [Step], first: Int, end: Int) -> Int {
  decreases end - first

  if not 0 <= first < end <= steps.size { return 0 }
  action = steps[end - 1].action
  open_saves(steps, first, end - 1)
    + if action is :save { 1 } else if action is :restore { -1 } else { 0 }
}

spec fn stays_open(steps: [Step], save: Int, end: Int) -> Bool {
  0 <= save < end <= steps.size
    and steps[save].action is :save
    and every between in save + 1..=end { open_saves(steps, save, between) >= 1 }
}

// The save and the restore match as brackets do, and anything may come between them.
pub proof fn restore_brings_back(steps: [Step], save: Size, restore: Size, rule: Str) {
  require stays_open(steps, save, restore) and open_saves(steps, save, restore) == 1
  require restore < steps.size and steps[restore].action is :restore
  claim block_owners(steps, rule)[restore + 1] == block_owners(steps, rule)[save]

  save_is_remembered(steps, save, restore, rule)
}

proof fn save_is_remembered(steps: [Step], save: Int, end: Int, rule: Str) {
  require stays_open(steps, save, end)
  decreases end

  spec then = state_after(steps, save, rule)
  spec now = state_after(steps, end, rule)
  claim now.saved.size == then.saved.size + open_saves(steps, save, end)
  claim now.saved[then.saved.size] == then.owner

  if end > save + 1 { save_is_remembered(steps, save, end - 1, rule) }
}
