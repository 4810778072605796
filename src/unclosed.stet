// Finds the blocks and saves that are still open at the end of a file.
import ./timeline { Step }

// A disable is closed once each of its rules has been enabled again, or a restore has undone it.
// Another disable doesn't close it.
internal fn unclosed_steps(steps: [Step]) -> Set<Size> {
  claim every index in result {
    index < steps.size and steps[index].action is :save | :disable
  }

  var unclosed = Set<Size>(), enabled_later = Set<Text>()
  for index in reverse outside_restores(steps) {
    step = steps[index]
    match step.action {
      :save => unclosed.add(index)
      :enable => for rules in step.targets { enabled_later.add_all(rules.value) }
      :disable => if step.targets.any(rules => not enabled_later.has_all(rules.value)) {
        unclosed.add(index)
      }
      :restore | :nothing | :silence_line(_) | :silence_file => {}
    }
  }

  unclosed
}

// Returns the indexes that are left when each save is dropped with all the steps up to its restore.
fn outside_restores(steps: [Step]) -> List<Size> {
  var kept = List<Size>(), sizes_at_saves = List<Size>()
  for index, step in steps {
    if step.action is :save { sizes_at_saves.push(kept.size) }
    kept.push(index)
    if step.action is :restore and sizes_at_saves.pop() is some(size) { kept.truncate(size) }
  }

  kept
}
