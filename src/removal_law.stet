// Proves that removing directives that are reported as unused changes no finding.
//
// A directive is removed by leaving a step that does nothing in its place, so that the others keep
// their indexes.
import ./meaning {
  depth_after, file_owner, is_idle, line_owner, responsible, state_after, steps_taken,
}
import ./scopes { Finding, Report, Scopes }
import ./timeline { Position, Step }

spec fn is_kept(before: [Step], after: [Step], index: Int) -> Bool {
  0 <= index < before.size and index < after.size and identical(after[index], before[index])
}

spec fn is_removed(before: [Step], after: [Step], index: Int) -> Bool {
  0 <= index < before.size
    and index < after.size
    and after[index].action is :nothing
    and after[index].start == before[index].start
}

spec fn lacks_only_unused(before: [Step], after: [Step], report: Report) -> Bool {
  after.size == before.size and every index in 0..before.size {
    is_kept(before, after, index)
      or (is_removed(before, after, index) and any problem in report.problems {
        problem.directive == index and problem.kind is :unused
      })
  }
}

// Any number of them may be removed together, and each finding keeps even its directive.
pub proof fn removing_unused_changes_no_finding(
  before: Scopes,
  after: Scopes,
  findings: [Finding],
  report: Report,
  finding: Finding,
) {
  require identical(report, before.report(findings)) and findings.has(finding)
  require lacks_only_unused(before.steps, after.steps, report)
  claim after.blame(finding) == before.blame(finding)

  // By the claims of `report`, no removed step was responsible for a finding or changed any state.
  prove every index in 0..before.steps.size {
    is_kept(before.steps, after.steps, index) or before.is_needless(index, findings)
  }

  blame_is_kept(before.steps, after.steps, finding.rule, finding.position)
}

spec fn lacks_only_idle(before: [Step], after: [Step], rule: Str) -> Bool {
  after.size == before.size and every index in 0..before.size {
    is_kept(before, after, index)
      or (is_removed(before, after, index) and is_idle(before, index, rule))
  }
}

// An owner can change only if it was itself removed.
spec fn agree(before: [Step], after: [Step], was: Int?, now: Int?) -> Bool {
  now == was or (was is some(index) and not is_kept(before, after, index))
}

proof fn blame_is_kept(before: [Step], after: [Step], rule: Str, at: Position) {
  require lacks_only_idle(before, after, rule)
  claim agree(before, after, responsible(before, rule, at), responsible(after, rule, at))

  prove steps_taken(after, at) == steps_taken(before, at)

  lines_and_file_agree(before, after, before.size, at.line, rule)
  blocks_agree(before, after, steps_taken(before, at), rule)
}

proof fn lines_and_file_agree(before: [Step], after: [Step], count: Int, line: Int, rule: Str) {
  require lacks_only_idle(before, after, rule) and 0 <= count <= before.size
  decreases count
  claim agree(
    before,
    after,
    line_owner(before, count, line, rule),
    line_owner(after, count, line, rule),
  )
  claim agree(before, after, file_owner(before, count, rule), file_owner(after, count, rule))

  if count > 0 { lines_and_file_agree(before, after, count - 1, line, rule) }
}

proof fn blocks_agree(before: [Step], after: [Step], count: Int, rule: Str) {
  require lacks_only_idle(before, after, rule) and 0 <= count <= before.size
  decreases count

  spec was = state_after(before, count, rule)
  spec now = state_after(after, count, rule)
  claim was.saved.size == depth_after(before, count) and now.saved.size == was.saved.size
  claim agree(before, after, was.owner, now.owner)
  claim every depth in 0..was.saved.size {
    agree(before, after, was.saved[depth], now.saved[depth])
  }

  if count > 0 { blocks_agree(before, after, count - 1, rule) }
}
