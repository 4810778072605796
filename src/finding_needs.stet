// Works out which names are needed in each directive that disables. A report asks about today, and
// a cleanup about today and every later day. That's the only difference in their answers.
import ./findings { Finding, indexes_by_rule }
import ./later_owners { owners_from }
import ./need { Need, are_needs_of }
import ./scopes { Scopes }
import ./timeline { Step }

// `by_findings` has, for each step, the targets with a finding that it's responsible for.
pub data Needs { by_findings: List<Need>, not_run: Set<Text> }

// Returns all that's needed of a step that disables. A rule that didn't run might have had
// findings.
internal fn Needs.of(self, steps: [Step], index: Size) -> Need {
  proved require are_needs_of(@by_findings, steps) and index < steps.size
  claim result.is_of(steps[index])
  claim every target, rules in steps[index].targets {
    result.has(target)
      == (@by_findings[index].has(target) or any rule in rules.value { @not_run.has(rule) })
  }

  step = steps[index]
  so_far = @by_findings[index]
  if @not_run.is_empty() { return so_far }
  Need.of(step, target => so_far.has(target) or step.targets[target].value.has_any(@not_run))
}

// `owners` has the step that's responsible for each finding.
internal fn Needs.today(
  scopes: Scopes,
  findings: [Finding],
  owners: [Size?],
  rules_run: [Text]?,
) -> Needs {
  proved require owners.size == findings.size
  proved require every index, finding in findings { owners[index] == scopes.blame(finding) }
  claim are_needs_of(result.by_findings, scopes.steps)
  claim every rule: Text {
    result.not_run.has(rule) == scopes.didnt_run(rule, rules_run)
  }

  claim every index, step in scopes.steps {
    every target, rules in step.targets {
      result.by_findings[index].has(target)
        == any rule in rules.value { scopes.silences(index, rule, findings) }
    }
  }

  // A finding has one owner today, so there's room to gather each step's rules. Its targets are
  // then read once, and not once for each rule, which matters for a comment with many names.
  var silenced = List.filled(scopes.steps.size, Set<Text>())
  for done, finding in findings {
    invariant silenced.size == scopes.steps.size
    invariant every index, rules in silenced {
      every rule: Text {
        rules.has(rule) == scopes.silences(index, rule, findings[..done])
      }
    }

    if owners[done] is some(owner) { silenced[owner].add(finding.rule) }
  }

  by_findings = List.filled_by(scopes.steps.size, index => {
    step = scopes.steps[index]
    Need.of(step, target => step.targets[target].value.has_any(silenced[index]))
  })

  Needs { by_findings, not_run: rules_not_run(scopes, rules_run) }
}

internal fn Needs.from_today_on(scopes: Scopes, findings: [Finding], rules_run: [Text]?) -> Needs {
  claim are_needs_of(result.by_findings, scopes.steps)
  claim every rule: Text {
    result.not_run.has(rule) == scopes.didnt_run(rule, rules_run)
  }

  claim every index, step in scopes.steps {
    every target, rules in step.targets {
      result.by_findings[index].has(target)
        == any rule in rules.value { scopes.will_silence(index, rule, findings) }
    }
  }

  // Over the days a finding may have any number of owners, so gathering their rules could take
  // memory for every rule at every step. This marks the targets for one rule at a time.
  steps = scopes.steps
  var by_findings = List.filled(steps.size, Need.unneeded)
  by_rule = indexes_by_rule(findings)
  for rule, indexes in by_rule {
    invariant are_needs_of(by_findings, steps)
    invariant every index, step in steps {
      every target, rules in step.targets {
        by_findings[index].has(target) == any done in rules.value {
          not _rest.has(done) and scopes.will_silence(index, done, findings)
        }
      }
    }

    if not scopes.rules.value.has(rule) { continue }
    positions = indexes.map(index => findings[index].position)
    owners = owners_from(scopes.today.day_number(), steps, rule, positions)
    prove every owner in owners { scopes.will_silence(owner, rule, findings) }
    prove every finding in findings {
      if finding.rule == rule { positions.has(finding.position) }
    }

    prove every index in 0..steps.size {
      owners.has(index) == scopes.will_silence(index, rule, findings)
    }

    spec before = by_findings
    for count, owner in owners {
      invariant are_needs_of(by_findings, steps)
      invariant every index, step in steps {
        every target, rules in step.targets {
          by_findings[index].has(target)
            == (before[index].has(target) or (rules.value.has(rule) and owners[..count].has(index)))
        }
      }

      by_findings[owner].add_rule(steps[owner], rule)
    }
  }

  Needs { by_findings, not_run: rules_not_run(scopes, rules_run) }
}

fn rules_not_run(scopes: Scopes, rules_run: [Text]?) -> Set<Text> {
  claim every rule: Text { result.has(rule) == scopes.didnt_run(rule, rules_run) }

  if rules_run is some(listed) { scopes.rules.value.difference(Set.of(listed)) } else { Set() }
}
