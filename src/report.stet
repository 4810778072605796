// Sorts a file's findings into shown and silenced, and lists the problems with its directives.
part of scopes

// The index of a finding, and of the directive that's responsible for silencing it.
pub data Silenced { finding: Size, directive: Size }

// Findings are given by their indexes, in the order that they were passed in. Problems are in the
// order of their directives.
pub data Report { shown: List<Size>, silenced: List<Silenced>, problems: List<Problem> }

// A finding whose rule the parser wasn't told of, such as a syntax error, is always shown.
// If the tool ran only some of its rules, list them, so that no directive or name for another rule
// is called unused.
pub fn Scopes.report(self, findings: [Finding], rules_run: [Text]? = none) -> Report {
  // Every finding is shown or silenced, exactly once.
  claim every index in 0..findings.size {
    result.shown.count(shown => shown == index)
        + result.silenced.count(entry => entry.finding == index)
      == 1
  }

  claim every index in result.shown { index < findings.size and @blame(findings[index]) is none }
  claim every entry in result.silenced {
    entry.finding < findings.size and @blame(findings[entry.finding]) == entry.directive
  }

  // Nothing is hidden by a directive that's void, or that's about another rule or another place.
  claim every entry in result.silenced {
    spec finding = findings[entry.finding]
    @directives[entry.directive].is_in_force(@today)
      and reaches(@steps[entry.directive], finding.rule, finding.position)
  }

  claim every problem in result.problems {
    if problem.kind is :unused { @is_needless(problem.directive, findings) }
  }

  claim every problem in result.problems { @is_fair(problem) }
  claim every index in 0..@directives.size {
    @awaits_a_run(index, rules_run) or @is_accounted_for(index, findings, result.problems)
  }

  // A directive that might silence a rule that didn't run is never called unused.
  claim every problem in result.problems {
    if problem.kind is :unused { not @awaits_a_run(problem.directive, rules_run) }
  }

  // No block hides a rule to the end of the file without a word.
  claim every rule: Text {
    if state_after(@steps, @steps.size, rule).owner is some(index) {
      any problem in result.problems {
        problem.directive == index and problem.kind is :never_closed
      }
    }
  }

  // A timeline takes a pass over the steps, and the findings may name any number of other rules.
  claim before Timeline.of(_, rule) { @rules.value.has(rule) }

  owners = @owners_of(findings)
  var shown = List<Size>(), silenced = List<Silenced>()
  for finding, owner in owners {
    invariant every index in 0..findings.size {
      shown.count(other => other == index) + silenced.count(entry => entry.finding == index)
        == if index < finding { 1 } else { 0 }
    }

    match owner {
      some(directive) => silenced.push(Silenced { finding, directive })
      none => shown.push(finding)
    }
  }

  Report { shown, silenced, problems: @problems(findings, owners, rules_run) }
}

fn Scopes.problems(
  self,
  findings: [Finding],
  owners: [Size?],
  rules_run: [Text]?,
) -> List<Problem> {
  proved require owners.size == findings.size
  proved require every index, finding in findings { owners[index] == @blame(finding) }
  claim every problem in result {
    if problem.kind is :unused { @is_needless(problem.directive, findings) }
  }

  claim every problem in result { @is_fair(problem) }
  claim every index in 0..@directives.size {
    @awaits_a_run(index, rules_run) or @is_accounted_for(index, findings, result)
  }

  claim every problem in result {
    if problem.kind is :unused { not @awaits_a_run(problem.directive, rules_run) }
  }

  claim every rule: Text {
    if state_after(@steps, @steps.size, rule).owner is some(index) {
      any problem in result { problem.directive == index and problem.kind is :never_closed }
    }
  }

  needs = Needs.today(self, findings, owners, rules_run)
  block_needs = needs_of_blocks(@steps, @rules.value)
  unclosed = unclosed_steps(@steps)
  var problems = List<Problem>()
  for index, directive in @directives {
    // Nothing that's been said so far is unfair.
    invariant every problem in problems { @is_fair(problem) }

    invariant every problem in problems {
      if problem.kind is :unused {
        @is_needless(problem.directive, findings)
          and not @awaits_a_run(problem.directive, rules_run)
      }
    }

    // Each earlier directive has the problems that it's due.
    invariant every done in 0..index {
      @awaits_a_run(done, rules_run) or @is_accounted_for(done, findings, problems)
    }

    invariant every done in unclosed {
      done >= index
        or any problem in problems { problem.directive == done and problem.kind is :never_closed }
    }

    if defect_of(directive, @today) is some(kind) {
      problems.push(Problem { directive: index, kind })
    } else if directive.disables() {
      need = needs.of(@steps, index)
      prove (need is not :unneeded)
        == (@awaits_a_run(index, rules_run) or any finding in findings { @blame(finding) == index })
      prove every rule: Text { is_idle(@steps, index, rule) }
      match need {
        :unneeded => problems.push(Problem { directive: index, kind: :unused })
        :partly_needed(_) => {
          names = need.unneeded_names(directive)
          problems.push(Problem { directive: index, kind: :unused_names(names) })
        }
        :needed => {}
      }
    } else if block_needs[index] is :unneeded {
      prove not is_needed_for_blocks(@steps, index, @rules.value)
      prove @is_needless(index, findings)
      problems.push(Problem { directive: index, kind: :unused })
    }

    if unclosed.has(index) {
      problems.push(Problem { directive: index, kind: :never_closed })
    }
  }

  problems
}

// This takes the rules one at a time, so that only one timeline is ever in memory.
fn Scopes.owners_of(self, findings: [Finding]) -> List<Size?> {
  claim result.size == findings.size
  claim every index, finding in findings { result[index] == @blame(finding) }

  var owners = List<Size?>.filled(findings.size, none)
  by_rule = indexes_by_rule(findings)
  for rule, indexes in by_rule {
    invariant every index, finding in findings {
      owners[index] == if _rest.has(finding.rule) { none } else { @blame(finding) }
    }

    if not @rules.value.has(rule) { continue }
    timeline = Timeline.of(@steps, rule)
    spec before = owners
    for done, index in indexes {
      invariant every other, finding in findings {
        owners[other] == if indexes[..done].has(other) { @blame(finding) } else { before[other] }
      }

      owners[index] = timeline.owner(@steps, findings[index].position)
    }
  }

  owners
}
