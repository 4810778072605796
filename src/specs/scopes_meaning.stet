// The terms that the claims of a report and a cleanup use. None of it is compiled.
part of scopes

pub spec fn Scopes.blame(self, finding: Finding) -> Int? {
  responsible(@steps, finding.rule, finding.position)
}

// Who will be responsible on a day, counted as by Date.day_number. cleanup_law.stet shows that a
// parse on that day agrees.
pub spec fn Scopes.blame_on(self, finding: Finding, day: Int) -> Int? {
  responsible_on(@steps, finding.rule, finding.position, day)
}

// Whether a directive is responsible for a finding today, or will be on a later day.
pub spec fn Scopes.will_blame(self, finding: Finding, index: Int) -> Bool {
  any day: Int {
    @today.day_number() <= day and @blame_on(finding, day) == index
  }
}

internal spec fn Scopes.silences(self, index: Int, rule: Str, findings: [Finding]) -> Bool {
  any finding in findings { finding.rule == rule and @blame(finding) == index }
}

internal spec fn Scopes.will_silence(self, index: Int, rule: Str, findings: [Finding]) -> Bool {
  any finding in findings { finding.rule == rule and @will_blame(finding, index) }
}

// Whether the tool has a rule, and left it out of a list of those that ran.
pub spec fn Scopes.didnt_run(self, rule: Str, rules_run: [Text]?) -> Bool {
  @rules.value.has(rule) and rules_run is some(listed) and not listed.has(rule)
}

// Whether a directive is in force, disables, and is about a rule that didn't run.
pub spec fn Scopes.awaits_a_run(self, index: Int, rules_run: [Text]?) -> Bool {
  @steps.get(index) is some(step)
    and step.action is not :enable | :save | :restore
    and any rule in @rules.value { is_about(step, rule) and @didnt_run(rule, rules_run) }
}

// What removal_law.stet needs to know of a directive, to show that it can be removed.
pub spec fn Scopes.is_needless(self, directive: Int, findings: [Finding]) -> Bool {
  every finding in findings {
    @blame(finding) != directive and is_idle(@steps, directive, finding.rule)
  }
}

// A problem is about a real directive, and says that it's ignored just when it is.
pub spec fn Scopes.is_fair(self, problem: Problem) -> Bool {
  @directives.get(problem.directive) is some(directive)
    and if directive.is_in_force(@today) {
      problem.kind is :unused | :unused_names(_) | :never_closed
    } else {
      is_defect_of(problem.kind, directive, @today)
    }
}

// An ignored directive is reported with its reason. One that's in force silences a finding, does
// something to the blocks, or is reported as unused.
pub spec fn Scopes.is_accounted_for(
  self,
  index: Int,
  findings: [Finding],
  problems: [Problem],
) -> Bool {
  directive = @directives.get(index) else return true
  if directive.is_in_force(@today) {
    is_needed_for_blocks(@steps, index, @rules.value)
      or (any finding in findings { @blame(finding) == index })
      or any problem in problems { problem.directive == index and problem.kind is :unused }
  } else {
    any problem in problems {
      problem.directive == index and is_defect_of(problem.kind, directive, @today)
    }
  }
}

// Whether a directive that disables is responsible for a finding today or on a later day, or is
// about a rule that didn't run.
internal spec fn Scopes.is_ever_needed(
  self,
  index: Int,
  findings: [Finding],
  rules_run: [Text]?,
) -> Bool {
  @awaits_a_run(index, rules_run) or any finding in findings { @will_blame(finding, index) }
}

internal spec fn Scopes.may_edit(self, index: Int, lines: [Line]?) -> Bool {
  0 <= index < @directives.size
    and @directives[index].is_in_force(@today)
    and is_covered(@directives[index], @steps[index], lines)
    and not @may_hold_prose(index)
    and (@directives[index].disables() or not follows_ignored(@directives, index, @today))
}
