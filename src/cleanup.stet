// Works out the edits that remove a file's stale directives and names.
//
// A plan starts with each directive locked or untouched. Three stages then decide the fates of the
// untouched ones, each from what the earlier ones left, and the fates become edits to the comments.
part of scopes

// `rewrite` has a comment's whole new text, without its markers.
pub type Change = delete | rewrite(Text)

// `comment` is an index among the comments that were passed in.
pub data Edit { comment: Size, change: Change }

// Returns the edits that remove a file's stale directives and names, in the order of the
// directives. Pass all of the file's findings, and `rules_run` as for a report. Unlike a report, it
// counts a directive as needed if it will be responsible for a finding once others have expired.
//
// If you give `lines`, in any order, a comment is edited only if it has one of them, or is a
// disable-next-line that silences one.
//
// Apply the edits all together, since one alone may silence more or less. Leave a line break in
// place of a deleted comment of several lines.
pub fn Scopes.cleanup(
  self,
  findings: [Finding],
  rules_run: [Text]? = none,
  lines: [Line]? = none,
) -> List<Edit> {
  claim carries_out(result, @plan(findings, rules_run, lines), @directives)

  // A directive is never edited if it's ignored, uncovered or may hold prose, and nor is an enable,
  // a save or a restore that follows an ignored one that may need it.
  claim every entry in result {
    any index, directive in @directives {
      directive.comment == entry.comment
        and directive.is_in_force(@today)
        and is_covered(directive, @steps[index], lines)
        and not @may_hold_prose(index)
        and (directive.disables() or not follows_ignored(@directives, index, @today))
    }
  }

  @edits_for(@plan(findings, rules_run, lines))
}

internal fn Scopes.plan(self, findings: [Finding], rules_run: [Text]?, lines: [Line]?) -> Plan {
  claim is_plan_for(result, @steps)
  claim every index, fate in result { @may_edit(index, lines) or fate is :locked }

  // cleanup_law.stet carries this over to the file that's parsed again.
  claim every finding: Finding {
    if findings.has(finding) or @didnt_run(finding.rule, rules_run) {
      every day: Int {
        if @today.day_number() <= day {
          owner_after(result, @steps, finding.rule, finding.position, day)
            == @blame_on(finding, day)
        }
      }
    }
  }

  claim every index, directive in @directives {
    if directive.disables() and @may_edit(index, lines) {
      (result[index] is :deleted) != @is_ever_needed(index, findings, rules_run)
    }
  }

  needs = Needs.from_today_on(self, findings, rules_run)
  plan = take_stages(@starting_plan(lines), @steps, @rules.value, needs)

  // Whoever is responsible for a finding on a later day has its rule in a target that's needed.
  prove every finding in findings {
    every day: Int {
      if @today.day_number() <= day and @blame_on(finding, day) is some(owner) {
        needs.by_findings[owner].has_rule(@steps[owner], finding.rule)
      }
    }
  }

  prove every index, directive in @directives {
    if directive.disables() and @may_edit(index, lines) {
      (plan[index] is :deleted) != @is_ever_needed(index, findings, rules_run)
    }
  } by {
    is_deleted_unless_needed(self, index, plan[index], findings, rules_run)
  }

  plan
}

// Locks each directive that a cleanup has to leave alone.
internal fn Scopes.starting_plan(self, lines: [Line]?) -> Plan {
  claim is_start_for(result, @steps)
  claim every index, fate in result {
    if @may_edit(index, lines) { fate is :untouched } else { fate is :locked }
  }

  covered = covered_by(lines, @directives, @steps)
  first_ignored =
    @directives.find_where(directive => may_need_closers(directive, @today)) else @steps.size

  List<Fate>.filled_by(@steps.size, index => {
    is_ignored = @steps[index].targets.is_empty()
    may_close_ignored = index > first_ignored and not @directives[index].disables()
    if is_ignored or may_close_ignored or not covered[index] or @may_hold_prose(index) {
      :locked
    } else {
      :untouched
    }
  })
}

// Whether a directive is ignored, but might open a block or a save once it's mended or renewed.
fn may_need_closers(directive: Directive, today: Date) -> Bool {
  match directive.reading {
    :malformed(_) | :misspelled(_) => true
    :understood(instruction) => instruction.verb == :disable and has_expired(instruction, today)
  }
}

// Nobody can tell a long reason from a copyright notice, or a "save" with no prefix from an
// ordinary comment.
internal fn Scopes.may_hold_prose(self, index: Size) -> Bool {
  proved require index < @directives.size

  has_break_in_reason(@texts[index], @prefix)
    or (@prefix.is_empty() and @directives[index].is_plain_word())
}

fn take_stages(take start: Plan, steps: [Step], rules: Set<Text>, needs: Needs) -> Plan {
  proved require is_start_for(start, steps) and are_needs_of(needs.by_findings, steps)
  proved require are_within(steps, rules)
  claim is_plan_for(result, steps) and keeps_locks(old start, result)
  claim trims_disables(old start, result, steps, needs)
  claim spares_owners(result, steps, needs)

  var plan = take start
  trim_disables(edit plan, steps, needs)
  proof trimming_disables_spares_owners(old start, plan, steps, needs)
  trim_closers(edit plan, steps, rules)
  delete_idle_pairs(edit plan, steps)
  plan
}

// Stage 1 leaves each directive that disables with the names that it needs.
fn trim_disables(edit plan: Plan, steps: [Step], needs: Needs) {
  proved require is_start_for(plan, steps) and are_needs_of(needs.by_findings, steps)
  claim is_plan_for(plan, steps) and keeps_locks(old plan, plan)
  claim trims_disables(old plan, plan, steps, needs)
  claim every index, step in steps {
    step.action is not :enable | :save | :restore or plan[index] == (old plan)[index]
  }

  for index, step in steps {
    if plan[index] is :untouched and step.action is not :enable | :save | :restore {
      plan[index] = Fate.of(needs.of(steps, index))
    }
  }
}

// Stage 2 leaves each enable and restore with what the remaining blocks need of it.
fn trim_closers(edit plan: Plan, steps: [Step], rules: Set<Text>) {
  proved require is_plan_for(plan, steps) and are_within(steps, rules)
  claim is_plan_for(plan, steps) and keeps_locks(old plan, plan)
  claim every index, step in steps {
    step.action is :enable | :restore or plan[index] == (old plan)[index]
  }

  claim have_same_owners(old plan, plan, steps)

  left = steps_left(steps, plan)
  needs = needs_of_blocks(left, rules)
  for index, step in steps {
    if plan[index] is :untouched and step.action is :enable | :restore {
      plan[index] = Fate.of(needs[index])
    }
  }

  proof trimming_closers_keeps_owners(old plan, plan, steps, left, rules)
}

// Stage 3 deletes each save and its restore, if no disable or enable is left between them. Both
// have to go or neither, since deleting just one would give the other a new partner.
fn delete_idle_pairs(edit plan: Plan, steps: [Step]) {
  proved require is_plan_for(plan, steps)
  claim is_plan_for(plan, steps) and keeps_locks(old plan, plan)
  claim every index, step in steps {
    step.action is :save | :restore or plan[index] == (old plan)[index]
  }

  claim have_same_owners(old plan, plan, steps)

  var idle_saves = List<Size>()
  for index, step in steps {
    invariant is_plan_for(plan, steps)
    invariant are_idle_saves(idle_saves, plan, steps, index)

    // No pair that's been deleted so far has changed who's responsible anywhere.
    invariant have_same_owners(old plan, plan, steps)

    if plan[index] is :deleted { continue }
    match step.action {
      :save => idle_saves.push(index)
      :disable | :enable => idle_saves.clear()
      :restore => {
        save = idle_saves.pop() else continue
        if plan[save] is :locked or plan[index] is :locked { continue }
        spec before = plan
        plan[save] = :deleted
        plan[index] = :deleted
        proof deleting_pair_keeps_owners(before, plan, steps, save, index)
        proof deleting_pair_keeps_outer_saves(before, plan, steps, idle_saves, save, index)
      }
      :nothing | :silence_line(_) | :silence_file => {}
    }
  }
}

// A step that goes is left as one that does nothing, so that the others keep their indexes.
fn steps_left(steps: [Step], plan: Plan) -> List<Step> {
  proved require is_plan_for(plan, steps)
  claim result.size == steps.size
  claim every index, step in steps { is_left_of(result[index], step, plan[index]) }

  List.filled_by(steps.size, index => step_left(steps[index], plan[index]))
}

fn step_left(step: Step, fate: Fate) -> Step {
  proved require is_fate_for(fate, step)
  claim is_left_of(result, step, fate)

  match fate {
    :locked | :untouched => step
    :trimmed(need) => {
      var targets = List<RuleSet>()
      for target, rules in step.targets {
        if need.has(target) { targets.push(rules) }
      }

      Step { start: step.start, action: step.action, targets, lapses: step.lapses }
    }
    :deleted => Step { start: step.start, action: :nothing, targets: [], lapses: step.lapses }
  }
}

fn Scopes.edits_for(self, plan: Plan) -> List<Edit> {
  proved require plan.size == @directives.size
  claim carries_out(result, plan, @directives)

  var edits = List<Edit>()
  for index, directive in @directives {
    change = change_for(directive, plan[index], @texts[index], @prefix) else continue
    edits.push(Edit { comment: directive.comment, change })
  }

  edits
}

// Returns none if the directive's comment stays as it is.
fn change_for(directive: Directive, fate: Fate, text: Str, prefix: Str) -> Change? {
  claim (result is not none) == fate.is_edited()
  claim (result is some(:delete)) == (fate is :deleted)

  match fate {
    :locked | :untouched => none
    :trimmed(need) => :rewrite(with_only_names(text, prefix, need.needed_names(directive)))
    :deleted => :delete
  }
}
