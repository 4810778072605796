// Decides what a cleanup leaves of each directive, and turns that into edits to the comments.
part of scopes

// `rewrite` has a comment's whole new text, without its markers.
pub type Change = delete | rewrite(Text)

// `comment` is an index among the comments that were passed in.
pub data Edit { comment: Size, change: Change }

// For each step, whether each of its targets stays. A directive in force has a target for each
// name, or just one if it has no names, and goes when they all do. An ignored one has none to lose.
pub type Plan = List<List<Bool>>

// Returns the edits that remove a file's stale directives and names, in the order of the
// directives. Pass all of the file's findings, and `rules_run` as for a report. Unlike a report, it
// counts a directive as needed if it will be responsible for a finding once others have expired.
//
// If you give `lines`, in any order, a comment is edited only if it has one of them, or is a
// disable-next-line that silences one.
//
// Apply the edits all together, since one alone may silence more or less. Leave a line break in
// place of a deleted comment of several lines.
pub fn Scopes.cleanup(
  self,
  findings: [Finding],
  rules_run: [Text]? = none,
  lines: [Line]? = none,
) -> List<Edit> {
  claim carries_out(result, @plan(findings, rules_run, @editable(lines)), @directives)

  // A directive is never edited if it's ignored, uncovered or may hold prose, and nor is an enable,
  // a save or a restore that follows an ignored one that may need it.
  claim every entry in result {
    any index, directive in @directives {
      directive.comment == entry.comment
        and directive.is_in_force(@today)
        and is_covered(directive, @steps[index], lines)
        and not @may_hold_prose(index)
        and (directive.disables() or not follows_ignored(@directives, index, @today))
    }
  }

  @edits_for(@plan(findings, rules_run, @editable(lines)))
}

internal fn Scopes.editable(self, lines: [Line]?) -> List<Bool> {
  claim result.size == @directives.size
  claim every index, directive in @directives {
    result[index] == (is_covered(directive, @steps[index], lines) and not @may_hold_prose(index))
  }

  covered = covered_by(lines, @directives, @steps)
  List.filled_by(covered.size, index => covered[index] and not @may_hold_prose(index))
}

// A cleanup keeps such a comment, since nobody can tell a long reason from a copyright notice, or
// a "save" with no prefix from an ordinary comment.
internal fn Scopes.may_hold_prose(self, index: Size) -> Bool {
  proved require index < @directives.size

  has_break_in_reason(@texts[index], @prefix)
    or (@prefix.is_empty() and @directives[index].is_plain_word())
}

internal fn Scopes.plan(self, findings: [Finding], rules_run: [Text]?, editable: [Bool]) -> Plan {
  proved require editable.size == @directives.size
  claim is_plan_for(result, @steps)
  claim every index, stays in result { editable[index] or not stays.has(false) }

  // cleanup_law.stet carries this over to the file that's parsed again.
  claim every finding: Finding {
    if findings.has(finding) or @didnt_run(finding.rule, rules_run) {
      every day: Int {
        if @today.day_number() <= day {
          owner_after(result, @steps, finding.rule, finding.position, day)
            == @blame_on(finding, day)
        }
      }
    }
  }

  claim every index, directive in @directives {
    if directive.disables() and directive.is_in_force(@today) and editable[index] {
      is_deleted(result[index])
        != (@awaits_a_run(index, rules_run)
          or any finding in findings { @will_blame(finding, index) })
    }
  }

  claim every index, directive in @directives {
    if follows_ignored(@directives, index, @today) and not directive.disables() {
      not result[index].has(false)
    }
  }

  needs = Needs.from_today_on(self, findings, rules_run)
  plan = plan_cleanup(@directives, @steps, @today, @rules.value, needs, editable)

  // Whoever is responsible for a finding on a later day has its rule in a target that's in use.
  prove every finding in findings {
    every day: Int {
      if @today.day_number() <= day and @blame_on(finding, day) is some(owner) {
        needs.by_findings[owner].has_rule(@steps[owner], finding.rule)
      }
    }
  }

  prove every index, directive in @directives {
    if directive.disables() and directive.is_in_force(@today) and editable[index] {
      is_deleted(plan[index])
        != (@awaits_a_run(index, rules_run)
          or any finding in findings { @will_blame(finding, index) })
    }
  } by {
    is_deleted_unless_needed(self, index, plan[index], findings, rules_run)
  }

  plan
}

proof fn is_deleted_unless_needed(
  scopes: Scopes,
  index: Int,
  stays: [Bool],
  findings: [Finding],
  rules_run: [Text]?,
) {
  require scopes.steps.get(index) is some(step)
    and step.action is not :enable | :save | :restore
    and stays.size == step.targets.size
    and not stays.is_empty()
    and every target, rules in step.targets {
      stays[target] == any rule in rules.value {
        scopes.will_silence(index, rule, findings) or scopes.didnt_run(rule, rules_run)
      }
    }

  claim is_deleted(stays)
    != (scopes.awaits_a_run(index, rules_run)
      or any finding in findings { scopes.will_blame(finding, index) })

  prove stays.has(true) == any rule in scopes.rules.value {
    is_about(scopes.steps[index], rule)
      and (scopes.will_silence(index, rule, findings) or scopes.didnt_run(rule, rules_run))
  }
}

// A step that isn't `editable` keeps all its targets, and the others are judged with it in place.
fn plan_cleanup(
  directives: [Directive],
  steps: [Step],
  today: Date,
  rules: Set<Text>,
  needs: Needs,
  editable: [Bool],
) -> Plan {
  proved require directives.size == steps.size and are_needs_of(needs.by_findings, steps)
  proved require editable.size == steps.size
  proved require every index, step in steps { has_shape_of(step, directives[index], today) }
  proved require are_within(steps, rules)
  claim is_plan_for(result, steps)
  claim trims_disables(result, directives, steps, needs, editable)
  claim spares_owners(result, steps, needs)
  claim every index, stays in result { editable[index] or not stays.has(false) }
  claim every index, directive in directives {
    if follows_ignored(directives, index, today) and not directive.disables() {
      not result[index].has(false)
    }
  }

  end = directives.find_where(directive => may_need_closers(directive, today)) else steps.size
  var plan = trim_disables(directives, steps, needs, editable)
  proof trimming_disables_spares_owners(plan, directives, steps, today, needs, editable)
  trim_closers(edit plan, steps, rules, editable, end)
  delete_idle_pairs(edit plan, steps, editable, end)
  plan
}

// Whether a directive is ignored, but might open a block or a save once it's mended or renewed.
fn may_need_closers(directive: Directive, today: Date) -> Bool {
  match directive.reading {
    :malformed(_) | :misspelled(_) => true
    :understood(instruction) => instruction.verb == :disable and has_expired(instruction, today)
  }
}

// Leaves an editable directive that disables with the targets that it needs, and any other with all
// it has.
fn trim_disables(directives: [Directive], steps: [Step], needs: Needs, editable: [Bool]) -> Plan {
  proved require directives.size == steps.size and are_needs_of(needs.by_findings, steps)
  proved require editable.size == steps.size
  claim is_plan_for(result, steps)
  claim trims_disables(result, directives, steps, needs, editable)
  claim every index, directive in directives {
    (editable[index] and directive.disables()) or not result[index].has(false)
  }

  List.filled_by(steps.size, index => {
    if editable[index] and directives[index].disables() {
      flags_of(needs.of(steps, index), steps[index])
    } else {
      List.filled(steps[index].targets.size, true)
    }
  })
}

// Leaves each editable enable and restore before `end` with the targets that the blocks still need.
fn trim_closers(edit plan: Plan, steps: [Step], rules: Set<Text>, editable: [Bool], end: Size) {
  proved require is_plan_for(plan, steps) and end <= steps.size and are_within(steps, rules)
  proved require editable.size == steps.size
  proved require every index, step in steps {
    if step.action is :enable | :restore { not plan[index].has(false) }
  }

  claim is_plan_for(plan, steps)
  claim every index, step in steps {
    (index < end and editable[index] and step.action is :enable | :restore)
      or plan[index] == (old plan)[index]
  }

  claim have_same_owners(old plan, plan, steps)

  left = steps_left(steps, plan)
  needed = needs_of_blocks(left, rules)
  for index in 0..end {
    if editable[index] and steps[index].action is :enable | :restore {
      plan[index] = flags_of(needed[index], steps[index])
    }
  }

  proof trimming_closers_keeps_owners(old plan, plan, steps, left, rules)
}

fn flags_of(need: Need, step: Step) -> List<Bool> {
  proved require need.is_of(step)

  List.filled_by(step.targets.size, target => need.has(target))
}

// Deletes each save and its restore, among the steps before `end`, if both are editable and no
// disable or enable is left between them. Deleting just one would give the other a new partner.
fn delete_idle_pairs(edit plan: Plan, steps: [Step], editable: [Bool], end: Size) {
  proved require is_plan_for(plan, steps) and end <= steps.size and editable.size == steps.size
  proved require every step in steps {
    step.action is :nothing
      or (not step.targets.is_empty()
        and (step.action is not :save | :restore or step.targets.size == 1))
  }

  claim is_plan_for(plan, steps)
  claim every index, step in steps {
    (index < end and editable[index] and step.action is :save | :restore)
      or plan[index] == (old plan)[index]
  }

  claim have_same_owners(old plan, plan, steps)

  var idle_saves = List<Size>()
  for index in 0..end {
    invariant is_plan_for(plan, steps)
    invariant are_idle_saves(idle_saves, plan, steps, index)

    // No pair that's been deleted so far has changed who's responsible anywhere.
    invariant have_same_owners(old plan, plan, steps)

    if not plan[index].has(true) { continue }
    match steps[index].action {
      :save => idle_saves.push(index)
      :disable | :enable => idle_saves.clear()
      :restore => if idle_saves.pop() is some(save) and editable[save] and editable[index] {
        spec before = plan
        plan[save] = [false]
        plan[index] = [false]
        proof deleting_pair_keeps_owners(before, plan, steps, save, index)
        proof deleting_pair_keeps_outer_saves(before, plan, steps, idle_saves, save, index)
      }
      :nothing | :silence_line(_) | :silence_file => {}
    }
  }
}

// A step that goes is left as one that does nothing, so that the others keep their indexes.
fn steps_left(steps: [Step], plan: Plan) -> List<Step> {
  proved require is_plan_for(plan, steps)
  claim result.size == steps.size
  claim every index, step in steps { is_left_of(result[index], step, plan[index]) }

  List.filled_by(steps.size, index => step_left(steps[index], plan[index]))
}

fn step_left(step: Step, stays: [Bool]) -> Step {
  proved require stays.size == step.targets.size
  claim is_left_of(result, step, stays)

  if not stays.has(false) { return step }

  var targets = List<RuleSet>()
  for index, rules in step.targets {
    if stays[index] { targets.push(rules) }
  }

  action = if stays.has(true) { step.action } else { :nothing }
  Step { start: step.start, action, targets, lapses: step.lapses }
}

internal fn Scopes.edits_for(self, plan: Plan) -> List<Edit> {
  proved require plan.size == @directives.size
  claim carries_out(result, plan, @directives)

  var edits = List<Edit>()
  for index, directive in @directives {
    change = change_for(directive, plan[index], @texts[index], @prefix) else continue
    edits.push(Edit { comment: directive.comment, change })
  }

  edits
}

// Returns none if the directive's comment stays as it is.
fn change_for(directive: Directive, stays: [Bool], text: Str, prefix: Str) -> Change? {
  claim (result is not none) == stays.has(false)
  claim (result is some(:delete)) == is_deleted(stays)

  if not stays.has(false) { return none }
  if not stays.has(true) { return :delete }
  :rewrite(with_only_names(text, prefix, Need.partly_needed(stays).needed_names(directive)))
}
