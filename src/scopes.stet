// A tool's parser, and the scopes that it finds in one file.
import time { Date }
import unicode
import ./catalog { Catalog, Group, RuleSet, SetupError, is_valid_setup }
import ./cleanup { Edit, Plan, change_for, plan_cleanup }
import ./directives { Comment, Directive, are_in_order, are_read_from, find_directives, step_for }
import ./later_owners { owners_from }
import ./listed_lines { covered_by, is_covered }
import ./problems { Problem, defect_of, is_defect_of }
import ./regions { Region, are_tidy, assigns, regions_of }
import ./syntax { has_break_in_reason }
import ./timeline { Line, Position, Step, Timeline }
import ./unclosed { unclosed_steps }
import ./usage { mark_targets, names_flagged, needed_for_blocks, needed_targets }
import ./specs/directive_meaning { has_shape_of, is_step_for }
import ./specs/plan_meaning {
  carries_out, follows_ignored, is_deleted, is_plan_for, keeps_rule, owner_after,
}
import ./specs/step_meaning {
  is_about, is_idle, is_in_order, is_needed_for_blocks, reaches, responsible, responsible_on,
  state_after,
}

// Make one for a tool, and use it on each file.
pub type Parser { internal readonly prefix: Text, internal readonly catalog: Catalog }

// The prefix is what each directive begins with, such as "lint:", and may be empty.
pub fn Parser.new(prefix: Str, rules: [Text], groups: [Group] = []) -> Parser fails SetupError {
  claim succeeds == is_valid_setup(rules, groups)
  claim if succeeds { result.catalog.is_of(rules, groups) }

  Parser { prefix: unicode.trim(prefix), catalog: Catalog.new(rules, groups) }
}

// The comments and the lines that hold content may be in any order.
pub fn Parser.parse(self, comments: [Comment], content_lines: [Line], today: Date) -> Scopes {
  claim result.today == today
  claim identical(result.rules, @catalog.all_rules)
  claim are_read_from(result.directives, comments, @prefix, @catalog)
  claim are_in_order(result.directives)
  claim result.prefix == @prefix
  claim every index, directive in result.directives {
    result.texts[index] == comments[directive.comment].text
  }

  claim identical(result.directives, find_directives(comments, @prefix, @catalog))
  claim every index, directive in result.directives {
    is_step_for(result.steps[index], directive, @catalog, content_lines, today)
  }

  directives = find_directives(comments, @prefix, @catalog)
  content = content_lines.sorted()
  steps = directives.map(directive => step_for(directive, @catalog, content, today))
  texts = directives.map(directive => comments[directive.comment].text)
  Scopes { directives, steps, texts, prefix: @prefix, rules: @catalog.all_rules, today }
}

// One file's directives, in the order of their positions. Results refer to them by index.
pub type Scopes {
  pub readonly directives: List<Directive>,
  internal readonly steps: List<Step>,
  texts: List<Text>,  // Each directive's comment as it was written, for a cleanup to rewrite.
  prefix: Text,
  rules: RuleSet,
  today: Date,
}
  claim @steps.size == @directives.size and is_in_order(@steps)
  claim @texts.size == @directives.size
  claim every index, directive in @directives { has_shape_of(@steps[index], directive, @today) }
  claim every index, directive in @directives { @steps[index].start == directive.start }
  claim every step in @steps {
    every rules in step.targets { @rules.value.has_all(rules.value) }
  }

  // A malformed, misspelled or expired directive does nothing at all.
  claim every index, directive in @directives {
    directive.is_in_force(@today) or @steps[index].action is :nothing
  }

// Returns the regions where a rule is off, in order and without overlaps, or none if the tool has
// no such rule.
pub fn Scopes.regions(self, rule: Str) -> List<Region>? {
  claim (result is not none) == @rules.value.has(rule)
  claim if result is some(regions) { are_tidy(regions) }

  // A finding is silenced exactly when it lies in a region, and by that region's directive.
  claim every finding: Finding {
    if finding.rule == rule { assigns(result else [], finding.position, @blame(finding)) }
  }

  if @rules.value.has(rule) { regions_of(@steps, rule) } else { none }
}

// Something that one of the tool's rules found.
pub data Finding { rule: Text, position: Position }

// The index of a finding, and of the directive that's responsible for silencing it.
pub data Silenced { finding: Size, directive: Size }

// Findings are given by their indexes, in the order that they were passed in. Problems are in the
// order of their directives.
pub data Report { shown: List<Size>, silenced: List<Silenced>, problems: List<Problem> }

// A finding whose rule the parser wasn't told of, such as a syntax error, is always shown.
// If the tool ran only some of its rules, list them, so that no directive or name for another rule
// is called unused.
pub fn Scopes.report(self, findings: [Finding], rules_run: [Text]? = none) -> Report {
  // Every finding is shown or silenced, exactly once.
  claim every index in 0..findings.size {
    result.shown.count(shown => shown == index)
        + result.silenced.count(entry => entry.finding == index)
      == 1
  }

  claim every index in result.shown { index < findings.size and @blame(findings[index]) is none }
  claim every entry in result.silenced {
    entry.finding < findings.size and @blame(findings[entry.finding]) == entry.directive
  }

  // Nothing is hidden by a directive that's void, or that's about another rule or another place.
  claim every entry in result.silenced {
    spec finding = findings[entry.finding]
    @directives[entry.directive].is_in_force(@today)
      and reaches(@steps[entry.directive], finding.rule, finding.position)
  }

  claim every problem in result.problems {
    if problem.kind is :unused { @is_needless(problem.directive, findings) }
  }

  claim every problem in result.problems { @is_fair(problem) }
  claim every index in 0..@directives.size {
    @awaits_a_run(index, rules_run) or @is_accounted_for(index, findings, result.problems)
  }

  // A directive that might silence a rule that didn't run is never called unused.
  claim every problem in result.problems {
    if problem.kind is :unused { not @awaits_a_run(problem.directive, rules_run) }
  }

  // No block hides a rule to the end of the file without a word.
  claim every rule: Text {
    if state_after(@steps, @steps.size, rule).owner is some(index) {
      any problem in result.problems {
        problem.directive == index and problem.kind is :never_closed
      }
    }
  }

  // A timeline takes a pass over the steps, and the findings may name any number of other rules.
  claim before Timeline.of(_, rule) { @rules.value.has(rule) }

  owners = @owners_of(findings)
  var shown = List<Size>(), silenced = List<Silenced>()
  for finding, owner in owners {
    invariant every index in 0..findings.size {
      shown.count(other => other == index) + silenced.count(entry => entry.finding == index)
        == if index < finding { 1 } else { 0 }
    }

    match owner {
      some(directive) => silenced.push(Silenced { finding, directive })
      none => shown.push(finding)
    }
  }

  Report { shown, silenced, problems: @problems(findings, owners, rules_run) }
}

// Returns the edits that remove a file's stale directives and names, in the order of the
// directives. Pass all of the file's findings, and `rules_run` as for a report. Unlike a report, it
// counts a directive as needed if it will be responsible for a finding once others have expired.
//
// If you give `lines`, in any order, a comment is edited only if it has one of them, or is a
// disable-next-line that silences one.
//
// Apply the edits all together, since one alone may silence more or less. Leave a line break in
// place of a deleted comment of several lines.
pub fn Scopes.cleanup(
  self,
  findings: [Finding],
  rules_run: [Text]? = none,
  lines: [Line]? = none,
) -> List<Edit> {
  claim carries_out(result, @plan(findings, rules_run, @editable(lines)), @directives)

  // A directive is never edited if it's ignored, uncovered or may hold prose, and nor is an enable,
  // a save or a restore that follows an ignored one that may need it.
  claim every entry in result {
    any index, directive in @directives {
      directive.comment == entry.comment
        and directive.is_in_force(@today)
        and is_covered(directive, @steps[index], lines)
        and not @may_hold_prose(index)
        and (directive.disables() or not follows_ignored(@directives, index, @today))
    }
  }

  @edits_for(@plan(findings, rules_run, @editable(lines)))
}

internal fn Scopes.editable(self, lines: [Line]?) -> List<Bool> {
  claim result.size == @directives.size
  claim every index, directive in @directives {
    result[index] == (is_covered(directive, @steps[index], lines) and not @may_hold_prose(index))
  }

  covered = covered_by(lines, @directives, @steps)
  List.filled_by(covered.size, index => covered[index] and not @may_hold_prose(index))
}

// A cleanup keeps such a comment, since nobody can tell a long reason from a copyright notice, or
// a "save" with no prefix from an ordinary comment.
internal fn Scopes.may_hold_prose(self, index: Size) -> Bool {
  proved require index < @directives.size

  has_break_in_reason(@texts[index], @prefix)
    or (@prefix.is_empty() and @directives[index].is_plain_word())
}

internal fn Scopes.edits_for(self, plan: Plan) -> List<Edit> {
  proved require plan.size == @directives.size
  claim carries_out(result, plan, @directives)

  var edits = List<Edit>()
  for index, directive in @directives {
    change = change_for(directive, plan[index], @texts[index], @prefix) else continue
    edits.push(Edit { comment: directive.comment, change })
  }

  edits
}

internal fn Scopes.plan(self, findings: [Finding], rules_run: [Text]?, editable: [Bool]) -> Plan {
  proved require editable.size == @directives.size
  claim is_plan_for(result, @steps)
  claim every index, stays in result { editable[index] or not stays.has(false) }

  // cleanup_law.stet carries this over to the file that's parsed again.
  claim every finding: Finding {
    if findings.has(finding) or @didnt_run(finding.rule, rules_run) {
      every day: Int {
        if @today.day_number() <= day {
          owner_after(result, @steps, finding.rule, finding.position, day)
            == @blame_on(finding, day)
        }
      }
    }
  }

  claim every index, directive in @directives {
    if directive.disables() and directive.is_in_force(@today) and editable[index] {
      is_deleted(result[index])
        != (@awaits_a_run(index, rules_run)
          or any finding in findings { @will_blame(finding, index) })
    }
  }

  claim every index, directive in @directives {
    if follows_ignored(@directives, index, @today) and not directive.disables() {
      not result[index].has(false)
    }
  }

  in_use = @targets_in_use(findings)
  not_run = @rules_not_run(rules_run)
  plan = plan_cleanup(@directives, @steps, @today, @rules.value, in_use, not_run, editable)

  // Whoever is responsible for a finding on a later day has its rule in a target that's in use.
  prove every finding in findings {
    every day: Int {
      if @today.day_number() <= day and @blame_on(finding, day) is some(owner) {
        keeps_rule(@steps[owner], in_use[owner], finding.rule)
      }
    }
  }

  prove every index, directive in @directives {
    if directive.disables() and directive.is_in_force(@today) and editable[index] {
      is_deleted(plan[index])
        != (@awaits_a_run(index, rules_run)
          or any finding in findings { @will_blame(finding, index) })
    }
  } by {
    is_deleted_unless_needed(self, index, plan[index], findings, rules_run)
  }

  plan
}

proof fn is_deleted_unless_needed(
  scopes: Scopes,
  index: Int,
  stays: [Bool],
  findings: [Finding],
  rules_run: [Text]?,
) {
  require scopes.steps.get(index) is some(step)
    and step.action is not :enable | :save | :restore
    and stays.size == step.targets.size
    and not stays.is_empty()
    and every target, rules in step.targets {
      stays[target] == any rule in rules.value {
        scopes.will_silence(index, rule, findings) or scopes.didnt_run(rule, rules_run)
      }
    }

  claim is_deleted(stays)
    != (scopes.awaits_a_run(index, rules_run)
      or any finding in findings { scopes.will_blame(finding, index) })

  prove stays.has(true) == any rule in scopes.rules.value {
    is_about(scopes.steps[index], rule)
      and (scopes.will_silence(index, rule, findings) or scopes.didnt_run(rule, rules_run))
  }
}

pub spec fn Scopes.blame(self, finding: Finding) -> Int? {
  responsible(@steps, finding.rule, finding.position)
}

// Who will be responsible on a day, counted as by Date.day_number. cleanup_law.stet shows that a
// parse on that day agrees.
pub spec fn Scopes.blame_on(self, finding: Finding, day: Int) -> Int? {
  responsible_on(@steps, finding.rule, finding.position, day)
}

// Whether a directive is responsible for a finding today, or will be on a later day.
pub spec fn Scopes.will_blame(self, finding: Finding, index: Int) -> Bool {
  any day: Int {
    @today.day_number() <= day and @blame_on(finding, day) == index
  }
}

spec fn Scopes.will_silence(self, index: Int, rule: Str, findings: [Finding]) -> Bool {
  any finding in findings { finding.rule == rule and @will_blame(finding, index) }
}

// Whether the tool has a rule, and left it out of a list of those that ran.
pub spec fn Scopes.didnt_run(self, rule: Str, rules_run: [Text]?) -> Bool {
  @rules.value.has(rule) and rules_run is some(listed) and not listed.has(rule)
}

// Whether a directive is in force, disables, and is about a rule that didn't run.
pub spec fn Scopes.awaits_a_run(self, index: Int, rules_run: [Text]?) -> Bool {
  @steps.get(index) is some(step)
    and step.action is not :enable | :save | :restore
    and any rule in @rules.value { is_about(step, rule) and @didnt_run(rule, rules_run) }
}

// What removal_law.stet needs to know of a directive, to show that it can be removed.
pub spec fn Scopes.is_needless(self, directive: Int, findings: [Finding]) -> Bool {
  every finding in findings {
    @blame(finding) != directive and is_idle(@steps, directive, finding.rule)
  }
}

// A problem is about a real directive, and says that it's ignored just when it is.
pub spec fn Scopes.is_fair(self, problem: Problem) -> Bool {
  @directives.get(problem.directive) is some(directive)
    and if directive.is_in_force(@today) {
      problem.kind is :unused | :unused_names(_) | :never_closed
    } else {
      is_defect_of(problem.kind, directive, @today)
    }
}

// An ignored directive is reported with its reason. One that's in force silences a finding, does
// something to the blocks, or is reported as unused.
pub spec fn Scopes.is_accounted_for(
  self,
  index: Int,
  findings: [Finding],
  problems: [Problem],
) -> Bool {
  directive = @directives.get(index) else return true
  if directive.is_in_force(@today) {
    is_needed_for_blocks(@steps, index, @rules.value)
      or (any finding in findings { @blame(finding) == index })
      or any problem in problems { problem.directive == index and problem.kind is :unused }
  } else {
    any problem in problems {
      problem.directive == index and is_defect_of(problem.kind, directive, @today)
    }
  }
}

fn Scopes.problems(
  self,
  findings: [Finding],
  owners: [Size?],
  rules_run: [Text]?,
) -> List<Problem> {
  proved require owners.size == findings.size
  proved require every index, finding in findings { owners[index] == @blame(finding) }
  claim every problem in result {
    if problem.kind is :unused { @is_needless(problem.directive, findings) }
  }

  claim every problem in result { @is_fair(problem) }
  claim every index in 0..@directives.size {
    @awaits_a_run(index, rules_run) or @is_accounted_for(index, findings, result)
  }

  claim every problem in result {
    if problem.kind is :unused { not @awaits_a_run(problem.directive, rules_run) }
  }

  claim every rule: Text {
    if state_after(@steps, @steps.size, rule).owner is some(index) {
      any problem in result { problem.directive == index and problem.kind is :never_closed }
    }
  }

  for_blocks = needed_for_blocks(@steps, @rules.value)
  silenced_rules = rules_by_owner(findings, owners, @steps.size)
  not_run = @rules_not_run(rules_run)
  unclosed = unclosed_steps(@steps)
  var problems = List<Problem>()
  for index, directive in @directives {
    // Nothing that's been said so far is unfair.
    invariant every problem in problems { @is_fair(problem) }

    invariant every problem in problems {
      if problem.kind is :unused {
        @is_needless(problem.directive, findings)
          and not @awaits_a_run(problem.directive, rules_run)
      }
    }

    // Each earlier directive has the problems that it's due.
    invariant every done in 0..index {
      @awaits_a_run(done, rules_run) or @is_accounted_for(done, findings, problems)
    }

    invariant every done in unclosed {
      done >= index
        or any problem in problems { problem.directive == done and problem.kind is :never_closed }
    }

    if defect_of(directive, @today) is some(kind) {
      problems.push(Problem { directive: index, kind })
    } else if directive.disables() {
      needed = needed_targets(@steps[index], silenced_rules[index], not_run)
      prove needed.has(true)
        == (@awaits_a_run(index, rules_run) or any finding in findings { @blame(finding) == index })
      prove every rule: Text { is_idle(@steps, index, rule) }
      if not needed.has(true) {
        problems.push(Problem { directive: index, kind: :unused })
      } else if needed.has(false) {
        names = names_flagged(directive, needed, false)
        problems.push(Problem { directive: index, kind: :unused_names(names) })
      }
    } else if not for_blocks[index].has(true) {
      prove not is_needed_for_blocks(@steps, index, @rules.value)
      prove @is_needless(index, findings)
      problems.push(Problem { directive: index, kind: :unused })
    }

    if unclosed.has(index) {
      problems.push(Problem { directive: index, kind: :never_closed })
    }
  }

  problems
}

fn Scopes.rules_not_run(self, rules_run: [Text]?) -> Set<Text> {
  claim every rule: Text { result.has(rule) == @didnt_run(rule, rules_run) }

  if rules_run is some(listed) { @rules.value.difference(Set.of(listed)) } else { Set() }
}

// This takes the rules one at a time, so that only one timeline is ever in memory.
fn Scopes.owners_of(self, findings: [Finding]) -> List<Size?> {
  claim result.size == findings.size
  claim every index, finding in findings { result[index] == @blame(finding) }

  var owners = List<Size?>.filled(findings.size, none)
  by_rule = indexes_by_rule(findings)
  for rule, indexes in by_rule {
    invariant every index, finding in findings {
      owners[index] == if _rest.has(finding.rule) { none } else { @blame(finding) }
    }

    if not @rules.value.has(rule) { continue }
    timeline = Timeline.of(@steps, rule)
    spec before = owners
    for done, index in indexes {
      invariant every other, finding in findings {
        owners[other] == if indexes[..done].has(other) { @blame(finding) } else { before[other] }
      }

      owners[index] = timeline.owner(@steps, findings[index].position)
    }
  }

  owners
}

// Returns, for each step, which targets have a finding that it's responsible for, today or later.
// Listing the findings' rules instead could take memory for every rule at every step.
fn Scopes.targets_in_use(self, findings: [Finding]) -> Plan {
  claim is_plan_for(result, @steps)
  claim every index, step in @steps {
    every target, rules in step.targets {
      result[index][target] == any rule in rules.value { @will_silence(index, rule, findings) }
    }
  }

  var in_use = @steps.map(step => List.filled(step.targets.size, false))
  by_rule = indexes_by_rule(findings)
  for rule, indexes in by_rule {
    invariant is_plan_for(in_use, @steps)
    invariant every index, step in @steps {
      every target, rules in step.targets {
        in_use[index][target] == any done in rules.value {
          not _rest.has(done) and @will_silence(index, done, findings)
        }
      }
    }

    if not @rules.value.has(rule) { continue }
    positions = indexes.map(index => findings[index].position)
    owners = owners_from(@today.day_number(), @steps, rule, positions)
    prove every owner in owners { @will_silence(owner, rule, findings) }
    prove every finding in findings {
      if finding.rule == rule { positions.has(finding.position) }
    }

    prove every index in 0..@steps.size {
      owners.has(index) == @will_silence(index, rule, findings)
    }

    spec before = in_use
    for count, owner in owners {
      invariant is_plan_for(in_use, @steps)
      invariant every index, step in @steps {
        every target, rules in step.targets {
          in_use[index][target]
            == (before[index][target] or (rules.value.has(rule) and owners[..count].has(index)))
        }
      }

      mark_targets(edit in_use[owner], @steps[owner], rule)
    }
  }

  in_use
}

fn indexes_by_rule(findings: [Finding]) -> Map<Text, List<Size>> {
  claim every rule, indexes in result {
    every index in indexes { index < findings.size and findings[index].rule == rule }
  }

  claim every index, finding in findings {
    result.get(finding.rule) is some(indexes) and indexes.has(index)
  }

  var indexes = Map<Text, List<Size>>()
  for index, finding in findings { indexes.get_or_insert(finding.rule, []).push(index) }
  indexes
}

// Returns, for each step, the rules of the findings that it's responsible for.
fn rules_by_owner(findings: [Finding], owners: [Size?], step_count: Size) -> List<Set<Text>> {
  proved require owners.size == findings.size
  proved require every owner in owners {
    if owner is some(index) { index < step_count }
  }

  claim result.size == step_count
  claim every index, finding in findings {
    if owners[index] is some(owner) { result[owner].has(finding.rule) }
  }

  claim every owner, rules in result {
    every rule in rules {
      any index, finding in findings { owners[index] == owner and finding.rule == rule }
    }
  }

  var rules = List.filled(step_count, Set<Text>())
  for index, finding in findings {
    if owners[index] is some(owner) { rules[owner].add(finding.rule) }
  }

  rules
}
