// Proves that applying a cleanup's edits, and parsing the file again on that day or any later one,
// changes no finding, and leaves each rule that didn't run off in the same places.
//
// `origins` has the index that each of the `remaining` comments had before the cleanup.
import time { Date }
import ../catalog { Catalog }
import ../directives { Comment, Directive, are_in_order, are_read_from }
import ../findings { Finding }
import ../plan { Fate, Plan }
import ../scopes { Edit, Parser, Scopes }
import ../syntax { Reading, fits_its_verb, read_comment }
import ../timeline { Line, Step }
import ../lemmas/dropped_steps {
  alike_steps_have_same_owner, dropping_idle_keeps_owner, lacks_only_idle, picks_in_order,
}
import ../lemmas/remaining_directives { directives_remain, places_of }
import ../specs/directive_meaning { is_step_for }
import ../specs/plan_meaning { carries_out, is_fate_for, keeps_target, left_by, left_of }
import ../specs/step_meaning { are_alike, responsible, step_on, steps_on }

// Whether all of the edits were applied, and nothing else changed.
spec fn are_edited_from(
  remaining: [Comment],
  comments: [Comment],
  origins: [Int],
  edits: [Edit],
) -> Bool {
  origins.size == remaining.size
    and picks_in_order(origins, comments.size)
    and (every index in 0..comments.size {
      origins.has(index)
        != any entry in edits { entry.comment == index and entry.change is :delete }
    })
    and every index, origin in origins {
      is_edited_from(remaining[index], comments[origin], origin, edits)
    }
}

spec fn is_edited_from(now: Comment, was: Comment, origin: Int, edits: [Edit]) -> Bool {
  now.start == was.start
    and now.last_line == was.last_line
    and if edits.first_where(entry => entry.comment == origin) is some(entry) {
      entry.change is :rewrite(text) and now.text == text
    } else {
      now.text == was.text
    }
}

// Whether a reading has the same verb and date as before, and just the names that stay.
spec fn has_kept_names(now: Reading, was: Reading, fate: Fate) -> Bool {
  now is :understood(after)
    and was is :understood(before)
    and after.verb == before.verb
    and after.expiry == before.expiry
    and every name: Text {
      after.names.has(name)
        == any index, written in before.names { written == name and keeps_target(fate, index) }
    }
}

// This is what the law takes for granted of a comment's text. It's tested, in syntax.tests.
spec fn are_read_back(
  edits: [Edit],
  plan: Plan,
  directives: [Directive],
  prefix: Str,
  catalog: Catalog,
) -> Bool {
  plan.size == directives.size and every entry in edits {
    every index, directive in directives {
      if directive.comment == entry.comment and entry.change is :rewrite(text) {
        read_comment(text, prefix, catalog) is some(reading)
          and has_kept_names(reading, directive.reading, plan[index])
      }
    }
  }
}

// The finding is one of those that were passed, or any that a rule which didn't run might have had.
// If it would have been shown on `day` it still is, and otherwise it's silenced by the same
// comment.
pub proof fn cleanup_changes_no_finding(
  parser: Parser,
  comments: [Comment],
  remaining: [Comment],
  origins: [Int],
  content: [Line],
  today: Date,
  day: Date,
  findings: [Finding],
  rules_run: [Text]?,
  lines: [Line]?,
  before: Scopes,
  unedited: Scopes,
  after: Scopes,
  edits: [Edit],
  plan: Plan,
  finding: Finding,
) {
  require today <= day
  require identical(before, parser.parse(comments, content, today))
  require identical(unedited, parser.parse(comments, content, day))
  require identical(after, parser.parse(remaining, content, day))
  require identical(edits, before.cleanup(findings, rules_run, lines))
  require identical(plan, before.plan(findings, rules_run, lines))
  require are_edited_from(remaining, comments, origins, edits)
  require are_read_back(edits, plan, before.directives, parser.prefix, parser.catalog)
  require findings.has(finding) or before.didnt_run(finding.rule, rules_run)

  claim if unedited.blame(finding) is some(was) {
    after.blame(finding) is some(now)
      and origins.get(after.directives[now].comment) == unedited.directives[was].comment
  } else {
    after.blame(finding) is none
  }

  spec places = places_of(before.directives, after.directives, origins)
  spec left = steps_on(left_by(plan, before.steps, finding.rule), day.day_number())
  later_day_is_foreseen(parser, comments, content, today, day, before, unedited, finding)
  plan_is_carried_out(
    before.directives, after.directives, comments, remaining, origins, edits, plan, parser.prefix,
    parser.catalog,
  )

  prove every index, place in places {
    are_alike(after.steps[index], left[place], finding.rule)
  } by {
    step_is_as_planned(
      after.steps[index],
      before.steps[place],
      after.directives[index],
      before.directives[place],
      plan[place],
      parser.catalog,
      content,
      today,
      day,
      finding.rule,
    )
  }

  // The new file's steps are those that the plan leaves, less the ones that it made do nothing.
  prove lacks_only_idle(left, after.steps, places, finding.rule)
  days_keep_order(today, day)
  prove responsible(left, finding.rule, finding.position) == unedited.blame(finding)
  dropping_idle_keeps_owner(left, after.steps, places, finding.rule, finding.position)
}

// What a cleanup expects of a later day is what a parse on that day finds.
pub proof fn later_day_is_foreseen(
  parser: Parser,
  comments: [Comment],
  content: [Line],
  today: Date,
  day: Date,
  now: Scopes,
  later: Scopes,
  finding: Finding,
) {
  require today <= day
  require identical(now, parser.parse(comments, content, today))
  require identical(later, parser.parse(comments, content, day))
  claim identical(later.directives, now.directives)
  claim later.blame(finding) == now.blame_on(finding, day.day_number())

  spec foreseen = steps_on(now.steps, day.day_number())
  prove every index, step in later.steps { are_alike(step, foreseen[index], finding.rule) } by {
    step_is_foreseen(
      step,
      now.steps[index],
      now.directives[index],
      parser.catalog,
      content,
      today,
      day,
      finding.rule,
    )
  }

  alike_steps_have_same_owner(foreseen, later.steps, finding.rule, finding.position)
}

proof fn step_is_foreseen(
  later: Step,
  now: Step,
  directive: Directive,
  catalog: Catalog,
  content: [Line],
  today: Date,
  day: Date,
  rule: Str,
) {
  require today <= day
  require if directive.reading is :understood(instruction) { fits_its_verb(instruction) }
  require is_step_for(now, directive, catalog, content, today)
    and is_step_for(later, directive, catalog, content, day)
  claim are_alike(later, step_on(now, day.day_number()), rule)
}

proof fn days_keep_order(a: Date, b: Date) { claim (a <= b) == (a.day_number() <= b.day_number()) }

spec fn is_as_planned(now: Directive, was: Directive, fate: Fate) -> Bool {
  now.start == was.start
    and now.last_line == was.last_line
    and fate is not :deleted
    and if fate.is_edited() {
      has_kept_names(now.reading, was.reading, fate)
    } else {
      identical(now.reading, was.reading)
    }
}

proof fn plan_is_carried_out(
  before: [Directive],
  after: [Directive],
  comments: [Comment],
  remaining: [Comment],
  origins: [Int],
  edits: [Edit],
  plan: Plan,
  prefix: Str,
  catalog: Catalog,
) {
  require are_read_from(before, comments, prefix, catalog) and are_in_order(before)
  require are_read_from(after, remaining, prefix, catalog) and are_in_order(after)
  require carries_out(edits, plan, before) and are_read_back(edits, plan, before, prefix, catalog)
  require are_edited_from(remaining, comments, origins, edits)

  spec places = places_of(before, after, origins)
  claim places.size == after.size and picks_in_order(places, before.size)
  claim every index, place in places {
    is_as_planned(after[index], before[place], plan[place])
      and origins.get(after[index].comment) == before[place].comment
  }

  claim every index in 0..before.size { places.has(index) or plan[index] is :deleted }

  // No two directives have the same comment.
  prove every j, later in before {
    every i in 0..j { before[i].comment != later.comment }
  }

  directives_remain(before, after, comments, remaining, origins, prefix, catalog)
}

proof fn step_is_as_planned(
  now: Step,
  was: Step,
  for_now: Directive,
  for_was: Directive,
  fate: Fate,
  catalog: Catalog,
  content: [Line],
  today: Date,
  day: Date,
  rule: Str,
) {
  require today <= day
  require if for_was.reading is :understood(instruction) { fits_its_verb(instruction) }
  require is_as_planned(for_now, for_was, fate) and is_fate_for(fate, was)
  require is_step_for(now, for_now, catalog, content, day)
    and is_step_for(was, for_was, catalog, content, today)
  claim are_alike(now, step_on(left_of(was, fate, rule), day.day_number()), rule)

  if fate.is_edited() {
    prove for_was.is_in_force(today)
    prove for_now.is_in_force(day) == for_was.is_in_force(day)
    if for_was.reading is :understood(instruction) and instruction.expiry is some(last_day) {
      days_keep_order(day, last_day)
    }

    if for_now.is_in_force(day) {
      prove for_was.reading is :understood(instruction)
        and instruction.names.size == was.targets.size
      prove for_now.reading is :understood(instruction) and not instruction.names.is_empty()
      prove now.action == was.action
    }
  }
}
