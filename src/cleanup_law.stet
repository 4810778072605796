// Proves that applying a cleanup's edits, and parsing the file again, changes no finding, and
// leaves each rule that didn't run off in the same places.
//
// `origins` has the index that each of the `remaining` comments had before the cleanup.
import time { Date }
import ./catalog { Catalog }
import ./cleanup { Edit, Plan }
import ./directives { Comment, Directive, are_in_order, are_read_from }
import ./dropped_steps { are_alike, lacks_only_idle, owner_is_kept, picks_in_order }
import ./plans { carries_out, is_deleted, is_plan_for, left_by, left_of }
import ./removal_law { are_placed_as, directives_are_kept, places_of, same_words_give_alike_steps }
import ./scopes { Finding, Parser, Scopes }
import ./syntax { Reading, read_comment }
import ./timeline { Line, Step }
import ./wording { is_step_for }

// Whether all of the edits were applied, and nothing else changed.
spec fn are_edited_from(
  remaining: [Comment],
  comments: [Comment],
  origins: [Int],
  edits: [Edit],
) -> Bool {
  origins.size == remaining.size
    and picks_in_order(origins, comments.size)
    and (every index in 0..comments.size {
      origins.has(index)
        != any entry in edits { entry.comment == index and entry.change is :delete }
    })
    and every index, origin in origins {
      is_edited_from(remaining[index], comments[origin], origin, edits)
    }
}

spec fn is_edited_from(now: Comment, was: Comment, origin: Int, edits: [Edit]) -> Bool {
  now.start == was.start
    and now.last_line == was.last_line
    and if edits.first_where(entry => entry.comment == origin) is some(entry) {
      entry.change is :rewrite(text) and now.text == text
    } else {
      now.text == was.text
    }
}

// Whether a reading has the same verb and date as before, and just the names that stay.
spec fn has_kept_names(now: Reading, was: Reading, stays: [Bool]) -> Bool {
  now is :understood(after)
    and was is :understood(before)
    and after.verb == before.verb
    and after.expiry == before.expiry
    and every name: Text {
      after.names.has(name)
        == any index, written in before.names { written == name and stays.get(index) == true }
    }
}

// This is what the law takes for granted of a comment's text. It's tested, in syntax.tests.
spec fn are_read_back(
  edits: [Edit],
  plan: Plan,
  directives: [Directive],
  prefix: Str,
  catalog: Catalog,
) -> Bool {
  plan.size == directives.size and every entry in edits {
    every index, directive in directives {
      if directive.comment == entry.comment and entry.change is :rewrite(text) {
        read_comment(text, prefix, catalog) is some(reading)
          and has_kept_names(reading, directive.reading, plan[index])
      }
    }
  }
}

// The finding is one of those that were passed, or any that a rule which didn't run might have had.
// If it was shown it still is, and otherwise it's silenced by the same comment.
pub proof fn cleanup_changes_no_finding(
  parser: Parser,
  comments: [Comment],
  remaining: [Comment],
  origins: [Int],
  content: [Line],
  today: Date,
  findings: [Finding],
  rules_run: [Text]?,
  lines: [Line]?,
  before: Scopes,
  after: Scopes,
  edits: [Edit],
  plan: Plan,
  finding: Finding,
) {
  require identical(before, parser.parse(comments, content, today))
  require identical(after, parser.parse(remaining, content, today))
  require identical(edits, before.cleanup(findings, rules_run, lines))
  require identical(plan, before.plan(findings, rules_run, before.editable(lines)))
  require are_edited_from(remaining, comments, origins, edits)
  require are_read_back(edits, plan, before.directives, parser.prefix, parser.catalog)
  require findings.has(finding) or before.didnt_run(finding.rule, rules_run)

  claim if before.blame(finding) is some(was) {
    after.blame(finding) is some(now)
      and origins.get(after.directives[now].comment) == before.directives[was].comment
  } else {
    after.blame(finding) is none
  }

  spec places = places_of(before.directives, after.directives, origins)
  spec left = left_by(plan, before.steps, finding.rule)
  plan_is_carried_out(
    before.directives, after.directives, comments, remaining, origins, edits, plan, parser.prefix,
    parser.catalog,
  )

  prove every index, place in places {
    are_alike(after.steps[index], left[place], finding.rule)
  } by {
    step_is_as_planned(
      after.steps[index],
      before.steps[place],
      after.directives[index],
      before.directives[place],
      plan[place],
      parser.catalog,
      content,
      today,
      finding.rule,
    )
  }

  // The new file's steps are those that the plan leaves, less the ones that it made do nothing.
  prove lacks_only_idle(left, after.steps, places, finding.rule)
  owner_is_kept(left, after.steps, places, finding.rule, finding.position)
}

spec fn is_as_planned(now: Directive, was: Directive, stays: [Bool]) -> Bool {
  now.start == was.start
    and now.last_line == was.last_line
    and not is_deleted(stays)
    and if stays.has(false) {
      has_kept_names(now.reading, was.reading, stays)
    } else {
      identical(now.reading, was.reading)
    }
}

proof fn plan_is_carried_out(
  before: [Directive],
  after: [Directive],
  comments: [Comment],
  remaining: [Comment],
  origins: [Int],
  edits: [Edit],
  plan: Plan,
  prefix: Str,
  catalog: Catalog,
) {
  require are_read_from(before, comments, prefix, catalog) and are_in_order(before)
  require are_read_from(after, remaining, prefix, catalog) and are_in_order(after)
  require carries_out(edits, plan, before) and are_read_back(edits, plan, before, prefix, catalog)
  require are_edited_from(remaining, comments, origins, edits)

  spec places = places_of(before, after, origins)
  claim places.size == after.size and picks_in_order(places, before.size)
  claim every index, place in places {
    is_as_planned(after[index], before[place], plan[place])
      and origins.get(after[index].comment) == before[place].comment
  }

  claim every index in 0..before.size { places.has(index) or is_deleted(plan[index]) }

  // No two directives have the same comment.
  prove every j, later in before {
    every i in 0..j { before[i].comment != later.comment }
  }

  prove are_placed_as(remaining, comments, origins, prefix, catalog)
  directives_are_kept(before, after, comments, remaining, origins, prefix, catalog)
}

proof fn step_is_as_planned(
  now: Step,
  was: Step,
  for_now: Directive,
  for_was: Directive,
  stays: [Bool],
  catalog: Catalog,
  content: [Line],
  today: Date,
  rule: Str,
) {
  require is_as_planned(for_now, for_was, stays) and stays.size == was.targets.size
  require is_step_for(now, for_now, catalog, content, today)
    and is_step_for(was, for_was, catalog, content, today)
  claim are_alike(now, left_of(was, stays, rule), rule)

  if stays.has(false) {
    prove for_was.is_in_force(today) and for_now.is_in_force(today)
    prove for_was.reading is :understood(instruction) and instruction.names.size == stays.size
    prove for_now.reading is :understood(instruction) and not instruction.names.is_empty()
    prove now.action == was.action
  } else {
    same_words_give_alike_steps(now, was, for_now, for_was, catalog, content, today, rule)
  }
}
