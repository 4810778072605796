// Proves that deleting the comments that are reported as unused, and parsing the file again,
// changes no finding.
//
// `origins` has the index that each of the `remaining` comments had before the deletion.
import time { Date }
import ../catalog { Catalog }
import ../directives { Comment, Directive }
import ../findings { Finding }
import ../scopes { Parser, Report, Scopes }
import ../timeline { Line, Step }
import ../lemmas/dropped_steps { dropping_idle_keeps_owner, picks_in_order }
import ../lemmas/remaining_directives { directives_remain, places_of }
import ../specs/directive_meaning { is_step_for }
import ../specs/step_meaning { are_alike, is_idle }

spec fn remain_from(remaining: [Comment], comments: [Comment], origins: [Int]) -> Bool {
  origins.size == remaining.size
    and picks_in_order(origins, comments.size)
    and every index, origin in origins { identical(remaining[index], comments[origin]) }
}

spec fn is_called_unused(report: Report, directive: Int) -> Bool {
  any problem in report.problems { problem.directive == directive and problem.kind is :unused }
}

// Any number may be deleted together, along with prose and with directives that are ignored. Each
// finding that was shown still is, and each of the others is silenced by the same comment.
pub proof fn removing_unused_changes_no_finding(
  parser: Parser,
  comments: [Comment],
  remaining: [Comment],
  origins: [Int],
  content: [Line],
  today: Date,
  findings: [Finding],
  rules_run: [Text]?,
  before: Scopes,
  after: Scopes,
  report: Report,
  finding: Finding,
) {
  require identical(before, parser.parse(comments, content, today))
  require identical(after, parser.parse(remaining, content, today))
  require identical(report, before.report(findings, rules_run))
  require findings.has(finding) and remain_from(remaining, comments, origins)
  require every index, directive in before.directives {
    origins.has(directive.comment)
      or is_called_unused(report, index)
      or not directive.is_in_force(today)
  }

  claim if before.blame(finding) is some(was) {
    after.blame(finding) is some(now)
      and origins.get(after.directives[now].comment) == before.directives[was].comment
  } else {
    after.blame(finding) is none
  }

  spec places = places_of(before.directives, after.directives, origins)
  directives_remain(
    before.directives, after.directives, comments, remaining, origins, parser.prefix,
    parser.catalog,
  )

  prove every index, place in places {
    are_alike(after.steps[index], before.steps[place], finding.rule)
  } by {
    same_words_give_alike_steps(
      after.steps[index],
      before.steps[place],
      after.directives[index],
      before.directives[place],
      parser.catalog,
      content,
      today,
      finding.rule,
    )
  }

  // By the claims of `report`, no deleted directive silenced a finding or changed any state.
  prove every index in 0..before.steps.size {
    places.has(index)
      or (before.blame(finding) != index and is_idle(before.steps, index, finding.rule))
  }

  dropping_idle_keeps_owner(before.steps, after.steps, places, finding.rule, finding.position)
}

spec fn have_same_words(a: Directive, b: Directive) -> Bool {
  a.start == b.start and a.last_line == b.last_line and identical(a.reading, b.reading)
}

pub proof fn same_words_give_alike_steps(
  a: Step,
  b: Step,
  for_a: Directive,
  for_b: Directive,
  catalog: Catalog,
  content: [Line],
  today: Date,
  rule: Str,
) {
  require have_same_words(for_a, for_b)
  require is_step_for(a, for_a, catalog, content, today)
    and is_step_for(b, for_b, catalog, content, today)
  claim are_alike(a, b, rule)
}
