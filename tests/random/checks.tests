// Compares the package with the model on one file, and tries the rules in NOTES.md on it.
import suppressions {
  Change, Comment, Edit, Finding, Line, Position, ProblemKind, Scopes, Silenced,
}
import ../helpers { Checked, at, today }
import ./files { File, after_days, max_column, max_days_left, max_line, rules }
import ./model { Model }

// For each finding, the index of the comment that silenced it.
fn Checked.verdicts(self) -> List<Int?> {
  var verdicts = List<Int?>.filled(@findings.size, none)
  for entry in @report.silenced {
    verdicts[entry.finding] = @scopes.directives[entry.directive].comment
  }

  verdicts
}

fn Checked.problems_of(self, comment: Int) -> List<ProblemKind> {
  @report.problems
    .filter(problem => @scopes.directives[problem.directive].comment == comment)
    .map(problem => problem.kind)
}

pub fn expect_model(file: File) {
  (checked, model) = (file.check(), Model.of(file))
  owners = checked.findings.map(finding => model.responsible(finding))
  expect checked.verdicts() == owners.map(owner => owner.map(index => model.passed_as[index]))

  report = checked.report
  silenced = report.silenced.map(entry => entry.finding)
  expect (report.shown + silenced).sorted() == List<Size>.filled_by(owners.size, index => index)
  expect report.shown.is_sorted() and silenced.is_sorted()
  expect report.problems.map(problem => problem.directive).is_sorted()

  for index, note in model.notes {
    kinds = checked.problems_of(model.passed_as[index])
    if note.kind != :prose and not note.is_sound() {
      expect kinds is [:expired(_) | :misspelled(_) | :malformed(_)]
      continue
    }

    needed = model.needed_rules(index, checked.findings, file.not_run())
    names = note.names.filter(name => not name.stands_for_any(needed)).map(name => Text(name.name))
    var expected = List<ProblemKind>()
    if model.is_unused(index, needed) {
      expected.push(:unused)
    } else if note.disables() and not names.is_empty() {
      expected.push(:unused_names(names))
    }

    if model.is_never_closed(index) { expected.push(:never_closed) }
    expect kinds == expected
  }
}

fn expect_exact_regions(file: File) {
  (scopes, model) = (file.check().scopes, Model.of(file))
  for rule in rules {
    regions = scopes.regions(rule) else panic("that's a rule")
    for index, region in regions {
      expect region.contains(region.start)
      if regions.get(index + 1) is some(next) {
        expect region.end is some(end) and end <= next.start
        expect region.end != next.start or region.directive != next.directive
      }
    }

    var probes = List<Finding>(), expected = List<Silenced>()
    for line in 1..=max_line + 1 {
      for column in 1..=max_column + 1 {
        probe = Finding { rule, position: at(line, column) }
        around = regions.filter(region => region.contains(probe.position))
        expect around.map(region => Int(scopes.directives[region.directive].comment)).first()
          == model.responsible(probe).map(index => model.passed_as[index])

        for region in around {
          expected.push(Silenced { finding: probes.size, directive: region.directive })
        }

        probes.push(probe)
      }
    }

    expect scopes.report(probes).silenced == expected
  }
}

// Parses the file again without some comments, and returns the verdicts by their old indexes.
fn File.verdicts_without(self, deleted: [Int]) -> List<Int?> {
  remaining =
    List<Int>.filled_by(@notes.size, index => index).filter(index => not deleted.has(index))
  shorter = File { ..self, notes: remaining.map(index => @notes[index]) }
  shorter.check().verdicts().map(verdict => verdict.map(index => remaining[index]))
}

// Deletes each directive that did nothing by itself, and then all of them together.
fn expect_safe_removals(file: File) {
  checked = file.check()
  var needless = List<Int>()
  for index in 0..file.notes.size {
    if checked.problems_of(index).all(kind => kind is :never_closed | :unused_names(_)) { continue }
    expect file.verdicts_without([index]) == checked.verdicts()
    needless.push(index)
  }

  expect file.verdicts_without(needless) == checked.verdicts()
}

fn expect_model_cleanup(file: File) {
  (checked, model) = (file.check(), Model.of(file))
  var expected = List<Edit>()
  for index, left in model.cleaned(checked.findings, file.not_run(), file.lines()) {
    if left == model.notes[index] { continue }
    change: Change = if left.kind == :prose {
      :delete
    } else {
      :rewrite(left.comment(file.prefix()).text)
    }

    expected.push(Edit { comment: model.passed_as[index], change })
  }

  expect checked.scopes.cleanup(checked.findings, file.rules_run(), file.lines()) == expected
}

// Really applies the edits, and parses the file again on each day until every date has passed. The
// model has no part in this.
fn expect_safe_cleanup(file: File) {
  before = file.check()
  edits = before.scopes.cleanup(before.findings, file.rules_run(), file.lines())
  var comments = List<Comment>(), origins = List<Int>()
  for index, note in file.notes {
    match edits.first_where(entry => entry.comment == index)?.change {
      some(:delete) => continue
      some(:rewrite(text)) => comments.push(Comment { ..note.comment(file.prefix()), text })
      none => comments.push(note.comment(file.prefix()))
    }

    origins.push(index)
  }

  for passed in 0..=max_days_left + 1 {
    was = file.check_with(file.comments(), after_days(passed))
    now = file.check_with(comments, after_days(passed))
    expect now.verdicts().map(verdict => verdict.map(index => origins[index])) == was.verdicts()
    for rule in file.not_run() {
      expect stretches(now.scopes, rule)
          .map(((start, end, comment)) => (start, end, origins[comment]))
        == stretches(was.scopes, rule)
    }
  }

  after = file.check_with(comments, today)
  expect after.scopes.cleanup(after.findings, file.rules_run(), file.lines()) == []

  // No cleanup leaves a block or a save open that was closed.
  for index, origin in origins {
    if after.problems_of(index).has(:never_closed) {
      expect before.problems_of(origin).has(:never_closed)
    }
  }
}

// Returns a rule's regions, each with the index of its comment.
fn stretches(scopes: Scopes, rule: Str) -> List<(Position, Position?, Int)> {
  (scopes.regions(rule) else panic("that's a rule")).map(
    region => (region.start, region.end, Int(scopes.directives[region.directive].comment))
  )
}

fn expect_same_with_every_comment_listed(file: File) {
  checked = file.check()
  lines = file.notes.map(note => Line(note.spot.line + note.extra_lines))
  expect checked.scopes.cleanup(checked.findings, file.rules_run(), lines)
    == checked.scopes.cleanup(checked.findings, file.rules_run())
}

pub fn expect_cleanup(file: File) {
  expect_safe_cleanup(file)
  expect_model_cleanup(file)
  expect_same_with_every_comment_listed(file)
}

pub fn expect_all(file: File) {
  expect_model(file)
  expect_exact_regions(file)
  expect_safe_removals(file)
  expect_cleanup(file)
}
