// Compares the package with a slow model that shares none of its code, and tries the rules in
// NOTES.md on the same files.
import random
import suppressions { Finding, ProblemKind, Silenced }
import ./helpers { Checked, at, checked }

type Kind =
  | prose
  | disable_line
  | disable_next_line
  | disable_file
  | disable
  | enable
  | save
  | restore

type Flaw = sound | expired | misspelled | malformed

table Names | written: Str | rules: Str {
  unnamed   | ""           | "abc"
  a         | "a"          | "a"
  b         | "b"          | "b"
  group     | "ab"         | "ab"
  pair      | "a, c"       | "ac"
  empty     | "empty"      | ""
}

table Code | written: Str {
  blank    | ""
  clean    | "other "
  a        | "a "
  b        | "b "
  three    | "a b c "
}

// One line of a file: its findings, and then perhaps a directive.
data Row { code: Code, kind: Kind, names: Names, flaw: Flaw }

fn Row.written(self) -> Text {
  if @kind == :prose { return @code.written }
  names = if @kind is :save | :restore { "" } else { @names.written }
  flaw = match @flaw {
    :sound => "-- a reason"
    :expired => "until=2027-01-07"
    :misspelled => "nonsense"
    :malformed => "until=never"
  }

  "{@code.written}# {@kind.name.replace("_", "-")} {names} {flaw}"
}

fn check(rows: [Row]) -> Checked {
  lines = rows.map(row => row.written())
  checked(lines.map(line => line[..]))
}

fn Row.is_a(self, kind: Kind) -> Bool { @kind == kind and @flaw == :sound }
fn Row.does(self, kind: Kind, rule: Str) -> Bool { @is_a(kind) and @names.rules.contains(rule) }

// Returns the row of the save that a restore goes back to.
fn partner(rows: [Row], restore: Int) -> Int? {
  var inner = 0
  for row in reverse 0..restore {
    if rows[row].is_a(:restore) { inner += 1 }
    if rows[row].is_a(:save) {
      if inner == 0 { return row }
      inner -= 1
    }
  }

  none
}

// Returns the rows of the disables that are open for a rule above a row, latest first.
fn open_blocks(rows: [Row], above: Int, rule: Str) -> List<Int> {
  var open = List<Int>(), row = above - 1
  while row >= 0 and not rows[row].does(:enable, rule) {
    if rows[row].does(:disable, rule) { open.push(row) }
    if rows[row].is_a(:restore) and partner(rows, row) is some(save) { row = save }
    row -= 1
  }

  open
}

// Returns the row of the directive that silences a rule at the start of a row.
fn responsible(rows: [Row], row: Int, rule: Str) -> Int? {
  if rows[row].does(:disable_line, rule) { return row }
  if rows[row].code != :blank {
    for above in reverse 0..row {
      if rows[above].does(:disable_next_line, rule) { return above }
      if rows[above].code != :blank { break }
    }
  }

  // On a blank row, the comment itself is at the start.
  taken = if rows[row].code == :blank { row + 1 } else { row }
  open_blocks(rows, taken, rule).first() else rows.find_last_where(r => r.does(:disable_file, rule))
}

const rules: List<Text> = ["a", "b", "c"]

fn is_unused(rows: [Row], row: Int) -> Bool {
  match rows[row].kind {
    :prose | :save => false
    :restore => partner(rows, row) is none
    :enable =>
      rules.all(r => not rows[row].does(:enable, r) or open_blocks(rows, row, r).is_empty())
    else => not rules.any(rule => silences_any(rows, row, rule))
  }
}

fn silences_any(rows: [Row], row: Int, rule: Str) -> Bool {
  for index, other in rows {
    if other.code.written.words().has(rule) and responsible(rows, index, rule) == row {
      return true
    }
  }

  false
}

// Only a pair of names can be partly used.
fn unused_names(rows: [Row], row: Int) -> List<Text> {
  pair: List<Text> = ["a", "c"]
  unused = pair.filter(rule => not silences_any(rows, row, rule))
  if rows[row].names == :pair and unused.size == 1 { unused } else { [] }
}

fn is_never_closed(rows: [Row], row: Int) -> Bool {
  for later in row..rows.size {
    if rows[later].is_a(:restore) and partner(rows, later) == row { return false }
  }

  rows[row].is_a(:save) or rules.any(rule => open_blocks(rows, rows.size, rule).has(row))
}

fn Checked.row_of(self, directive: Size) -> Int { @scopes.directives[directive].start.line - 1 }

// For each finding, the row of the directive that silenced it.
fn Checked.verdicts(self) -> List<Int?> {
  var verdicts = List<Int?>.filled(@findings.size, none)
  for entry in @report.silenced { verdicts[entry.finding] = @row_of(entry.directive) }
  verdicts
}

fn Checked.problems_at(self, row: Int) -> List<ProblemKind> {
  @report.problems.filter(problem => @row_of(problem.directive) == row).map(problem => problem.kind)
}

fn expect_model(rows: [Row]) {
  file = check(rows)
  expect file.verdicts() == file.findings.map(f => responsible(rows, f.position.line - 1, f.rule))

  listed = file.report.shown + file.report.silenced.map(entry => entry.finding)
  expect listed.sorted() == List<Size>.filled_by(file.findings.size, index => index)

  for index, row in rows {
    kinds = file.problems_at(index)
    if row.kind != :prose and row.flaw != :sound {
      expect kinds is [:expired(_) | :misspelled(_) | :malformed(_)]
    } else {
      expect kinds.has(:unused) == is_unused(rows, index)
      expect kinds.has(:never_closed) == is_never_closed(rows, index)
      expect kinds.flat_map(kind => if kind is :unused_names(names) { names } else { [] })
        == unused_names(rows, index)
    }
  }
}

fn expect_exact_regions(rows: [Row]) {
  scopes = check(rows).scopes
  for rule in rules {
    regions = scopes.regions(rule) else panic("that's a rule")
    for index, region in regions {
      expect region.contains(region.start)
      if regions.get(index + 1) is some(next) {
        expect region.end is some(end) and end <= next.start
        expect region.end != next.start or region.directive != next.directive
      }
    }

    var probes = List<Finding>(), expected = List<Silenced>()
    for line in 1..=rows.size + 1 {
      for column in 1..=8 {
        for region in regions.filter(region => region.contains(at(line, column))) {
          expected.push(Silenced { finding: probes.size, directive: region.directive })
        }

        probes.push(Finding { rule, position: at(line, column) })
      }
    }

    expect scopes.report(probes).silenced == expected
  }
}

// Deletes each directive that did nothing by itself, and then all of them together.
fn expect_safe_removals(rows: [Row]) {
  file = check(rows)
  var without_all = copy rows
  for index in 0..rows.size {
    if file.problems_at(index).all(kind => kind is :never_closed | :unused_names(_)) { continue }
    var without_one = copy rows
    without_one[index].kind = :prose
    without_all[index].kind = :prose
    expect check(without_one).verdicts() == file.verdicts()
  }

  expect check(without_all).verdicts() == file.verdicts()
}

fn expect_all(rows: [Row]) {
  expect_model(rows)
  expect_exact_regions(rows)
  expect_safe_removals(rows)
}

// Generated lists are short and mostly flawed, so these files are longer and mostly sound.
test "random files agree with the model, and keep the rules" {
  var rng = random.new(2027)
  for _ in 0..400 {
    expect_all(List.filled_by(rng.below(24), _ => Row {
      code: Code.all[rng.below(Code.all.size)],
      kind: Kind.all[if rng.below(3) == 0 { rng.below(8) } else { 4 + rng.below(4) }],
      names: Names.all[rng.below(Names.all.size)],
      flaw: if rng.below(6) == 0 { Flaw.all[rng.below(Flaw.all.size)] } else { :sound },
    }))
  }
}

test "generated files agree with the model, and keep the rules" (rows: List<Row>) {
  expect_all(rows)
}
