// Compares the package with a slow model that shares none of its code, and tries the rules in
// NOTES.md on the same files.
import random
import suppressions {
  Change, Comment, Edit, Finding, Line, Position, ProblemKind, Scopes, Silenced,
}
import time { Date }
import ./helpers { Checked, at, parser, today }

type Kind =
  | prose
  | disable_line
  | disable_next_line
  | disable_file
  | disable
  | enable
  | save
  | restore

type Flaw = sound | dated | expired | misspelled | malformed

// Where a comment of several lines has its line breaks.
type Gap = after_verb | after_dashes | in_reason | after_reason

table Name | rules: Str {
  a        | "a"
  b        | "b"
  c        | "c"
  ab       | "ab"
  empty    | ""
}

// The parser isn't told of `other`.
type Rule = a | b | c | other

// Files are small, so that comments and findings often share a line, or even a position.
const max_line = 12
const max_column = 4
const max_extra_lines = 2
const max_days_left = 3
const max_listed_line = max_line + max_extra_lines + 1  // This is past the end of any file.

type SmallLine = Int where 1 <= it <= max_line
type ListedLine = Int where 1 <= it <= max_listed_line
type SmallColumn = Int where 1 <= it <= max_column
type ExtraLines = Int where 0 <= it <= max_extra_lines
type DaysLeft = Int where 0 <= it <= max_days_left

data Spot { line: SmallLine, column: SmallColumn }

data Note {
  spot: Spot,
  extra_lines: ExtraLines,
  broken: Gap = :after_verb,
  kind: Kind,
  names: List<Name>,
  flaw: Flaw,
  days_left: DaysLeft = 0,  // If it's dated, how many days after today it still works.
}

// Each list may be in any order, and may have repeats.
data File {
  notes: List<Note>,
  content: List<SmallLine>,
  findings: List<(Rule, Spot)>,
  ran: List<Rule>?,
  listed: List<ListedLine>?,
  has_prefix: Bool = true,
}

fn File.prefix(self) -> Str {
  if @has_prefix { "lint:" } else { "" }
}

fn File.rules_run(self) -> List<Text>? { @ran.map(ran => ran.map(rule => Text(rule.name))) }

fn File.lines(self) -> List<Line>? { @listed.map(listed => listed.map(line => Line(line))) }

fn File.not_run(self) -> List<Text> {
  rules.filter(rule => @rules_run() is some(ran) and not ran.has(rule))
}

fn Spot.position(self) -> Position { at(@line, @column) }

fn after_days(days: Int) -> Date { today.plus_days(days) else panic("that's a date") }

fn Note.comment(self, prefix: Str) -> Comment {
  names = if @kind is :save | :restore { "" } else { @names.map(name => name.name).join(", ") }
  flaw = match @flaw {
    :sound => ""
    :dated => "until={after_days(@days_left)}"
    :expired => "until=2027-01-07"
    :misspelled => "nonsense"
    :malformed => "until=never"
  }

  verb = @kind.name.replace("_", "-")
  breaks = "\n".repeat(@extra_lines)
  directive = match @broken {
    :after_verb => "{verb}{breaks} {names} {flaw}"
    :after_dashes => "{verb} {names} {flaw} --{breaks} a reason"
    :in_reason => "{verb} {names} {flaw} -- a{breaks} reason"
    :after_reason => "{verb} {names} {flaw} -- a reason{breaks}"
  }

  Comment {
    text: if @kind == :prose { "some prose" } else { "{prefix} {directive}" },
    start: @spot.position(),
    last_line: if @extra_lines == 0 { none } else { @spot.line + @extra_lines },
  }
}

fn File.comments(self) -> List<Comment> { @notes.map(note => note.comment(@prefix())) }
fn File.check(self) -> Checked { @check_with(@comments(), today) }

fn File.check_with(self, comments: [Comment], day: Date) -> Checked {
  findings = @findings.map(((rule, spot)) => Finding { rule: rule.name, position: spot.position() })
  scopes = parser(@prefix()).parse(comments, @content.map(line => Line(line)), day)
  report = scopes.report(findings, @rules_run())
  Checked { scopes, findings, report }
}

fn Note.is_sound(self) -> Bool {
  @flaw == :sound or (@flaw == :dated and @kind is not :enable | :save | :restore)
}

fn Note.disables(self) -> Bool {
  @is_sound() and @kind is not :prose | :enable | :save | :restore
}

fn Note.is_a(self, kind: Kind) -> Bool { @kind == kind and @is_sound() }
fn Note.does(self, kind: Kind, rule: Str) -> Bool { @is_a(kind) and @is_about(rule) }

fn Note.is_about(self, rule: Str) -> Bool {
  if @names.is_empty() { rules.has(rule) } else { @names.any(name => name.rules.contains(rule)) }
}

fn Name.stands_for_any(self, some_rules: [Text]) -> Bool {
  some_rules.any(rule => @rules.contains(rule))
}

// The notes in the order that they act. `passed_as` has each one's index in the file's own list.
data Model { notes: List<Note>, passed_as: List<Int>, content: List<SmallLine>, has_prefix: Bool }

fn Model.of(file: File) -> Model {
  var passed_as = List<Int>()
  for line in 1..=max_line {
    for column in 1..=max_column {
      for index, note in file.notes {
        if note.spot == (Spot { line, column }) { passed_as.push(index) }
      }
    }
  }

  notes = passed_as.map(index => file.notes[index])
  Model { notes, passed_as, content: file.content, has_prefix: file.has_prefix }
}

// Returns the save that a restore goes back to.
fn Model.partner(self, restore: Int) -> Int? {
  var inner = 0
  for index in reverse 0..restore {
    if @notes[index].is_a(:restore) { inner += 1 }
    if @notes[index].is_a(:save) {
      if inner == 0 { return index }
      inner -= 1
    }
  }

  none
}

// Returns the disables that are open for a rule after the first `count` notes, latest first.
fn Model.open_blocks(self, count: Int, rule: Str) -> List<Int> {
  var open = List<Int>(), index = count - 1
  while index >= 0 and not @notes[index].does(:enable, rule) {
    if @notes[index].does(:disable, rule) { open.push(index) }
    if @notes[index].is_a(:restore) and @partner(index) is some(save) { index = save }
    index -= 1
  }

  open
}

fn Model.silences_line(self, note: Note, rule: Str, line: Int) -> Bool {
  last_line = note.spot.line + note.extra_lines
  (note.does(:disable_line, rule) and note.spot.line == line)
    or (note.does(:disable_next_line, rule) and @content.filter(n => n > last_line).min() == line)
}

// Returns the note that silences a finding.
fn Model.responsible(self, finding: Finding) -> Int? {
  Finding { rule, position } = finding
  above =
    @notes.count(note => (note.spot.line, note.spot.column) <= (position.line, position.column))
  @notes.find_last_where(note => @silences_line(note, rule, position.line))
    else @open_blocks(above, rule).first()
    else @notes.find_last_where(note => note.does(:disable_file, rule))
}

const rules: List<Text> = ["a", "b", "c"]

// Returns the rules of the findings that a note is responsible for, and its rules that didn't run.
fn Model.needed_rules(self, index: Int, findings: [Finding], not_run: [Text]) -> List<Text> {
  findings.filter(finding => @responsible(finding) == index).map(finding => finding.rule)
    + not_run.filter(rule => @notes[index].is_about(rule))
}

fn Model.is_unused(self, index: Int, needed: [Text]) -> Bool {
  note = @notes[index]
  match note.kind {
    :prose | :save => false
    :restore => @partner(index) is none
    :enable => rules.all(r => not note.does(:enable, r) or @open_blocks(index, r).is_empty())
    else => needed.is_empty()
  }
}

fn Model.is_never_closed(self, index: Int) -> Bool {
  for later in index..@notes.size {
    if @notes[later].is_a(:restore) and @partner(later) == index { return false }
  }

  @notes[index].is_a(:save) or rules.any(rule => @open_blocks(@notes.size, rule).has(index))
}

// For each finding, the index of the comment that silenced it.
fn Checked.verdicts(self) -> List<Int?> {
  var verdicts = List<Int?>.filled(@findings.size, none)
  for entry in @report.silenced {
    verdicts[entry.finding] = @scopes.directives[entry.directive].comment
  }

  verdicts
}

fn Checked.problems_of(self, comment: Int) -> List<ProblemKind> {
  @report.problems
    .filter(problem => @scopes.directives[problem.directive].comment == comment)
    .map(problem => problem.kind)
}

fn expect_model(file: File) {
  (checked, model) = (file.check(), Model.of(file))
  owners = checked.findings.map(finding => model.responsible(finding))
  expect checked.verdicts() == owners.map(owner => owner.map(index => model.passed_as[index]))

  report = checked.report
  silenced = report.silenced.map(entry => entry.finding)
  expect (report.shown + silenced).sorted() == List<Size>.filled_by(owners.size, index => index)
  expect report.shown.is_sorted() and silenced.is_sorted()
  expect report.problems.map(problem => problem.directive).is_sorted()

  for index, note in model.notes {
    kinds = checked.problems_of(model.passed_as[index])
    if note.kind != :prose and not note.is_sound() {
      expect kinds is [:expired(_) | :misspelled(_) | :malformed(_)]
      continue
    }

    needed = model.needed_rules(index, checked.findings, file.not_run())
    names = note.names.filter(name => not name.stands_for_any(needed)).map(name => Text(name.name))
    var expected = List<ProblemKind>()
    if model.is_unused(index, needed) {
      expected.push(:unused)
    } else if note.disables() and not names.is_empty() {
      expected.push(:unused_names(names))
    }

    if model.is_never_closed(index) { expected.push(:never_closed) }
    expect kinds == expected
  }
}

fn expect_exact_regions(file: File) {
  (scopes, model) = (file.check().scopes, Model.of(file))
  for rule in rules {
    regions = scopes.regions(rule) else panic("that's a rule")
    for index, region in regions {
      expect region.contains(region.start)
      if regions.get(index + 1) is some(next) {
        expect region.end is some(end) and end <= next.start
        expect region.end != next.start or region.directive != next.directive
      }
    }

    var probes = List<Finding>(), expected = List<Silenced>()
    for line in 1..=max_line + 1 {
      for column in 1..=max_column + 1 {
        probe = Finding { rule, position: at(line, column) }
        around = regions.filter(region => region.contains(probe.position))
        expect around.map(region => Int(scopes.directives[region.directive].comment)).first()
          == model.responsible(probe).map(index => model.passed_as[index])

        for region in around {
          expected.push(Silenced { finding: probes.size, directive: region.directive })
        }

        probes.push(probe)
      }
    }

    expect scopes.report(probes).silenced == expected
  }
}

// Parses the file again without some comments, and returns the verdicts by their old indexes.
fn File.verdicts_without(self, deleted: [Int]) -> List<Int?> {
  kept = List<Int>.filled_by(@notes.size, index => index).filter(index => not deleted.has(index))
  shorter = File { ..self, notes: kept.map(index => @notes[index]) }
  shorter.check().verdicts().map(verdict => verdict.map(index => kept[index]))
}

// Deletes each directive that did nothing by itself, and then all of them together.
fn expect_safe_removals(file: File) {
  checked = file.check()
  var needless = List<Int>()
  for index in 0..file.notes.size {
    if checked.problems_of(index).all(kind => kind is :never_closed | :unused_names(_)) { continue }
    expect file.verdicts_without([index]) == checked.verdicts()
    needless.push(index)
  }

  expect file.verdicts_without(needless) == checked.verdicts()
}

// A deleted note becomes prose, so that the others keep their indexes.
fn Note.keeping(self, needed: [Text]) -> Note {
  if needed.is_empty() { return Note { ..self, kind: :prose } }
  Note { ..self, names: @names.filter(name => name.stands_for_any(needed)) }
}

fn Model.follows_ignored(self, index: Int) -> Bool {
  @notes[..index].any(note => {
    is_just_expired = note.flaw == :expired and note.kind is not :enable | :save | :restore
    note.kind != :prose and not note.is_sound() and (note.kind == :disable or not is_just_expired)
  })
}

fn Model.is_covered(self, index: Int, lines: [Line]?) -> Bool {
  listed = lines else return true
  note = @notes[index]
  last_line = note.spot.line + note.extra_lines
  silenced = @content.filter(n => n > last_line).min()
  listed.any(line => {
    note.spot.line <= line <= last_line or (note.is_a(:disable_next_line) and silenced == line)
  })
}

fn Note.is_kept(self, has_prefix: Bool) -> Bool {
  is_bare = @kind is :save | :restore or (@kind is :disable | :enable and @names.is_empty())
  (@extra_lines > 0 and @broken is :after_dashes | :in_reason) or (is_bare and not has_prefix)
}

fn Model.may_edit(self, index: Int, lines: [Line]?) -> Bool {
  @is_covered(index, lines) and not @notes[index].is_kept(@has_prefix)
}

fn Model.after(self, days: Int) -> Model {
  var later = copy self
  for edit note in later.notes {
    if note.flaw == :dated and note.days_left < days { note.flaw = :expired }
  }

  later
}

// Takes the three steps of a cleanup in turn, and returns what they leave of each note.
fn Model.cleaned(self, findings: [Finding], not_run: [Text], lines: [Line]?) -> List<Note> {
  days = List.filled_by(max_days_left + 2, passed => @after(passed))
  var first = copy self
  for index, note in @notes {
    if not note.disables() or not @may_edit(index, lines) { continue }
    first.notes[index] =
      note.keeping(days.flat_map(day => day.needed_rules(index, findings, not_run)))
  }

  var second = copy first
  for index, note in first.notes {
    if @follows_ignored(index) or not @may_edit(index, lines) { continue }
    if note.is_a(:restore) and first.partner(index) is none { second.notes[index].kind = :prose }
    if note.is_a(:enable) {
      ended = rules.filter(r => note.is_about(r) and not first.open_blocks(index, r).is_empty())
      second.notes[index] = note.keeping(ended)
    }
  }

  var third = copy second.notes
  for index, note in second.notes {
    if not note.is_a(:restore) or @follows_ignored(index) { continue }
    save = second.partner(index) else continue
    if not @may_edit(save, lines) or not @may_edit(index, lines) { continue }
    if second.notes[save..index].any(other => other.is_a(:disable) or other.is_a(:enable)) {
      continue
    }

    third[save].kind = :prose
    third[index].kind = :prose
  }

  third
}

fn expect_model_cleanup(file: File) {
  (checked, model) = (file.check(), Model.of(file))
  var expected = List<Edit>()
  for index, left in model.cleaned(checked.findings, file.not_run(), file.lines()) {
    if left == model.notes[index] { continue }
    change: Change = if left.kind == :prose {
      :delete
    } else {
      :rewrite(left.comment(file.prefix()).text)
    }

    expected.push(Edit { comment: model.passed_as[index], change })
  }

  expect checked.scopes.cleanup(checked.findings, file.rules_run(), file.lines()) == expected
}

// Really applies the edits, and parses the file again on each day until every date has passed. The
// model has no part in this.
fn expect_safe_cleanup(file: File) {
  before = file.check()
  edits = before.scopes.cleanup(before.findings, file.rules_run(), file.lines())
  var comments = List<Comment>(), origins = List<Int>()
  for index, note in file.notes {
    match edits.first_where(entry => entry.comment == index)?.change {
      some(:delete) => continue
      some(:rewrite(text)) => comments.push(Comment { ..note.comment(file.prefix()), text })
      none => comments.push(note.comment(file.prefix()))
    }

    origins.push(index)
  }

  for passed in 0..=max_days_left + 1 {
    was = file.check_with(file.comments(), after_days(passed))
    now = file.check_with(comments, after_days(passed))
    expect now.verdicts().map(verdict => verdict.map(index => origins[index])) == was.verdicts()
    for rule in file.not_run() {
      expect stretches(now.scopes, rule)
          .map(((start, end, comment)) => (start, end, origins[comment]))
        == stretches(was.scopes, rule)
    }
  }

  after = file.check_with(comments, today)
  expect after.scopes.cleanup(after.findings, file.rules_run(), file.lines()) == []

  // No cleanup leaves a block or a save open that was closed.
  for index, origin in origins {
    if after.problems_of(index).has(:never_closed) {
      expect before.problems_of(origin).has(:never_closed)
    }
  }
}

// Returns a rule's regions, each with the index of its comment.
fn stretches(scopes: Scopes, rule: Str) -> List<(Position, Position?, Int)> {
  (scopes.regions(rule) else panic("that's a rule")).map(
    region => (region.start, region.end, Int(scopes.directives[region.directive].comment))
  )
}

fn expect_same_with_every_comment_listed(file: File) {
  checked = file.check()
  lines = file.notes.map(note => Line(note.spot.line + note.extra_lines))
  expect checked.scopes.cleanup(checked.findings, file.rules_run(), lines)
    == checked.scopes.cleanup(checked.findings, file.rules_run())
}

fn expect_cleanup(file: File) {
  expect_safe_cleanup(file)
  expect_model_cleanup(file)
  expect_same_with_every_comment_listed(file)
}

fn expect_all(file: File) {
  expect_model(file)
  expect_exact_regions(file)
  expect_safe_removals(file)
  expect_cleanup(file)
}

fn random_spot(edit rng: random.Rng, lines: Int) -> Spot {
  Spot { line: 1 + rng.below(lines), column: 1 + rng.below(max_column) }
}

fn random_file(edit rng: random.Rng) -> File {
  lines = 1 + rng.below(max_line)
  notes = List.filled_by(rng.below(24), _ => Note {
    spot: random_spot(edit rng, lines),
    extra_lines: if rng.below(2) == 0 { 0 } else { rng.below(max_extra_lines + 1) },
    broken: if rng.below(2) == 0 { :after_verb } else { Gap.all[rng.below(Gap.all.size)] },
    kind: Kind.all[if rng.below(3) == 0 { rng.below(8) } else { 4 + rng.below(4) }],
    names: List.filled_by(rng.below(4), _ => Name.all[rng.below(Name.all.size)]),
    flaw: if rng.below(5) == 0 { Flaw.all[rng.below(Flaw.all.size)] } else { :sound },
    days_left: rng.below(max_days_left + 1),
  })

  File {
    notes,
    content: List<SmallLine>.filled_by(rng.below(2 * lines), _ => 1 + rng.below(lines)),
    findings: List.filled_by(rng.below(32), _ => {
      (Rule.all[rng.below(Rule.all.size)], random_spot(edit rng, lines))
    }),
    ran: none,
    listed: none,
  }
}

// Generated lists are short and mostly flawed, so these files are longer and mostly sound.
test "random files agree with the model, and keep the rules" {
  var rng = random.new(2027)
  for _ in 0..400 { expect_all(random_file(edit rng)) }
}

test "random files agree with the model when only some rules ran" {
  var rng = random.new(2028)
  for _ in 0..400 {
    file = File { ..random_file(edit rng), ran: Rule.all.filter(_ => rng.below(3) > 0) }
    expect_model(file)
    expect_cleanup(file)
  }
}

// One ignored directive keeps all later closers, so these files have none.
test "sound random files are cleaned up as the model says, and keep the rules" {
  var rng = random.new(2029)
  for _ in 0..400 {
    var file = random_file(edit rng)
    for edit note in file.notes { note.flaw = :sound }
    if rng.below(2) == 0 { file.ran = Rule.all.filter(_ => rng.below(3) > 0) }
    expect_cleanup(file)
  }
}

test "random files are cleaned up as the model says on just some lines, and keep the rules" {
  var rng = random.new(2030)
  for _ in 0..600 {
    var file = random_file(edit rng)
    if rng.below(3) > 0 {
      for edit note in file.notes { note.flaw = :sound }
    }

    if rng.below(3) == 0 { file.ran = Rule.all.filter(_ => rng.below(3) > 0) }
    file.listed = List<ListedLine>.filled_by(rng.below(20), _ => 1 + rng.below(max_listed_line))
    expect_cleanup(file)
  }
}

test "random files with many dates are cleaned up as the model says, and keep the rules" {
  var rng = random.new(2031)
  for _ in 0..500 {
    var file = random_file(edit rng)
    for edit note in file.notes {
      if rng.below(3) == 0 { note.kind = Kind.all[rng.below(Kind.all.size)] }
      can_expire = note.kind is not :enable | :save | :restore
      note.flaw = if can_expire and rng.below(4) > 0 { :dated } else { :sound }
    }

    if rng.below(4) == 0 { file.ran = Rule.all.filter(_ => rng.below(3) > 0) }
    if rng.below(4) == 0 {
      file.listed = List<ListedLine>.filled_by(9, _ => 1 + rng.below(max_line))
    }

    expect_cleanup(file)
  }
}

test "random files with no prefix are cleaned up as the model says, and keep the rules" {
  var rng = random.new(2032)
  for _ in 0..400 {
    var file = File { ..random_file(edit rng), has_prefix: false }
    if rng.below(3) > 0 {
      for edit note in file.notes { note.flaw = :sound }
    }

    expect_cleanup(file)
  }
}

// Random files seldom have one idle pair inside another.
test "each short run of saves, restores and a block is cleaned up rightly on any of its lines" {
  var file = File { notes: [], content: [], findings: [], ran: none, listed: none }
  var listed = List<ListedLine>()
  for line in 1..=5 {
    spot = Spot { line, column: 1 }
    kind = if line == 2 {
      each(Kind.save, Kind.restore, Kind.disable)
    } else {
      each(Kind.save, Kind.restore)
    }

    file.notes.push(Note { spot, extra_lines: 0, kind, names: [], flaw: :sound })
    file.findings.push((:a, spot))
    if each(false, true) { listed.push(line) }
  }

  expect_cleanup(File { ..file, listed })
}

test "generated files agree with the model, and keep the rules" (file: File) { expect_all(file) }
