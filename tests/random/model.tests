// A slow model of the package, which shares none of its code.
import suppressions { Finding, Line }
import ./files { File, Kind, Note, SmallLine, Spot, max_column, max_days_left, max_line, rules }

fn Note.is_a(self, kind: Kind) -> Bool { @kind == kind and @is_sound() }
fn Note.does(self, kind: Kind, rule: Str) -> Bool { @is_a(kind) and @is_about(rule) }

fn Note.is_about(self, rule: Str) -> Bool {
  if @names.is_empty() { rules.has(rule) } else { @names.any(name => name.rules.contains(rule)) }
}

// The notes in the order that they act. `passed_as` has each one's index in the file's own list.
pub data Model {
  notes: List<Note>,
  passed_as: List<Int>,
  content: List<SmallLine>,
  has_prefix: Bool,
}

pub fn Model.of(file: File) -> Model {
  var passed_as = List<Int>()
  for line in 1..=max_line {
    for column in 1..=max_column {
      for index, note in file.notes {
        if note.spot == (Spot { line, column }) { passed_as.push(index) }
      }
    }
  }

  notes = passed_as.map(index => file.notes[index])
  Model { notes, passed_as, content: file.content, has_prefix: file.has_prefix }
}

// Returns the save that a restore goes back to.
fn Model.partner(self, restore: Int) -> Int? {
  var inner = 0
  for index in reverse 0..restore {
    if @notes[index].is_a(:restore) { inner += 1 }
    if @notes[index].is_a(:save) {
      if inner == 0 { return index }
      inner -= 1
    }
  }

  none
}

// Returns the disables that are open for a rule after the first `count` notes, latest first.
fn Model.open_blocks(self, count: Int, rule: Str) -> List<Int> {
  var open = List<Int>(), index = count - 1
  while index >= 0 and not @notes[index].does(:enable, rule) {
    if @notes[index].does(:disable, rule) { open.push(index) }
    if @notes[index].is_a(:restore) and @partner(index) is some(save) { index = save }
    index -= 1
  }

  open
}

fn Model.silences_line(self, note: Note, rule: Str, line: Int) -> Bool {
  last_line = note.spot.line + note.extra_lines
  (note.does(:disable_line, rule) and note.spot.line == line)
    or (note.does(:disable_next_line, rule) and @content.filter(n => n > last_line).min() == line)
}

// Returns the note that silences a finding.
pub fn Model.responsible(self, finding: Finding) -> Int? {
  Finding { rule, position } = finding
  above =
    @notes.count(note => (note.spot.line, note.spot.column) <= (position.line, position.column))
  @notes.find_last_where(note => @silences_line(note, rule, position.line))
    else @open_blocks(above, rule).first()
    else @notes.find_last_where(note => note.does(:disable_file, rule))
}

// Returns the rules of the findings that a note is responsible for, and its rules that didn't run.
pub fn Model.needed_rules(self, index: Int, findings: [Finding], not_run: [Text]) -> List<Text> {
  findings.filter(finding => @responsible(finding) == index).map(finding => finding.rule)
    + not_run.filter(rule => @notes[index].is_about(rule))
}

pub fn Model.is_unused(self, index: Int, needed: [Text]) -> Bool {
  note = @notes[index]
  match note.kind {
    :prose | :save => false
    :restore => @partner(index) is none
    :enable => rules.all(r => not note.does(:enable, r) or @open_blocks(index, r).is_empty())
    else => needed.is_empty()
  }
}

pub fn Model.is_never_closed(self, index: Int) -> Bool {
  for later in index..@notes.size {
    if @notes[later].is_a(:restore) and @partner(later) == index { return false }
  }

  @notes[index].is_a(:save) or rules.any(rule => @open_blocks(@notes.size, rule).has(index))
}

// A deleted note becomes prose, so that the others keep their indexes.
fn Note.keeping(self, needed: [Text]) -> Note {
  if needed.is_empty() { return Note { ..self, kind: :prose } }
  Note { ..self, names: @names.filter(name => name.stands_for_any(needed)) }
}

fn Model.follows_ignored(self, index: Int) -> Bool {
  @notes[..index].any(note => {
    is_just_expired = note.flaw == :expired and note.kind is not :enable | :save | :restore
    note.kind != :prose and not note.is_sound() and (note.kind == :disable or not is_just_expired)
  })
}

fn Model.is_covered(self, index: Int, lines: [Line]?) -> Bool {
  listed = lines else return true
  note = @notes[index]
  last_line = note.spot.line + note.extra_lines
  silenced = @content.filter(n => n > last_line).min()
  listed.any(line => {
    note.spot.line <= line <= last_line or (note.is_a(:disable_next_line) and silenced == line)
  })
}

fn Note.may_hold_prose(self, has_prefix: Bool) -> Bool {
  is_bare = @kind is :save | :restore or (@kind is :disable | :enable and @names.is_empty())
  (@extra_lines > 0 and @broken is :after_dashes | :in_reason) or (is_bare and not has_prefix)
}

fn Model.may_edit(self, index: Int, lines: [Line]?) -> Bool {
  @is_covered(index, lines) and not @notes[index].may_hold_prose(@has_prefix)
}

fn Model.after(self, days: Int) -> Model {
  var later = copy self
  for edit note in later.notes {
    if note.flaw == :dated and note.days_left < days { note.flaw = :expired }
  }

  later
}

// Takes the three steps of a cleanup in turn, and returns what they leave of each note.
pub fn Model.cleaned(self, findings: [Finding], not_run: [Text], lines: [Line]?) -> List<Note> {
  days = List.filled_by(max_days_left + 2, passed => @after(passed))
  var first = copy self
  for index, note in @notes {
    if not note.disables() or not @may_edit(index, lines) { continue }
    first.notes[index] =
      note.keeping(days.flat_map(day => day.needed_rules(index, findings, not_run)))
  }

  var second = copy first
  for index, note in first.notes {
    if @follows_ignored(index) or not @may_edit(index, lines) { continue }
    if note.is_a(:restore) and first.partner(index) is none { second.notes[index].kind = :prose }
    if note.is_a(:enable) {
      ended = rules.filter(r => note.is_about(r) and not first.open_blocks(index, r).is_empty())
      second.notes[index] = note.keeping(ended)
    }
  }

  var third = copy second.notes
  for index, note in second.notes {
    if not note.is_a(:restore) or @follows_ignored(index) { continue }
    save = second.partner(index) else continue
    if not @may_edit(save, lines) or not @may_edit(index, lines) { continue }
    if second.notes[save..index].any(other => other.is_a(:disable) or other.is_a(:enable)) {
      continue
    }

    third[save].kind = :prose
    third[index].kind = :prose
  }

  third
}
