// Describes a small file in terms that the model can read, and writes it out as comments.
import suppressions { Comment, Finding, Line, Position }
import time { Date }
import ../helpers { Checked, at, parser, today }

pub type Kind =
  | prose
  | disable_line
  | disable_next_line
  | disable_file
  | disable
  | enable
  | save
  | restore

pub type Flaw = sound | dated | expired | misspelled | malformed

// Where a comment of several lines has its line breaks.
pub type Gap = after_verb | after_dashes | in_reason | after_reason

pub table Name | rules: Str {
  a            | "a"
  b            | "b"
  c            | "c"
  ab           | "ab"
  empty        | ""
}

pub const rules: List<Text> = ["a", "b", "c"]

// The parser isn't told of `other`.
pub type Rule = a | b | c | other

// Files are small, so that comments and findings often share a line, or even a position.
pub const max_line = 12
pub const max_column = 4
pub const max_extra_lines = 2
pub const max_days_left = 3
pub const max_listed_line = max_line + max_extra_lines + 1  // This is past the end of any file.

pub type SmallLine = Int where 1 <= it <= max_line
pub type ListedLine = Int where 1 <= it <= max_listed_line
type SmallColumn = Int where 1 <= it <= max_column
type ExtraLines = Int where 0 <= it <= max_extra_lines
type DaysLeft = Int where 0 <= it <= max_days_left

pub data Spot { line: SmallLine, column: SmallColumn }

pub data Note {
  spot: Spot,
  extra_lines: ExtraLines,
  broken: Gap = :after_verb,
  kind: Kind,
  names: List<Name>,
  flaw: Flaw,
  days_left: DaysLeft = 0,  // If it's dated, how many days after today it still works.
}

// Each list may be in any order, and may have repeats.
pub data File {
  notes: List<Note>,
  content: List<SmallLine>,
  findings: List<(Rule, Spot)>,
  ran: List<Rule>?,
  listed: List<ListedLine>?,
  has_prefix: Bool = true,
}

pub fn File.prefix(self) -> Str {
  if @has_prefix { "lint:" } else { "" }
}

pub fn File.rules_run(self) -> List<Text>? { @ran.map(ran => ran.map(rule => Text(rule.name))) }

pub fn File.lines(self) -> List<Line>? { @listed.map(listed => listed.map(line => Line(line))) }

pub fn File.not_run(self) -> List<Text> {
  rules.filter(rule => @rules_run() is some(ran) and not ran.has(rule))
}

pub fn Note.is_sound(self) -> Bool {
  @flaw == :sound or (@flaw == :dated and @kind is not :enable | :save | :restore)
}

pub fn Note.disables(self) -> Bool {
  @is_sound() and @kind is not :prose | :enable | :save | :restore
}

pub fn Name.stands_for_any(self, some_rules: [Text]) -> Bool {
  some_rules.any(rule => @rules.contains(rule))
}

fn Spot.position(self) -> Position { at(@line, @column) }

pub fn after_days(days: Int) -> Date { today.plus_days(days) else panic("that's a date") }

pub fn Note.comment(self, prefix: Str) -> Comment {
  names = if @kind is :save | :restore { "" } else { @names.map(name => name.name).join(", ") }
  flaw = match @flaw {
    :sound => ""
    :dated => "until={after_days(@days_left)}"
    :expired => "until=2027-01-07"
    :misspelled => "nonsense"
    :malformed => "until=never"
  }

  verb = @kind.name.replace("_", "-")
  breaks = "\n".repeat(@extra_lines)
  directive = match @broken {
    :after_verb => "{verb}{breaks} {names} {flaw}"
    :after_dashes => "{verb} {names} {flaw} --{breaks} a reason"
    :in_reason => "{verb} {names} {flaw} -- a{breaks} reason"
    :after_reason => "{verb} {names} {flaw} -- a reason{breaks}"
  }

  Comment {
    text: if @kind == :prose { "some prose" } else { "{prefix} {directive}" },
    start: @spot.position(),
    last_line: if @extra_lines == 0 { none } else { @spot.line + @extra_lines },
  }
}

pub fn File.comments(self) -> List<Comment> { @notes.map(note => note.comment(@prefix())) }
pub fn File.check(self) -> Checked { @check_with(@comments(), today) }

pub fn File.check_with(self, comments: [Comment], day: Date) -> Checked {
  findings = @findings.map(((rule, spot)) => Finding { rule: rule.name, position: spot.position() })
  scopes = parser(@prefix()).parse(comments, @content.map(line => Line(line)), day)
  report = scopes.report(findings, @rules_run())
  Checked { scopes, findings, report }
}
