// Draws random files. Stet's own generated lists are short and mostly flawed, so these files are
// longer and mostly sound.
import random
import ./files {
  File, Flaw, Gap, Kind, ListedLine, Name, Note, Rule, SmallLine, Spot, max_column, max_days_left,
  max_extra_lines, max_line, max_listed_line,
}

// How many of the files have something.
pub type Share = no_files | one_in(Int) | all_files

// What a run's files are like.
pub data Mix {
  with_flaws: Share = :all_files,  // One ignored directive keeps all later closers.
  with_rules_run: Share = :no_files,
  with_lines: Share = :no_files,
  is_mostly_dated: Bool = false,  // The dates take the place of any flaws.
  has_prefix: Bool = true,
}

pub fn random_files(seed: u64, count: Size, mix: Mix = Mix {}) -> List<File> {
  var rng = random.new(seed)
  List.filled_by(count, _ => random_file(edit rng, mix))
}

fn random_file(edit rng: random.Rng, mix: Mix) -> File {
  var file = File { ..plain_file(edit rng), has_prefix: mix.has_prefix }
  if mix.is_mostly_dated {
    add_dates(edit rng, edit file)
  } else if not is_among(edit rng, mix.with_flaws) {
    for edit note in file.notes { note.flaw = :sound }
  }

  if is_among(edit rng, mix.with_rules_run) { file.ran = Rule.all.filter(_ => rng.below(3) > 0) }
  if is_among(edit rng, mix.with_lines) {
    file.listed = List<ListedLine>.filled_by(rng.below(20), _ => 1 + rng.below(max_listed_line))
  }

  file
}

fn is_among(edit rng: random.Rng, share: Share) -> Bool {
  match share {
    :no_files => false
    :one_in(count) => rng.below(count) == 0
    :all_files => true
  }
}

// It also draws some of the kinds again, since a plain file has few for a line or the whole file.
fn add_dates(edit rng: random.Rng, edit file: File) {
  for edit note in file.notes {
    if rng.below(3) == 0 { note.kind = Kind.all[rng.below(Kind.all.size)] }
    can_expire = note.kind is not :enable | :save | :restore
    note.flaw = if can_expire and rng.below(4) > 0 { :dated } else { :sound }
  }
}

fn random_spot(edit rng: random.Rng, lines: Int) -> Spot {
  Spot { line: 1 + rng.below(lines), column: 1 + rng.below(max_column) }
}

fn plain_file(edit rng: random.Rng) -> File {
  lines = 1 + rng.below(max_line)
  notes = List.filled_by(rng.below(24), _ => Note {
    spot: random_spot(edit rng, lines),
    extra_lines: if rng.below(2) == 0 { 0 } else { rng.below(max_extra_lines + 1) },
    broken: if rng.below(2) == 0 { :after_verb } else { Gap.all[rng.below(Gap.all.size)] },
    kind: Kind.all[if rng.below(3) == 0 { rng.below(8) } else { 4 + rng.below(4) }],
    names: List.filled_by(rng.below(4), _ => Name.all[rng.below(Name.all.size)]),
    flaw: if rng.below(5) == 0 { Flaw.all[rng.below(Flaw.all.size)] } else { :sound },
    days_left: rng.below(max_days_left + 1),
  })

  File {
    notes,
    content: List<SmallLine>.filled_by(rng.below(2 * lines), _ => 1 + rng.below(lines)),
    findings: List.filled_by(rng.below(32), _ => {
      (Rule.all[rng.below(Rule.all.size)], random_spot(edit rng, lines))
    }),
    ran: none,
    listed: none,
  }
}
