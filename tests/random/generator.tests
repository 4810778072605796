// Draws random files.
import random
import ./files {
  File, Flaw, Gap, Kind, Name, Note, Rule, SmallLine, Spot, max_column, max_days_left,
  max_extra_lines, max_line,
}

fn random_spot(edit rng: random.Rng, lines: Int) -> Spot {
  Spot { line: 1 + rng.below(lines), column: 1 + rng.below(max_column) }
}

pub fn random_file(edit rng: random.Rng) -> File {
  lines = 1 + rng.below(max_line)
  notes = List.filled_by(rng.below(24), _ => Note {
    spot: random_spot(edit rng, lines),
    extra_lines: if rng.below(2) == 0 { 0 } else { rng.below(max_extra_lines + 1) },
    broken: if rng.below(2) == 0 { :after_verb } else { Gap.all[rng.below(Gap.all.size)] },
    kind: Kind.all[if rng.below(3) == 0 { rng.below(8) } else { 4 + rng.below(4) }],
    names: List.filled_by(rng.below(4), _ => Name.all[rng.below(Name.all.size)]),
    flaw: if rng.below(5) == 0 { Flaw.all[rng.below(Flaw.all.size)] } else { :sound },
    days_left: rng.below(max_days_left + 1),
  })

  File {
    notes,
    content: List<SmallLine>.filled_by(rng.below(2 * lines), _ => 1 + rng.below(lines)),
    findings: List.filled_by(rng.below(32), _ => {
      (Rule.all[rng.below(Rule.all.size)], random_spot(edit rng, lines))
    }),
    ran: none,
    listed: none,
  }
}
