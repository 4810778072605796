// What can be wrong with a directive, and how to tell its author.
import time { Date }
import ./directives { Directive, has_expired }
import ./syntax { Mistake, Typo }

pub type ProblemKind =
  | malformed(Mistake)
  | misspelled(List<Typo>)
  | expired(Date)
  | unused
  | unused_names(List<Text>)  // The directive is needed, but these names in it aren't.
  | never_closed

// `directive` is an index into the Scopes' directives.
pub data Problem { directive: Size, kind: ProblemKind }

// Whether a directive is ignored, and this kind of problem gives the true reason.
pub spec fn is_defect_of(kind: ProblemKind, directive: Directive, today: Date) -> Bool {
  match kind {
    :malformed(mistake) => directive.reading is :malformed(read) and read == mistake
    :misspelled(typos) => directive.reading is :misspelled(read) and identical(read, typos)
    :expired(last_day) =>
      directive.reading is :understood(read) and read.expiry == last_day and last_day < today
    :unused | :unused_names(_) | :never_closed => false
  }
}

// Returns why a directive is ignored, or none if it's in force.
internal fn defect_of(directive: Directive, today: Date) -> ProblemKind? {
  claim if result is some(kind) {
    is_defect_of(kind, directive, today)
  } else {
    directive.is_in_force(today)
  }

  match directive.reading {
    :malformed(mistake) => :malformed(mistake)
    :misspelled(typos) => :misspelled(typos)
    :understood(instruction) => if has_expired(instruction, today) {
      :expired(try instruction.expiry)
    } else {
      none
    }
  }
}

pub ProblemKind is Shown {
  fn text(self) -> Text {
    match self {
      :malformed(mistake) => "ignored, because {explanation(mistake)}"
      :misspelled(typos) => "ignored, because {typos.map(correction).join(" and ")}"
      :expired(last_day) => "expired after {last_day}"
      :unused => "did nothing, and can be removed"
      :unused_names(names) => "silenced nothing for {names.join(", ")}"
      :never_closed => "is never closed"
    }
  }
}

fn explanation(mistake: Mistake) -> Text {
  match mistake {
    :missing_verb => "it doesn't say what to do"
    :comma_without_name => "it has a comma but no names"
    :names_not_allowed => "save and restore take no names"
    :expiry_not_allowed => "only a directive that disables can expire"
    :second_expiry => "it has two expiry dates"
    :expiry_in_reason => "its expiry date has to come before the \"--\""
    :bad_date(text) => "\"{text}\" isn't a date written as YYYY-MM-DD"
  }
}

fn correction(typo: Typo) -> Text {
  hint = typo.suggestion.map(meant => " (did you mean \"{meant}\"?)") else ""
  "\"{typo.word}\" is unknown{hint}"
}
