// What a cleanup has decided to do to each directive.
import ./need { Need }

// A plan has a fate for each step.
pub type Plan = List<Fate>

pub type Fate =
  | locked  // It may not be edited, and the others are judged with it in place.
  | untouched
  | trimmed(Need)  // It loses some of its names, and keeps those that are needed.
  | deleted

// A directive loses each name that isn't needed, and goes when they all do.
pub fn Fate.of(take need: Need) -> Fate {
  match need {
    :unneeded => :deleted
    :partly_needed(_) => :trimmed(need)
    :needed => :untouched
  }
}

pub spec fn Fate.is_edited(self) -> Bool { self is :trimmed(_) | :deleted }
