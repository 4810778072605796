// One file's directives, and the steps that they take.
//
// Only a type's own module can give it methods, so each job that a tool asks of a Scopes is a part.
part parser, report, cleanup, specs/scopes_meaning

import time { Date }
import unicode
import ./block_needs { needs_of_blocks }
import ./catalog { Catalog, Group, RuleSet, SetupError, is_valid_setup }
import ./directives {
  Comment, Directive, are_in_order, are_read_from, find_directives, has_expired, step_for,
}
import ./finding_needs { Needs }
import ./findings { Finding, indexes_by_rule }
import ./listed_lines { covered_by, is_covered }
import ./need { are_needs_of }
import ./plan { Fate, Plan }
import ./problems { Problem, defect_of, is_defect_of }
import ./regions { Region, are_tidy, assigns, regions_of }
import ./syntax { has_break_in_reason, with_only_names }
import ./timeline { Line, Step, Timeline }
import ./unclosed { unclosed_steps }
import ./lemmas/cleanup_stages {
  deleting_pair_keeps_outer_saves, deleting_pair_keeps_owners, is_deleted_unless_needed,
  trimming_closers_keeps_owners, trimming_disables_spares_owners,
}
import ./specs/directive_meaning { has_shape_of, is_step_for }
import ./specs/plan_meaning {
  are_idle_saves, are_within, carries_out, follows_ignored, have_same_owners, is_fate_for,
  is_left_of, is_plan_for, is_start_for, keeps_locks, owner_after, spares_owners, trims_disables,
}
import ./specs/step_meaning {
  is_about, is_idle, is_in_order, is_needed_for_blocks, reaches, responsible, responsible_on,
  state_after,
}

// One file's directives, in the order of their positions. Results refer to them by index.
pub type Scopes {
  pub readonly directives: List<Directive>,
  internal readonly steps: List<Step>,
  texts: List<Text>,  // Each directive's comment as it was written, for a cleanup to rewrite.
  prefix: Text,
  internal readonly rules: RuleSet,
  internal readonly today: Date,
}
  claim @steps.size == @directives.size and is_in_order(@steps)
  claim @texts.size == @directives.size
  claim every index, directive in @directives { has_shape_of(@steps[index], directive, @today) }
  claim every index, directive in @directives { @steps[index].start == directive.start }
  claim every step in @steps {
    every rules in step.targets { @rules.value.has_all(rules.value) }
  }

  // A malformed, misspelled or expired directive does nothing at all.
  claim every index, directive in @directives {
    directive.is_in_force(@today) or @steps[index].action is :nothing
  }

// Returns the regions where a rule is off, in order and without overlaps, or none if the tool has
// no such rule.
pub fn Scopes.regions(self, rule: Str) -> List<Region>? {
  claim (result is not none) == @rules.value.has(rule)
  claim if result is some(regions) { are_tidy(regions) }

  // A finding is silenced exactly when it lies in a region, and by that region's directive.
  claim every finding: Finding {
    if finding.rule == rule { assigns(result else [], finding.position, @blame(finding)) }
  }

  if @rules.value.has(rule) { regions_of(@steps, rule) } else { none }
}
