// A tool's parser, and the scopes that it finds in one file.
import time { Date }
import ./catalog { Catalog, Group, RuleSet, SetupError }
import ./directives { Comment, Directive, find_directives, step_for }
import ./problems { Problem, defect_of }
import ./regions { Region, regions_of }
import ./timeline { Line, Position, Step, Timeline }
import ./unclosed { unclosed_steps }
import ./usage { unused_names, used_steps }

// Make one for a tool, and use it on each file.
pub type Parser { prefix: Text, catalog: Catalog }

// The prefix is what each directive begins with, such as "lint:", and may be empty.
pub fn Parser.new(prefix: Str, rules: [Text], groups: [Group] = []) -> Parser fails SetupError {
  Parser { prefix: prefix.trim(), catalog: Catalog.new(rules, groups) }
}

// The comments and the lines that hold content may be in any order.
pub fn Parser.parse(self, comments: [Comment], content_lines: [Line], today: Date) -> Scopes {
  directives = find_directives(comments, @prefix, @catalog)
  content = content_lines.sorted()
  steps = directives.map(directive => step_for(directive, @catalog, content, today))
  Scopes { directives, steps, rules: @catalog.all_rules, today }
}

// One file's directives, in the order of their positions. Results refer to them by index.
pub type Scopes {
  pub readonly directives: List<Directive>,
  steps: List<Step>,
  rules: RuleSet,
  today: Date,
}

// Returns the regions where a rule is off, in order and without overlaps, or none if the tool has
// no such rule.
pub fn Scopes.regions(self, rule: Str) -> List<Region>? {
  if @rules.value.has(rule) { regions_of(@steps, rule) } else { none }
}

// Something that one of the tool's rules found.
pub data Finding { rule: Text, position: Position }

// The index of a finding, and of the directive that's responsible for silencing it.
pub data Silenced { finding: Size, directive: Size }

// Findings are given by their indexes, in the order that they were passed in. Problems are in the
// order of their directives.
pub data Report { shown: List<Size>, silenced: List<Silenced>, problems: List<Problem> }

// A finding whose rule the parser wasn't told of, such as a syntax error, is always shown.
pub fn Scopes.report(self, findings: [Finding]) -> Report {
  owners = @owners_of(findings)
  var shown = List<Size>(), silenced = List<Silenced>()
  for finding, owner in owners {
    match owner {
      some(directive) => silenced.push(Silenced { finding, directive })
      none => shown.push(finding)
    }
  }

  Report { shown, silenced, problems: @problems(findings, owners) }
}

fn Scopes.problems(self, findings: [Finding], owners: [Size?]) -> List<Problem> {
  is_used = used_steps(@steps, @rules.value, owners)
  silenced_rules = rules_by_owner(findings, owners)
  unclosed = unclosed_steps(@steps)
  var problems = List<Problem>()
  for index, directive in @directives {
    if defect_of(directive, @today) is some(kind) {
      problems.push(Problem { directive: index, kind })
    } else if not is_used[index] {
      problems.push(Problem { directive: index, kind: :unused })
    } else if silenced_rules.get(index) is some(rules) {
      names = unused_names(directive, @steps[index], rules)
      if not names.is_empty() {
        problems.push(Problem { directive: index, kind: :unused_names(names) })
      }
    }

    if unclosed.has(index) {
      problems.push(Problem { directive: index, kind: :never_closed })
    }
  }

  problems
}

// This takes the rules one at a time, so that only one timeline is ever in memory.
fn Scopes.owners_of(self, findings: [Finding]) -> List<Size?> {
  var owners = List<Size?>.filled(findings.size, none)
  for rule, indexes in indexes_by_rule(findings) {
    timeline = Timeline.of(@steps, rule)
    for index in indexes {
      owners[index] = timeline.owner(@steps, findings[index].position)
    }
  }

  owners
}

fn indexes_by_rule(findings: [Finding]) -> Map<Text, List<Size>> {
  var indexes = Map<Text, List<Size>>()
  for index, finding in findings { indexes.get_or_insert(finding.rule, []).push(index) }
  indexes
}

fn rules_by_owner(findings: [Finding], owners: [Size?]) -> Map<Size, Set<Text>> {
  var rules = Map<Size, Set<Text>>()
  for index, finding in findings {
    if owners[index] is some(owner) { rules.get_or_insert(owner, Set()).add(finding.rule) }
  }

  rules
}
