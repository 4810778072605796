// Parses comments like "disable-next-line" and "enable rule-a" into the exact regions where each
// named check is switched off, and reports suppressions that did nothing.
//
// Make a Parser for your tool, call `parse` on each file's comments, and ask the Scopes that it
// returns for a `report` on that file's findings, or for a `cleanup` of its stale directives.

pub module

// Comments come from files that anyone may have written, so each index and sum has to be proved.
must only panic explicitly

import ./src/catalog
import ./src/directives
import ./src/findings
import ./src/problems
import ./src/regions
import ./src/scopes
import ./src/syntax
import ./src/timeline

// Setting up
pub type Parser = scopes.Parser
pub type Group = catalog.Group
pub type SetupError = catalog.SetupError

// What a tool passes in. Lines and columns count from 1.
pub type Line = timeline.Line
pub type Column = timeline.Column
pub type Position = timeline.Position
pub type Comment = directives.Comment
pub type Finding = findings.Finding

// What the comments say
pub type Scopes = scopes.Scopes
pub type Region = regions.Region
pub type Directive = directives.Directive
pub type Reading = syntax.Reading
pub type Instruction = syntax.Instruction
pub type Verb = syntax.Verb
pub type Typo = syntax.Typo
pub type Mistake = syntax.Mistake

// What became of the findings
pub type Report = scopes.Report
pub type Silenced = scopes.Silenced
pub type Problem = problems.Problem
pub type ProblemKind = problems.ProblemKind

// What a cleanup asks a tool to do
pub type Edit = scopes.Edit
pub type Change = scopes.Change
