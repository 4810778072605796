# suppressions
This package is for spell checkers, style checkers and coverage tools whose users silence them with
comments like `disable-next-line` and `enable rule-a`. It sorts your findings into shown and silenced,
and lists the directives that are unused, expired, misspelled or never closed. It can also give you
the edits that remove the stale ones, for a `--fix`. It reads no files and no clock.

## Sorting a file's findings
Add the package with `stet add DIR scope/suppressions`, where DIR is this folder. Make one `Parser`
for your tool. Then parse each file's comments, and ask for a report on all of its findings at once.

```stet
import time
import scope/suppressions { Comment, Finding, Group, Parser, Position }

fn main() {
  parser = Parser.new("lint:", ["no-tabs", "no-goto"], [Group { name: "style", rules: ["no-tabs"] }])

  comments = [
    Comment { text: "lint: disable-next-line style -- a table", start: Position { line: 1, column: 1 } },
    Comment { text: "lint: disable-line no-gotto", start: Position { line: 4, column: 12 } },
  ]

  findings = [
    Finding { rule: "no-tabs", position: Position { line: 3, column: 5 } },
    Finding { rule: "no-goto", position: Position { line: 4, column: 1 } },
  ]

  content_lines: List<suppressions.Line> = [3, 4]
  scopes = parser.parse(comments, content_lines, time.date(Clock.now()))
  report = scopes.report(findings)

  for index in report.shown { Console.print("shown: {findings[index].rule}") }
  for entry in report.silenced {
    line = scopes.directives[entry.directive].start.line
    Console.print("silenced by line {line}: {findings[entry.finding].rule}")
  }

  for problem in report.problems {
    Console.print("line {scopes.directives[problem.directive].start.line}: {problem.kind}")
  }
}
```
```text
shown: no-goto
silenced by line 1: no-tabs
line 4: ignored, because "no-gotto" is unknown (did you mean "no-goto"?)
```

Pass each comment's text **without its markers**, such as `//` or `*/`, and give a comment of
several lines its `last_line`. Lines and columns count from 1. Content lines are those that aren't
blank or just a comment. Messages and reasons hold a comment's words as they were written, control
characters included, so escape them as you would a line of the source.

`scopes.regions(rule)` lists where a rule is off, and because of which directive. A directive's or an
edit's `comment` is an index among your comments. demo/main.stet is a whole, tiny checker.

## Directives and their problems

    PREFIX VERB [NAME, …] [until=YYYY-MM-DD] [-- REASON]

The prefix is yours, such as `lint:` or `eslint-`, and may be empty. Names are rules or groups,
separated by commas or spaces, and a directive with no names is about every rule. It works through
its `until` day. A reason runs to the end of its comment.

| Verb | What it does |
|-|-|
| `disable-line` | Silences the line that the comment starts on. |
| `disable-next-line` | Silences the first content line after the comment. |
| `disable`, `enable` | Start and end a block, at the column where the comment starts. Blocks don't nest, and `enable` ends only blocks. |
| `save`, `restore` | Remember which blocks are in force, and bring them back. These nest, and take no names. |
| `disable-file` | Silences the whole file, wherever the comment is. |

Where directives overlap, a line's is responsible before a block's, and a block's before the file's.
Among those of one kind, it's the latest.

| Problem | What it means |
|-|-|
| `malformed`, `misspelled`, `expired` | The whole directive is ignored. A misspelling comes with a suggestion, if one is close. |
| `unused` | It's responsible for no finding, or is an `enable` that ends no block, or a `restore` with nothing saved. |
| `unused_names` | It disables and isn't unused, but these names in it silenced nothing. |
| `never_closed` | A `disable` or a `save` is still open at the end of the file. Such a block does silence to the end. |

## Cleaning up
`scopes.cleanup(findings)` returns at most one edit for each comment, in the order of the directives.
An edit says to delete the comment, or gives its whole new text.

```stet
import time
import scope/suppressions { Comment, Finding, Parser, Position }

fn main() {
  parser = Parser.new("lint:", ["no-tabs", "no-goto"])
  comments = [
    Comment { text: " lint: disable no-tabs, no-goto -- old", start: Position { line: 1, column: 1 } },
    Comment { text: " lint: disable-line no-tabs", start: Position { line: 2, column: 12 } },
    Comment { text: " lint: enable no-tabs, no-goto", start: Position { line: 3, column: 1 } },
  ]

  findings = [Finding { rule: "no-goto", position: Position { line: 2, column: 1 } }]
  scopes = parser.parse(comments, [2], time.date(Clock.now()))
  for entry in scopes.cleanup(findings) {
    line = comments[entry.comment].start.line
    match entry.change {
      :delete => Console.print("line {line}: delete the comment")
      :rewrite(text) => Console.print("line {line}: #{text}")
    }
  }
}
```
```text
line 1: # lint: disable no-goto -- old
line 2: delete the comment
line 3: # lint: enable no-goto
```

### Warnings for a tool that applies edits
- **Apply a file's edits all together.** Deleting a block's `enable` without its `disable` would
  silence the rest of the file.
- **Write a new text back as it is, and leave a line break in place of a deleted comment of several
  lines.** Otherwise the code that followed it moves up, maybe onto a line that's silenced. A new
  text has all the line breaks of the old one, which can leave a blank line or trailing spaces.
- **Pass each tool's part of a comment as a separate comment.** A reason runs to the end of its
  comment, and the package doesn't know your language's markers. Given all that follows the first
  `#` in `x # lint: disable-line a -- legacy # type: ignore`, a cleanup deletes `type: ignore` too.
- **Have misspellings mended first.** A cleanup can't know what a misspelled directive or prefix was
  meant to be, so it may delete something that the mended file would need. A report lists misspelled
  directives, but a comment with a misspelled prefix is prose, and gets no warning.

## Fine points
### What a cleanup removes
A cleanup has three stages, and each works on what the earlier ones left. It adds nothing, splits no
group, and deletes a directive that loses all its names.
1. A directive that disables loses each name that no finding needs, and is deleted if none needs it.
2. An `enable` loses each name that ends no block, and is deleted if it ends none. A `restore` with
   nothing saved is deleted.
3. A `save` and its `restore` are deleted if no `disable` or `enable` is left between them.

A finding needs the directive that's responsible for it today, and each that will be on a later day,
as others expire. So a `disable-file a` stays behind a `disable-line a until=2027-01-08`, though a
report, which is only about today, calls it unused.

### What a cleanup leaves alone
A cleanup never edits these comments, even if a report calls them unused. The stages see them in
place, so a stale `disable` that's left alone keeps its `enable`.
- It leaves an ignored directive.
- It leaves the closers that an ignored directive may need once it's mended. Those are each `enable`
  and `restore` that comes anywhere after a malformed or misspelled directive, or an expired
  `disable`. Such a `restore` keeps its `save`.
- It leaves a comment that *may hold prose*, such as a copyright notice. That's one with a line break
  between its `--` and the last word of its reason. With an empty prefix, it's also a `disable`,
  `enable`, `save` or `restore` that has no names, since `# save` may be an ordinary comment. It
  still acts as a directive. Prose that reads as one with names, such as `# enable logging` where
  that's a rule, isn't left alone.

### If only some rules ran
List the rules that ran, as in `scopes.report(findings, ["no-tabs"])` or
`scopes.cleanup(findings, ["no-tabs"])`. If a directive disables a rule that didn't run, neither it
nor its name for that rule is called unused or removed.

### Cleaning up only some lines
To clean up just what a commit touched, write `scopes.cleanup(findings, lines: [3, 4])`. **Still pass
all of the file's comments and findings.** The list *covers* a comment if it has any of that
comment's lines, or the line that a `disable-next-line` silences. Any other comment is left alone. So
a stale `disable` can go without its `enable`, but a `save` and its `restore` go only together.

NOTES.md has the remaining rules, such as just what counts as a directive.

## What's proved
The proofs go from the rules, groups, comments and content lines that you pass in to the regions,
the report and the cleanup. **They stop at the text of a single comment:** they hold whatever verb,
names and date it's read as, but that it's read rightly is only tested. Nor do they show that a call
ends, or how long it takes. A directive is *in force* if it isn't ignored.

**Parsing.** Setup succeeds just when each name is allowed, no group's name is taken, and groups list
only rules. A rule's name then stands for that rule, a group's for its members, and no other name is
known. Each comment that's read as a directive becomes exactly one, at its own position. One in force
has only known names, has no date or names that its verb doesn't take, and does what the table says.

**Findings.** Every finding is either shown or silenced, exactly once. It's silenced just when the
rules above say so, and it names the directive that they make responsible. That's also just when it
lies in one of its rule's regions, which are in order, aren't empty, don't overlap and couldn't be
joined. An ignored directive does nothing. A `restore` brings back exactly the blocks that were in
force at its `save`.

**Problems.** An ignored directive is reported with its true cause and no other problem, and no other
directive is said to be ignored. One in force that disables, and is responsible for no finding, is
reported as unused just if it isn't about a rule that didn't run. An `enable` that ends no block is
reported as unused, and so is a `restore` with nothing saved. If a rule's block is open at the end of
the file, its latest `disable` is reported as never closed.

**Edits.** A cleanup never edits an ignored directive, a closer that one may need, a comment that may
hold prose, or one that its list of lines doesn't cover. It deletes any other directive that disables
just when that one is responsible for no finding, today or later, and isn't about a rule that didn't
run. A list that covers every comment gives the same edits as no list.

**Editing a file and parsing it again.** Both of these assume that the content lines, the findings
and the remaining comments don't move.
- If you delete any of the comments that a report calls unused, with any list of rules or none, each
  finding that you passed is shown as before, or silenced by the same comment, **on that day.** You
  may delete prose and ignored directives too.
- If you apply all of a cleanup's edits, then **on that day and on every later one,** each finding
  that you passed is shown, or silenced by the same comment, as it would have been without them. A
  rule that didn't run is off in the same places, by the same comments. This also assumes that a
  rewritten comment reads as the same verb and date, with just its kept names.

No index or sum in the package's own code can go out of range. Four assumptions are checked at run
time, and would panic if they were false: that an understood directive's names exist, that only such
a directive has sets of rules, that it has one for each name, and that a rewritten comment begins
with the prefix.

## What's only tested
- Reading a comment's text is tested by examples and against a model. That includes finding a line
  break in a reason. Suggestions, messages and the names that setup allows are only tested too.
- A rewritten comment's text is checked on random comments: which characters go, that its line breaks
  stay, and how it reads afterward. Random sources are also edited so that their lines really move,
  and no finding changes.
- The rest of a report is compared with a slow model on random files. That's `unused_names`, the rest
  of `never_closed`, the order of its lists, and that an `enable`, `save` or `restore` isn't called
  unused when it matters only to rules with no findings.
- So is the rest of a cleanup: which names go, that stages 2 and 3 remove all that they should, that
  a `save` stays with a `restore` that has to, and the edits' order and number. The edits are also
  applied, and a second cleanup then has none.

The scripts in test/ try large and odd files. A report's time grows with the number of rules times
the number of directives. With 500 rules, 100,000 directives and a million findings, it takes under 2
seconds and about 120 MB. A cleanup takes up to about twice as long, however many dates or listed
lines there are. Each unknown name is compared with every known one, so with 500 rules, 40,000 of
them take about 3 seconds.

## Finding your way in the source
| Where | What it holds |
|-|-|
| src/ | This is the code that runs. Start at parser.stet, report.stet or cleanup.stet. |
| src/laws/ | These prove the promises that span several calls, such as that a cleanup changes no finding. |
| src/specs/ | These define the terms that claims use, and have to stay apart from the code that they check. |
| src/lemmas/ | These are the steps of longer proofs. |
| tests/ | These are examples by topic, and random/ has the slow model. |
