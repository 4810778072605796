# suppressions
A package for spell checkers, style checkers and coverage tools whose users silence them with
comments like `disable-next-line` and `enable rule-a`. It works out the exact regions where each
check is off, sorts your findings into shown and silenced, and lists the directives that are unused,
expired, misspelled or never closed. It can also give you the edits that clean up the stale ones, for
a `--fix`. It reads no files and no clock.

Add it with `stet add DIR scope/suppressions`, where DIR is this folder.

```stet
import time
import scope/suppressions { Comment, Finding, Group, Parser, Position }

fn main() {
  parser = Parser.new("lint:", ["no-tabs", "no-goto"], [Group { name: "style", rules: ["no-tabs"] }])

  comments = [
    Comment { text: "lint: disable-next-line style -- a table", start: Position { line: 1, column: 1 } },
    Comment { text: "lint: disable-line no-gotto", start: Position { line: 4, column: 12 } },
  ]

  findings = [
    Finding { rule: "no-tabs", position: Position { line: 3, column: 5 } },
    Finding { rule: "no-goto", position: Position { line: 4, column: 1 } },
  ]

  content_lines: List<suppressions.Line> = [3, 4]
  scopes = parser.parse(comments, content_lines, time.date(Clock.now()))
  report = scopes.report(findings)

  for index in report.shown { Console.print("shown: {findings[index].rule}") }
  for entry in report.silenced {
    line = scopes.directives[entry.directive].start.line
    Console.print("silenced by line {line}: {findings[entry.finding].rule}")
  }

  for problem in report.problems {
    Console.print("line {scopes.directives[problem.directive].start.line}: {problem.kind}")
  }
}
```
```text
shown: no-goto
silenced by line 1: no-tabs
line 4: ignored, because "no-gotto" is unknown (did you mean "no-goto"?)
```

Pass each comment's text **without its markers**, such as `//` or `*/`, and give a comment of
several lines its `last_line`. Lines and columns count from 1. Content lines are those that aren't
blank or just a comment. `scopes.regions(rule)` lists where a rule is off, and because of which
directive. A directive's `comment` is its index among your comments. demo/main.stet is a whole,
tiny checker.

## Directives

    PREFIX VERB [NAME, …] [until=YYYY-MM-DD] [-- REASON]

The prefix is yours, such as `lint:` or `eslint-`, and may be empty. Names are rules or groups,
separated by commas or spaces. No names means every rule. A directive works through its `until` day.
A reason runs to the end of its comment.

| Verb | What it does |
|-|-|
| `disable-line` | Silences the line that the comment starts on. |
| `disable-next-line` | Silences the first content line after the comment. |
| `disable`, `enable` | Start and end a block, at the column where the comment starts. Blocks don't nest, and `enable` ends only blocks. |
| `save`, `restore` | Remember which blocks are in force, and bring them back. These nest, and take no names. |
| `disable-file` | Silences the whole file, wherever the comment is. |

Where directives overlap, a line's is responsible before a block's, and a block's before the file's.
Among those of one kind, it's the latest.

| Problem | What it means |
|-|-|
| `malformed`, `misspelled`, `expired` | The whole directive is ignored. A misspelling comes with a suggestion, if one is close. |
| `unused` | It's responsible for no finding, or is an `enable` that ends no block, or a `restore` with nothing saved. |
| `unused_names` | It disables and isn't unused, but these names in it silenced nothing. |
| `never_closed` | A `disable` or a `save` is still open at the end of the file. Such a block does silence to the end. |

"Unused" is about today and the findings that you pass, so pass all of a file's findings in one call.
Messages and reasons hold a comment's words as they were written, control characters included, so
escape them as you would a line of the source.

If you ran only some of your rules, list them, as in `scopes.report(findings, ["no-tabs"])`. A name
that stands for a rule that didn't run then isn't called unused, and nor is the directive that
disables it. Other words in the list, groups included, are ignored. A finding that you pass counts
whether or not its rule is listed.

## Cleaning up
`scopes.cleanup(findings)` returns edits, in the order of the directives. Each gives a comment's
index, and says to delete it or gives its whole new text. A comment gets one edit at most, and none
if it wouldn't change. It takes the same list of the rules that ran as a report does.

```stet
import time
import scope/suppressions { Comment, Finding, Parser, Position }

fn main() {
  parser = Parser.new("lint:", ["no-tabs", "no-goto"])
  comments = [
    Comment { text: " lint: disable no-tabs, no-goto -- old", start: Position { line: 1, column: 1 } },
    Comment { text: " lint: disable-line no-tabs", start: Position { line: 2, column: 12 } },
    Comment { text: " lint: enable no-tabs, no-goto", start: Position { line: 3, column: 1 } },
  ]

  findings = [Finding { rule: "no-goto", position: Position { line: 2, column: 1 } }]
  scopes = parser.parse(comments, [2], time.date(Clock.now()))
  for entry in scopes.cleanup(findings) {
    line = comments[entry.comment].start.line
    match entry.change {
      :delete => Console.print("line {line}: delete the comment")
      :rewrite(text) => Console.print("line {line}: #{text}")
    }
  }
}
```
```text
line 1: # lint: disable no-goto -- old
line 2: delete the comment
line 3: # lint: enable no-goto
```

Your tool applies the edits, as demo/main.stet does.
- **Apply a file's edits all together.** Deleting a block's `enable` without its `disable` would
  silence the rest of the file.
- **If you delete a comment of several lines, leave a line break in its place.** Otherwise the code
  that followed it moves up, maybe onto a line that another directive silences.
- **Pass each tool's part of a comment as a separate comment.** A reason runs to the end of its
  comment, and the package doesn't know your language's markers. Given all that follows the first
  `#` in `x # lint: disable-line a -- legacy # type: ignore`, a cleanup deletes `type: ignore` too.
- **Have misspellings mended first.** A cleanup can't know what a misspelled directive or prefix was
  meant to be, so it may delete something that the mended file would need. A report lists misspelled
  directives, but a comment with a misspelled prefix is prose, and gets no warning.

A new text has all the line breaks of the old one, so write it back as it is. A dropped name takes
the commas and white space beside it, but if those hold a line break, only the commas go. That can
leave a blank line or trailing spaces. A line break is any of U+000A to U+000D, U+0085, U+2028 and
U+2029.

Each of these steps works on what the earlier ones left. Nothing is added, no group is split, and a
directive that loses all its names is deleted.
1. A directive that disables loses each name that no finding needs, and is deleted if none needs it.
   A finding needs the directive that's responsible for it today, and each that will be on a later
   day, as others expire. Names for rules that didn't run stay.
2. An `enable` loses each name that stands for no rule whose block it ends, and is deleted if it
   ends no block. A `restore` with nothing saved is deleted.
3. A `save` and its `restore` are deleted if no `disable` or `enable` is left between them. A `save`
   that's never restored stays.

So a `disable-file a` stays behind a `disable-line a until=2027-01-08`, though a report, which is
only about today, calls it unused. A cleanup looks ahead with just the findings that you pass, and
takes it that no date will be changed.

An ignored directive is never edited, and will need its closers once it's mended or renewed. So an
`enable` or a `restore` stays as it is if a malformed or misspelled directive, or an expired
`disable`, comes anywhere before it. So does that `restore`'s `save`.

### Comments that are kept
A cleanup never edits these, since they may hold more than a directive:
- **A comment that has a line break between its `--` and the last word of its reason.** Nobody can
  tell a long reason from other text, such as a copyright notice. A break before the `--` or after
  the last word doesn't count, so a reason that's all on the same line as its `--` still goes with
  its directive, whatever it says.
- **With an empty prefix, a `disable`, `enable`, `save` or `restore` that has no names,** even if it
  has a date or a reason. `# save` may be an ordinary comment. It still acts as a directive, and
  prose that reads as one with names, such as `# enable logging` where that's a rule, isn't kept.

A kept comment is left in place for the later steps to see, so a stale `disable` keeps its `enable`.
A report may still call it unused, and then it's for a person to remove.

### Only some lines
To clean up just what a commit touched, or a selection, give a list of lines, as in
`scopes.cleanup(findings, lines: [3, 4])`. With the rules that ran too, that's
`scopes.cleanup(findings, ["no-tabs"], [3, 4])`. **Still pass all of the file's comments and
findings.** Only the comments that the list covers are edited.
- It covers a comment if it has any of that comment's lines, from its first to its last.
- It also covers a `disable-next-line` if it has the line that the directive silences. A block or a
  whole-file directive is covered only by its own comment's lines.
- Lines count from 1, may come in any order, and may repeat. One that covers nothing is ignored, even
  past the end of the file. An empty list gives no edits.

The three steps are the same, but an uncovered comment is left in place for the later ones to see.
So a covered `enable` stays while it ends the block of an uncovered `disable`, even a stale one, and
a `save` and its `restore` go only if both are covered. A stale `disable` can go without its
`enable`, which a report calls unused once it ends no block.

## What's proved
The proofs go from the rules, groups, comments and content lines that you pass in to the regions,
the report and the cleanup. **They stop at the text of a single comment:** they hold whatever verb,
names and date it's read as, but that it's read rightly is only tested. Nor do they show that a call
ends, or how long it takes.

Below, a directive is *ignored* if it's malformed, misspelled or past its last day. Otherwise it's
*in force*.

Setting up and parsing:
- Setup succeeds just when each name is allowed, no group's name is already taken, and groups list
  only rules. Then a rule's name stands for that rule, a group's for its members, and no other name
  is known.
- Each comment that's read as a directive becomes exactly one, at its own position. One in force does
  what the table above says for its verb, to the rules that it names.
- A directive in force has only known names. An `enable`, `save` or `restore` in force has no expiry
  date, and the last two have no names.

Findings and regions:
- Every finding is either shown or silenced, exactly once. It's silenced just when the rules above
  for lines, blocks, saved states and files say so, and it names the directive that they make
  responsible. That directive is about the finding's rule, and is a whole-file one, one for its line,
  or a block that starts at or before it.
- A finding is silenced exactly when it lies in one of its rule's regions, and by that region's
  directive. The regions are in order, none is empty, none overlap, and no two could be joined.
- An ignored directive silences nothing, ends no block, and saves or restores nothing.
- A `restore` brings back exactly the blocks that were in force at its matching `save`.

Problems:
- Each problem is about one of the file's directives. An ignored directive is reported with the
  reason that it's ignored, and no other problem. No other directive is said to be ignored.
- A directive in force that disables, and is responsible for no finding, is reported as unused. But
  one that's about a rule that didn't run never is.
- An `enable` that ends no block is reported as unused, and so is a `restore` with nothing saved.
- If a rule's block is still open at the end of the file, its latest `disable` is reported as never
  closed.

What a cleanup edits:
- It never edits an ignored directive. Nor does it edit an `enable`, `save` or `restore` that comes
  after a malformed or misspelled directive, or an expired `disable`.
- It never edits a comment that's kept, for either of the two causes above. Finding a line break in a
  reason is only tested.
- It deletes a directive in force that disables just when that directive is responsible for no
  finding, today or on any later day, isn't about a rule that didn't run, isn't a comment that's
  kept, and is covered by the list of lines, if there is one.
- It never edits a comment that a list of lines doesn't cover. A list that covers every comment gives
  the same edits as no list.

Editing a file and parsing it again:
- If you delete any of the comments that are reported as unused, each finding that you passed is
  shown as before, or silenced by the same comment, **on that day.** You may delete prose and ignored
  directives too.
- If you apply all of a cleanup's edits, with any list of lines or none, then **on that day and on
  every later one,** each finding that you passed is shown, or silenced by the same comment, just as
  it would have been without them. A rule that didn't run is off in the same places, by the same
  comments. This assumes that a rewritten comment reads as the same verb and date, with just the
  names that were kept, which is only tested.

**These last two assume that nothing else changes:** not the content lines, or where the findings and
the remaining comments are. That edits are still safe when they move the text after them is only
tested.

It's also proved that no index or sum in the package's own code can go out of range.

## What's checked at run time
Four assumptions about the package's own bookkeeping would panic if they were false: that an
understood directive's names exist, that only an understood directive has sets of rules, that it has
one for each name, and that a comment that's rewritten begins with the prefix.

## What's only tested
- Reading a comment's text: the prefix, the verb, the names, the date, the reason, and what counts as
  malformed. There are examples, and what follows the verb is compared with a model, for every verb
  with up to three pieces from a list of ten, and for longer generated comments. Each kind of
  white space is tried in each gap.
- Suggestions, the wording of messages, and which names setup allows, namely those that a directive
  can spell.
- The rest of the problems: `unused_names`, and `never_closed` beyond the rule above, which includes
  an open `save` and that nothing closed is reported. Also that an `enable`, `save` or `restore` isn't
  called unused when it matters only to rules with no findings, such as those that didn't run.
  These, and the order of a report's lists, are checked against a plain model on random files. Those
  files have comments in any order, several to a line and of several lines, and findings in any
  column. The same tests compare the verdicts and the regions, and really delete the unused
  directives.
- A rewritten comment's text: just which characters go, that it keeps its line breaks, and that it
  reads as the same verb, date and reason with its kept names. These are checked on random comments.
  Random sources are also edited as this page says to, so that their lines move, and no finding
  changes.
- The rest of a cleanup: that one pass is enough, which names go, that steps 2 and 3 remove all that
  they should, that a `save` stays with a `restore` that has to, and the edits' order and number. On
  the same random files, the edits are compared with a model's, and are really applied, with and
  without a list of lines or a prefix. Each file is then checked on every day until its dates have
  passed.

A report's time grows with the number of rules times the number of directives. test/large.stet has
500 rules, 100,000 directives and a million findings, and its report takes under 2 seconds and about
120 MB. A cleanup takes up to about twice as long as a report, even with 100,000 nested saves or as
many names in one comment, as test/odd_cleanups.stet shows, or as many different dates, as
test/many_dates.stet shows. A list of 100,000 lines adds little, even if each comment spans as many,
as test/listed_lines.stet shows.
Each unknown name is compared with every known one, for a suggestion. With 500 rules, 40,000 of them
take about 3 seconds, as test/odd_files.stet shows.
