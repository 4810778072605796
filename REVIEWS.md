# Reviews
The owner has settled all ten cases below. README.md says what holds today.

## 2027-01-08, at 7d36695
**No bug found.**

### What was tried
All of it went through a separate program that added the package as README.md says.
- 120,000 random files against a new model, written for this review. They had overlapping groups, an
  empty group, repeated names, tied positions, comments of several lines, Unicode spaces, ignored
  directives, and lists of rules and of lines. Verdicts, problems and edits all agreed, down to each
  new text. After the edits, no finding changed, a second cleanup had nothing to do, and the regions
  of rules that didn't run were the same.
- Odd dates, reasons and separators, prose that resembles a directive, an empty prefix, and the
  largest Int as a line and a column. README.md's two examples print what it shows, and the demo runs.
- Large files with 500 rules: 100,000 directives, nested, reversed or all at one position, 100,000
  names in one comment, 100,000 listed lines, and words of several megabytes. Also 50,000 rules with
  200 directives. No report or cleanup took over 3 seconds, and the slowest parse took 3.5, for
  300,000 unknown names.

### For the owner to decide
Each of these was seen, and none breaks a written rule. The likeliest to hurt comes first. The prefix
is `lint:`, and an `a` before a `#` is a finding of the rule `a`.

1. **A cleanup can delete a lasting suppression in favor of one that's about to expire.** On
   2027-01-08, line 1 is called unused and is deleted, with its reason. The next day the finding is
   shown, though line 1 would have silenced it. NOTES.md says so. Should such a directive stay?
   ```
   1 # lint: disable-file a -- generated
   2 a # lint: disable-line a until=2027-01-08
   ```
   A misspelled closer does the same. Below, line 1 is deleted, and once line 5 is mended, line 6's
   finding is shown. Without the cleanup it would be silenced.
   ```
   1 # lint: disable a
   2 # lint: save
   3 # lint: disable a
   4 a
   5 # lint: restor
   6 a
   7 # lint: enable a
   ```
2. **With an empty prefix, a cleanup deletes prose.** The comment in `x # restore` is deleted, as a
   `restore` with nothing saved. And `# save the file` is a malformed directive, so it keeps every
   later `enable` from being cleaned up. Should README.md warn against `--fix` with no prefix?
3. **A list of lines can't hold 0.** A diff gives line 0 for a deletion at the top of a file. A Stet
   hook that pushes it onto its `List<Line>` compiles, and then panics there. README.md says that
   lines count from 1, but also that a line that covers nothing is ignored. Should the list take any
   Int?
4. **A cleanup of some lines can leave half a block.** With `disable a`, a line with no finding and
   `enable a`, the list 1 deletes just the `disable`. The report then calls the `enable` unused, on a
   line that the commit didn't touch. README.md says so. Should both stay unless both are covered?
5. **"Never join two lines of content" isn't quite enough.** Below, only `b` ran, and line 2 has a
   finding of `a`, which is shown. The new text is `" lint: disable-line a "`, with no line break.
   Line 1 has no content, so a tool may apply that, and `f()` then moves up and is silenced. Should
   the advice be never to join a directive's line to a line of content?
   ```
   1 /* lint: disable-line a,
   2  b */ f()
   ```
6. **A deleted comment takes another tool's directive with it.** In
   `x # lint: disable-line a -- legacy # type: ignore`, the second part is read as the reason. With
   no reason, the directive is misspelled instead. Should README.md tell tools to split such comments?

## 2027-01-08, at f26a1cc
**No bug found.** This second review looked where the one above didn't.

### What was tried
All of it went through a separate program that added the package.
- 60,000 random source texts with `#` and `/* */` comments, several to a line and of several lines.
  About 120,000 edits were applied to the text itself, so that lines and columns moved, and it was
  scanned again. No finding changed, nothing became ignored or never closed, and a full cleanup left
  nothing for a second. Cleaning some lines and then the rest left the same comments as one full
  cleanup. This needs a lost line break to be put back in the right place: see case 8.
- Every Unicode character as a directive's gaps, and each one that a name may hold at both ends of a
  name and of a reason, through to the rewritten text. Also 4,620 real and impossible dates.
- One parser shared by 5,000 tasks, which gave the same answers as a plain loop.
- Other large shapes: 100,000 directives and a million findings on one line, 2,000 groups of 500
  rules, and line numbers up to 2^40 apart. No call took over 2 seconds. The regions of all 500 rules
  took 8 seconds in all, for 100,000 directives. With 5,000 rules and as many directives, a report
  took 14, which is the growth that README.md gives.
- The gaps that the owner has settled, which are as NOTES.md says: a faulty date inside a reason, a
  near miss of the prefix, and a forgotten `enable` that a later block hides.

### For the owner to decide
These go on from the six above. Each was seen, none breaks a written rule, and the likeliest to hurt
comes first.

7. **A cleanup deletes all the lines of a comment whose first is a stale directive.** Everything
   after the `--` is the reason, so with no finding of `a`, this whole comment goes, notice included.
   ```
   1 /* lint: disable-file a -- generated
   2    Copyright 2027 Acme. MIT license. */
   ```
   If line 2 is `lint: disable-file b */`, that silences nothing, gets no warning of its own, and is
   deleted too. Should README.md warn of this, or should a comment with a reason of several lines stay?
8. **Putting a lost line break back can move a `disable-next-line`.** Below, line 2's finding is shown
   and line 3's is silenced. The new text is `" lint: disable-next-line a "`, which would join `x` to
   line 2's code, and README.md forbids that. If the tool then adds a break after the `*/`, line 2's
   finding is silenced and line 3's is shown. With the break before the `*/`, nothing changes. Should
   README.md say to keep the break inside the comment? That would also answer case 5.
   ```
   1 x /* lint: disable-next-line a,
   2  b */ a
   3 a
   ```
9. **An opener that's read as prose loses its closer.** A misspelled verb keeps the closers after it,
   but a near miss of the prefix doesn't. Below, line 3 is deleted. Once line 1 is mended, line 4's
   finding is silenced, though the block is reported as never closed. The same happens if a tool
   passes a block comment with a `*` before the prefix. Is that warning enough?
   ```
   1 # Lint: disable a
   2 a
   3 # lint: enable a
   4 a
   ```
10. **A cleanup erases the sign of a forgotten `enable`.** Below, the author meant to close the block
    after line 2. The only problem is that line 4 is unused, and a cleanup deletes it. That leaves one
    tidy block that hides line 3's finding, with no problem at all. The owner settled that a second
    `disable` isn't reported. Should a cleanup leave one that's inside an open block for its rule?
    ```
    1 # lint: disable a
    2 a
    3 a
    4 # lint: disable a
    5 x
    6 # lint: enable a
    ```
