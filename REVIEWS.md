# Reviews

## 2027-01-08, at 7d36695
**No bug found.**

### What was tried
All of it went through a separate program that added the package as README.md says.
- 120,000 random files against a new model, written for this review. They had overlapping groups, an
  empty group, repeated names, tied positions, comments of several lines, Unicode spaces, ignored
  directives, and lists of rules and of lines. Verdicts, problems and edits all agreed, down to each
  new text. After the edits, no finding changed, a second cleanup had nothing to do, and the regions
  of rules that didn't run were the same.
- Odd dates, reasons and separators, prose that resembles a directive, an empty prefix, and the
  largest Int as a line and a column. README.md's two examples print what it shows, and the demo runs.
- Large files with 500 rules: 100,000 directives, nested, reversed or all at one position, 100,000
  names in one comment, 100,000 listed lines, and words of several megabytes. Also 50,000 rules with
  200 directives. No report or cleanup took over 3 seconds, and the slowest parse took 3.5, for
  300,000 unknown names.

### For the owner to decide
Each of these was seen, and none breaks a written rule. The likeliest to hurt comes first. The prefix
is `lint:`, and an `a` before a `#` is a finding of the rule `a`.

1. **A cleanup can delete a lasting suppression in favor of one that's about to expire.** On
   2027-01-08, line 1 is called unused and is deleted, with its reason. The next day the finding is
   shown, though line 1 would have silenced it. NOTES.md says so. Should such a directive stay?
   ```
   1 # lint: disable-file a -- generated
   2 a # lint: disable-line a until=2027-01-08
   ```
   A misspelled closer does the same. Below, line 1 is deleted, and once line 5 is mended, line 6's
   finding is shown. Without the cleanup it would be silenced.
   ```
   1 # lint: disable a
   2 # lint: save
   3 # lint: disable a
   4 a
   5 # lint: restor
   6 a
   7 # lint: enable a
   ```
2. **With an empty prefix, a cleanup deletes prose.** The comment in `x # restore` is deleted, as a
   `restore` with nothing saved. And `# save the file` is a malformed directive, so it keeps every
   later `enable` from being cleaned up. Should README.md warn against `--fix` with no prefix?
3. **A list of lines can't hold 0.** A diff gives line 0 for a deletion at the top of a file. A Stet
   hook that pushes it onto its `List<Line>` compiles, and then panics there. README.md says that
   lines count from 1, but also that a line that covers nothing is ignored. Should the list take any
   Int?
4. **A cleanup of some lines can leave half a block.** With `disable a`, a line with no finding and
   `enable a`, the list 1 deletes just the `disable`. The report then calls the `enable` unused, on a
   line that the commit didn't touch. README.md says so. Should both stay unless both are covered?
5. **"Never join two lines of content" isn't quite enough.** Below, only `b` ran, and line 2 has a
   finding of `a`, which is shown. The new text is `" lint: disable-line a "`, with no line break.
   Line 1 has no content, so a tool may apply that, and `f()` then moves up and is silenced. Should
   the advice be never to join a directive's line to a line of content?
   ```
   1 /* lint: disable-line a,
   2  b */ f()
   ```
6. **A deleted comment takes another tool's directive with it.** In
   `x # lint: disable-line a -- legacy # type: ignore`, the second part is read as the reason. With
   no reason, the directive is misspelled instead. Should README.md tell tools to split such comments?
