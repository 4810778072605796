# Notes

## Open questions
None.

## Rules that must always hold
1. Every finding is either shown or silenced, exactly once.
2. Every silenced finding names the one directive responsible for it, and that directive covers the
   finding's rule and position.
3. Restoring a saved state brings back exactly the rules that were active when it was saved.
4. A malformed, misspelled or expired directive silences nothing.
5. Removing any of the directives that are reported as unused changes no finding.
6. A finding is silenced exactly when it lies in one of its rule's regions.
7. After a cleanup, given the same findings, each is shown as before, or silenced by the same
   comment, on that day and on every later one. A rule that didn't run is off in the same places, by
   the same comments.
8. One pass is enough: a second cleanup, with the same findings, rules, lines and date, has no edits.
9. A rewritten comment reads as the same verb, date and reason, with just its kept names.
10. A cleanup never edits an ignored directive, nor a closer that one may need once it's mended.
11. A cleanup that's given a list of lines never edits a comment that the list doesn't cover.
12. A list of lines that covers every comment gives the same edits as no list.
13. A cleanup never edits a comment that has a line break between its `--` and the last word of its
    reason. With an empty prefix, it never edits a `disable`, `enable`, `save` or `restore` that has
    no names.
14. A new text has all the line breaks of the old one.

## Other rules that a user would notice
- White space is any of Unicode's, such as a no-break space. Around the prefix that a tool gives,
  it's dropped.
- A comment holds at most one directive, and has to begin with it. Case matters. A near miss of the
  prefix, such as `Lint:` for `lint:`, is prose, and gets no warning.
- A prefix that ends in a letter or a digit, of any script and with any marks on it, has to be
  followed by white space.
- Any comment that begins with the prefix is a directive, so a tool with other commands under the
  same prefix should leave those comments out.
- With an empty prefix, a comment is a directive if its first word is a verb, begins with
  `disable-`, or has a hyphen and is close to a verb.
- The `--` before a reason has to be a word of its own, and may have more dashes.
- Only a directive that disables can have an expiry date. It's malformed if its reason has `until=`
  at the start of a word, or anywhere before a real date. So `-- slow (until=2027-02-30)` is just a
  reason.
- A comma with no names makes a directive malformed.
- A suggestion is the closest word within one slip, or two if what was typed has over five characters.
  It ignores ASCII case, and at least one character has to survive.
- A finding of a rule that the parser wasn't told of is always shown.
- A group holds rules and not other groups. An empty group silences nothing.
- Setup fails for a name that no directive could spell, a group whose name is taken, or a group
  that lists an unknown rule.
- Comments at the same position act in the order that they were passed in.
- A second `disable` of a rule that's already off isn't a problem in itself, and one `enable` ends
  both.
- The `enable` of an unused block is only reported once the `disable` is gone, since removing it
  alone could silence more. A `save` and its `restore` are never reported as unused. A cleanup
  deletes all of these in one pass, if it covers them all.
- A directive that's ignored has just that one problem. An unused block can also be never closed.
- A cleanup leaves an `enable` or a `restore` that follows a malformed or misspelled directive, or an
  expired `disable`, though a report may still call it unused.
- In a cleanup, a dropped name takes with it the commas and white space directly after it, or those
  directly before it if no kept name comes later. If they hold a line break, it takes only the
  commas. A name that's written twice stays or goes twice.
- A new text keeps each character that's a line break. If only a dropped name or commas were between
  a lone CR and an LF, they end up side by side, and an editor may show them as one break.
- Every date passes in the end, so a cleanup keeps a directive with no date behind one with
  `until=9999-12-31`.
- A directive that disables, and is about a rule that didn't run, is neither deleted nor called
  unused, even a `disable-next-line` with no line after it.
- If a list of lines covers just one end of a stale block, a covered `disable` goes and leaves its
  `enable` behind. A covered `enable` stays, since it still ends a block.
- A `save` and its `restore` go only if the list covers both. A `disable` or an `enable` that's left
  between them keeps them, even a stale one that isn't covered. Another pair that's left doesn't.
- An ignored directive keeps the closers after it whether or not the list covers it.
