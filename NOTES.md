# Notes

## Open questions
- **Should one misspelled name void a whole directive?** It does here, so `disable rule-a, rlue-b`
  silences neither. Otherwise a slip such as `untill=2027-01-31` would silence rule-a forever. The
  cost is that a misspelled `enable` closes nothing, though its block is reported as never closed.
- **Does a directive work on its expiry date?** It does here, and stops the day after.
- **Which of several overlapping directives is responsible?** Here it's the narrowest kind (line,
  then block, then file), and the latest of that kind. So a line's directive inside a block counts
  as used, though the block would silence its findings too.
- **Should a `save` and a `restore` with nothing to undo be reported?** They aren't, since removing
  just one of them could change a finding, against rule 5. They could be a new kind of problem that
  names the pair.
- **Should a second `disable` of a rule that's already off be reported?** It isn't, and one `enable`
  ends both. So a forgotten `enable` goes unnoticed if a later block for that rule is closed.
- **Should a faulty date inside a reason's word void the directive?** `-- slow (until=2027-02-30)` is
  just a reason here, and silences for good. A stricter rule would also refuse some honest reasons.
- **Should a near miss of the prefix be reported?** With the prefix `lint`, both `lint: enable` and
  `Lint enable` are prose here, and get no warning. Reporting them would flag some real prose.
- **Should messages escape control characters?** They quote a word as it was written, so a tool that
  prints them to a terminal passes on a file's escape codes. README.md leaves that to the tool.

## Rules that must always hold
1. Every finding is either shown or silenced, exactly once.
2. Every silenced finding names the one directive responsible for it, and that directive covers the
   finding's rule and position.
3. Restoring a saved state brings back exactly the rules that were active when it was saved.
4. A malformed, misspelled or expired directive silences nothing.
5. Removing any of the directives that are reported as unused changes no finding.
6. A finding is silenced exactly when it lies in one of its rule's regions.

## Other rules that a user would notice
- White space is any of Unicode's, such as a no-break space. Around the prefix that a tool gives,
  it's dropped.
- A comment holds at most one directive, and has to begin with it. Case matters.
- A prefix that ends in a letter or a digit, of any script and with any marks on it, has to be
  followed by white space.
- Any comment that begins with the prefix is a directive, so a tool with other commands under the
  same prefix should leave those comments out.
- With an empty prefix, a comment is a directive if its first word is a verb, begins with
  `disable-`, or has a hyphen and is close to a verb.
- The `--` before a reason has to be a word of its own, and may have more dashes.
- Only a directive that disables can have an expiry date. It's malformed if its reason has `until=`
  at the start of a word, or anywhere before a date.
- A comma with no names makes a directive malformed.
- A suggestion is the closest word within one slip, or two if what was typed has over five characters.
  It ignores ASCII case, and at least one character has to survive.
- A finding of a rule that the parser wasn't told of is always shown.
- A group holds rules and not other groups. An empty group silences nothing.
- Setup fails for a name that no directive could spell, a group whose name is taken, or a group
  that lists an unknown rule.
- Comments at the same position act in the order that they were passed in.
- The `enable` of an unused block is only reported once the `disable` is gone, since removing it
  alone could silence more. A `save` and its `restore` are never reported as unused.
- A directive that's ignored has just that one problem. An unused block can also be never closed.
