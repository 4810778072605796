# Notes

## Open questions
None.

## Rules that must always hold
1. Every finding is either shown or silenced, exactly once. It's silenced just when it lies in one of
   its rule's regions, and then it names the one directive responsible, which reaches its rule and
   position.
2. Restoring a saved state brings back exactly the rules that were active when it was saved.
3. A malformed, misspelled or expired directive is ignored, and silences nothing.
4. Removing any of the directives that are reported as unused changes no finding.
5. After a cleanup, given the same findings, each is shown as before, or silenced by the same
   comment, on that day and on every later one. A rule that didn't run is off in the same places, by
   the same comments.
6. One pass is enough: a second cleanup, with the same findings, rules, lines and date, has no edits.
7. A rewritten comment has all the line breaks of the old one, and reads as the same verb, date and
   reason, with just its kept names.
8. A cleanup never edits an ignored directive, a closer that one may need once it's mended, a comment
   that may hold prose, or a comment that its list of lines doesn't cover. README.md defines each.
9. A list of lines that covers every comment gives the same edits as no list.

## Other rules that a user would notice
Setting up:
- Setup fails for a name that no directive could spell, a group whose name is taken, or a group
  that lists anything but rules. An empty group silences nothing.
- A finding of a rule that the parser wasn't told of is always shown.

Reading a comment:
- White space is any of Unicode's, such as a no-break space. Around the prefix that a tool gives,
  it's dropped.
- A comment holds at most one directive, and has to begin with it. Case matters.
- Any comment that begins with the prefix is a directive, so a tool with other commands under the
  same prefix should leave those comments out. But a prefix that ends in a letter or a digit, of any
  script and with any marks on it, has to be followed by white space.
- With an empty prefix, a comment is a directive if its first word is a verb, begins with
  `disable-`, or has a hyphen and is close to a verb.
- The `--` before a reason has to be a word of its own, and may have more dashes.
- Only a directive that disables can have an expiry date. It's malformed if its reason has `until=`
  at the start of a word, or anywhere before a real date. So `-- slow (until=2027-02-30)` is just a
  reason.
- A comma with no names makes a directive malformed.
- A suggestion is the closest word within one slip, or two if what was typed has over five characters.
  It ignores ASCII case, and at least one character has to survive.
- Comments at the same position act in the order that they were passed in.

Reports:
- A second `disable` of a rule that's already off isn't a problem in itself.
- The `enable` of an unused block is only reported once the `disable` is gone, since removing it
  alone could silence more. A `save` and its `restore` are never reported as unused.
- An unused block can also be never closed.
- In a list of the rules that ran, other words are ignored, groups included. A finding counts whether
  or not its rule is listed.
- Even a `disable-next-line` with no line after it is neither called unused nor deleted if it's about
  a rule that didn't run.

Cleanups:
- A dropped name takes with it the commas and white space directly after it, or those directly before
  it if no later name stays. If they hold a line break, it takes only the commas, so a lone CR may end
  up beside an LF. A name that's written twice stays or goes twice.
- A line break is any of U+000A to U+000D, U+0085, U+2028 and U+2029.
- A cleanup looks ahead with just the findings that it's given, and takes it that no date will be
  changed. Every date passes in the end, even `until=9999-12-31`.
- A comment that wouldn't change gets no edit. A `save` that's never restored stays.
- A list of lines may be in any order, and may have repeats. A line that covers nothing is ignored,
  even past the end of the file, and an empty list gives no edits.
- A stale `disable` or `enable` that a cleanup may not edit keeps the `save` and `restore` around it.
  Another such pair doesn't.
- An ignored directive keeps the closers after it whether or not the list of lines covers it.
