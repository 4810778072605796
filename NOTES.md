# Notes

## Open questions
- **Should one misspelled name void a whole directive?** It does here, so `disable rule-a, rlue-b`
  silences neither. Otherwise a slip such as `untill=2027-01-31` would silence rule-a forever. The
  cost is that a misspelled `enable` closes nothing, though its block is reported as never closed.
- **Does a directive work on its expiry date?** It does here, and stops the day after.
- **Which of several overlapping directives is responsible?** Here it's the narrowest kind (line,
  then block, then file), and the latest of that kind.

## Rules that must always hold
1. Every finding is either shown or silenced, exactly once.
2. Every silenced finding names the one directive responsible for it, and that directive covers the
   finding's rule and position.
3. Restoring a saved state brings back exactly the rules that were active when it was saved.
4. A malformed, misspelled or expired directive silences nothing.
5. Removing any of the directives that are reported as unused changes no finding.
6. A finding is silenced exactly when it lies in one of its rule's regions.
