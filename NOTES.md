# Notes

## Rules that must always hold
1. Findings come only from file calls and the sector traffic that they cause. So the seed and the
   options that hide settings have no effect on what `explain` and `suggest` print.
2. A setting that's reported as exact is the hidden setting, and when the evidence fits several
   settings, the report keeps all of them open. For a trace, this needs the right `--volume`.
3. Each finding cites experiments, and repeating one gives the traffic that the report shows.
4. `probe` uses few calls, and never more than its budget.
5. With enough room and no budget, `probe` finds all four settings exactly.
6. `explain` lists a value exactly when some layout with that value gives the whole trace, so a true
   trace never loses the real setting.
7. A true trace that's cut short at any byte is either refused or keeps the real setting.
8. Runs of `repeat` on one system, joined in any order, make a trace that keeps the real setting.
9. Whichever fitting layout is the real one, running a suggested experiment rules out at least one
   more layout.
10. With a budget, `suggest` never prints an experiment of more calls than that. It gives up only if
    none of its experiments, once cut, would rule out a layout.

## Other rules
- The "few operations" of SPEC.md counts calls, and not the sectors that they move.
- Under any policy, a write that fits in no hole takes the longest one, and places the rest anew.
- `probe` exits with 0 even if a finding is open. A wrong command line exits with 2.
- A number in an option has to fit in 64 bits with a sign.

### `probe`
- Every experiment begins with `format`, which counts as a call. Calls that would rebuild what's
  already on the volume aren't made again, or counted.
- An experiment is run only if the budget covers all of it. A cheaper one may still follow.
- An experiment with a refused call is cited, but rules nothing out.
- Each experiment is read for one answer. So a report may keep a setting open that a closer look at
  the raw sector numbers could rule out.
- An open finding blames the budget if one of its experiments was skipped, and the volume if one was
  refused. More calls may not help, since the volume may refuse what was skipped.
- Mapping and placement are probed only once the block size is exact.

### `explain` and `suggest`
- Extra spaces, leading zeros, `32-32` and `wrote 32, wrote 33` make a line bad.
- Lines may end in CR LF, but a CR alone isn't a newline. Skipped lines are still numbered, and a
  comment's `#` has to be the first character of its line.
- A last line with no newline is blamed for that, whatever else is wrong with it.
- A bad line is reported even if no layout fitted the lines before it. Input that can't be read exits
  with 2, as a bad line does. After a bad line or a trace that fits no layout, nothing is printed but
  the error.
- A layout fits if it gives each call just the recorded sectors, in order, and the recorded refusal.
- A finding cites the experiments that shortened its list. A mapping is explained only if the block
  size is exact too. An experiment is shown as far as its last line that ruled out a layout.
- If no experiment that `suggest` knows would help, even uncut, it blames the volume whatever the
  budget, and exits with 0.
- A call that touches only a record takes no longer as more layouts fit. With pointers, a call takes
  hardly longer as its file breaks into more pieces.
