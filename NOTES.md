# Notes

## Open questions
REVIEWS.md has four for the owner that are still open: numbers 3, 4, 5 and 7.

## Rules that must always hold
1. Findings come only from file calls and the sector traffic that they cause.
2. A setting that's reported as exact is the hidden setting.
3. When the evidence fits several settings, the report keeps all of them open.
4. Each finding cites experiments, and repeating one gives the traffic that the report shows.
5. `probe` uses few calls, and never more than the budget that I gave it.
6. With enough room and no budget, `probe` finds all four settings exactly.
7. `explain` lists a value exactly when some layout with that value gives the whole trace, so a true
   trace never loses the real setting.
8. The seed and the options that hide settings have no effect on what `explain` and `suggest` print.
9. Whichever fitting layout is the real one, running a suggested experiment rules out at least one
   more layout.
10. With a budget, `suggest` never prints an experiment of more calls than that.
11. A true trace that's cut short at any byte is either refused or keeps the real setting.
12. Runs of `repeat` on one system, joined in any order, make a trace that keeps the real setting.
13. With a budget, `suggest` gives up only if none of its experiments, once cut, would rule out a
    layout.

## Other rules
- "Exact" means that no other setting of README.md's family fits. The sealed system is simulated.
- "Few operations" counts calls, and not the sectors that they move.
- A call may walk its file's whole map.
- Under any policy, a write that fits in no hole takes the longest one, and places the rest anew.
- The seed is 1 unless it's given. A volume has 1 to 4096 MiB.
- `probe` exits with 0 even if a finding is open. `repeat` stops at the first refused call, and exits
  with 1. A wrong command line exits with 2.

### `probe`
- Every experiment begins with `format`, which swaps in a blank volume and counts as a call. Calls
  that would rebuild what's already on the volume aren't made again, or counted.
- An experiment is run only if the budget covers all of it. A cheaper one may still follow.
- An experiment with a refused call is cited, but rules nothing out. It isn't run again, and nor is
  one that only makes its files longer.
- Each experiment is read for one answer. So a report may keep a setting open that a closer look at
  the raw sector numbers could rule out.
- An open finding blames the budget if one of its experiments was skipped, and the volume if one was
  refused. More calls may not help, since the volume may refuse what was skipped.
- Mapping and placement are probed only once the block size is exact.

### `explain` and `suggest`
- A trace has one call on each line, as `repeat` prints it, except that a range may be written in
  pieces. So extra spaces, leading zeros, `32-32` and `wrote 32, wrote 33` make a line bad. Lines may
  end in CR LF. Blank lines, and those whose first character is `#`, are skipped but numbered.
- The first call must be `format`, and so must one that follows a refused call.
- A last line with no newline is blamed for that, whatever else is wrong with it. A CR alone isn't a
  newline.
- A layout fits if it gives each call just the recorded sectors, in order, and the recorded refusal.
- A bad line exits with 2, even if no layout fitted the lines before it, and so does input that can't
  be read. A trace that fits no layout exits with 1. Both name the line, and print nothing else.
- A finding cites the experiments that shortened its list. A mapping is explained only if the block
  size is exact too. An experiment is shown as far as its last line that ruled out a layout.
- With no budget, on a volume of 1024 MiB or more, at most 40 suggested experiments make every
  finding exact.
- `suggest --budget` takes a whole number of at least 2, which like any option's has to fit in 64
  bits with a sign.
- `suggest` prints nothing once one layout is left. On a smaller volume it may know no experiment
  that would help, even uncut. It then blames the volume on standard error, whatever the budget, and
  exits with 0.
- With 2,000 calls on files of up to 4 MiB, each command takes a few seconds at most.
- A call that touches only a record takes no longer as more layouts fit. With pointers, a call takes
  hardly longer as its file breaks into more pieces.
