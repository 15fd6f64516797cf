# Reviews

## 2027-01-09, at f80dbe2
One bug, in speed. I found no wrong answer on a true and complete trace, and no panic.

### What I tried
All of it was on the built program.
- 6,000 probes with random layouts, volumes and budgets. Each kept the hidden settings and its budget,
  and gave a reason for each open finding. A sample of each report's experiments repeated truly.
- 2,000 random traces from `repeat`, with holes, refusals and empty appends, on volumes of 1 to 4096
  MiB, each followed through its suggestions. `explain` never lost a setting, and each round ruled
  out a layout. A random `--budget` at each round cut as a separate model of the ticket does, or
  printed nothing where the cut would have ruled nothing out.
- 60 short traces against `repeat` for all 3,200 combinations of block size, mapping and placement,
  and for all 497 inline limits. The lists and the counts agreed.
- Odd budgets, CR LF, a byte-order mark, bytes that aren't UTF-8, huge numbers, a trace cut short,
  unreadable input, a full output device, and `explain` piped into itself.
- Long traces, and a file of 4 GB. The slowest trace that I could make of 2,000 calls on files of up
  to 4 MiB takes 4 seconds. It leaves 500 holes in a nearly full volume of 33 MiB, and then writes
  and removes a 4 MiB file again and again.

### Bug: `explain` and `suggest` take minutes on a long trace of two files that grow in turns

    deduce repeat --block-size 1024 --mapping pointers:12:4 --placement first-fit \
      'format; 250000 times append a 1024, append b 1024' > trace
    deduce explain < trace

**The right answer** is the report in a few seconds. Two logs that grow side by side are an ordinary
load for a system in service. `repeat` makes this trace in 0.2 seconds, each call moves only a few
sectors, and a trace of the same length with one file (`format; 500000 times append a 1024`) is
explained in 2.3 seconds.

**The program** took 162 seconds to count the 1,988 layouts that fit, and `suggest` took 153. Twice the
calls take four times as long:

| Turns | `repeat` | `explain` |
|-|-|-|
| 62,500 | 0.1 s | 10 s |
| 125,000 | 0.1 s | 39 s |
| 250,000 | 0.2 s | 162 s |
| 500,000, as in test/aged_volume.sh | 0.5 s | stopped at 500 s |

This is far past the 2,000 calls for which NOTES.md promises a few seconds, but nothing limits a
trace's length. NOTES.md lets a call walk its file's whole map, but with pointers these calls don't.

### For the owner to decide
1. **A budget can end the suggestions early, with the output and exit code of success.** This is the
   open question in NOTES.md. Only standard error tells it from "one layout is left", so a loop like
   the one in test/run.sh just stops. With `--block-size 4096 --inline-limit 60 --placement first-fit`:
   - For `extents:4`, a budget of 2 stops after one round with 1,145,088 layouts left, though
     `format; append a 249` has two calls and would halve the inline limits.
   - For `extents:20`, a budget of 10 stops with all four placements open, though the placement's
     experiment has 10 calls.

   Should `suggest` go on to an experiment that fits, or exit with another code?
2. **A trace that's cut in the middle of a line can give a wrong exact finding, with no warning.**
   `repeat --block-size 65536 --inline-limit 60 --mapping extents:4 'format; append a 496'` ends in
   `wrote 128, 1`. Without its last 6 bytes it ends in `wrote 1`, and `explain` says "Inline limit:
   exactly 496". The only sign is the missing newline. Should that be refused, or warned of?
3. **So can leaving out `--volume`.** The trace of `repeat --block-size 4096 --mapping chain:4
   --volume 2048 'format; append a 512; append b 512; append a 8192'`, given to a plain `explain`,
   yields "Mapping: exactly chain:8". Should the report say which size it assumed?
4. **A long experiment that `explain` cites can't be passed back to `repeat`.** For the trace of
   `repeat --block-size 4096 --mapping extents:4 'format; 10000 times append a 4096; append b 512;
   append c 512'`, the `calls:` line has 150,034 bytes, and Linux refuses it with "Argument list too
   long". SPEC.md wants each cited experiment to be repeatable. Should `repeat` read standard input?

## 2027-01-09, a second review, at de3926b
One more bug in speed, milder than the one above. I found no wrong finding on a true and complete
trace, and no panic. The code hasn't changed since the first review, so all of that is still open.

### What I tried
All of it was on the built program.
- The simulator itself, which the first review took as the truth. I checked the traffic of 2,000
  random scripts, 3.4 million calls in all, on volumes of 1 to 5 MiB with up to 26 files. Reads went
  to the sectors that were written, no two files or maps shared a block, and once every file was
  removed, the largest possible file fitted and one more byte didn't. A sample of writes landed where
  the policy says, though I checked next-fit only with chains. `explain` gave the same report for each
  trace twice over as for one copy.
- `probe` against `explain` and `suggest`, for every block size and mapping on volumes of 1 to 6, 16
  and 512 MiB. `explain` never kept a value that `probe` had dropped on the same experiments. The
  suggestions took at most 19 rounds, and never left more open than `probe`, which took at most 151
  calls. A budget of just the calls that `probe` took gave the same findings, and so did repeating
  the experiments that `explain` showed.
- The largest file that pointers can map and one byte more, a 1 GB file traced a sector at a time,
  closed input, repeated and misplaced options, extreme seeds, and odd scripts.
- Long traces of small files, of 1 GB files, and of chains and extents.

### Bug: `explain` and `suggest` take nearly two minutes on a long trace of one tiny file

    deduce repeat --block-size 4096 --inline-limit 60 --mapping pointers:12:4 --placement first-fit \
      'format; 500000 times append a 6, remove a' > trace
    deduce explain < trace

**The right answer** is the report in a few seconds. This is a lock file that's made and removed, an
ordinary load. No call touches anything but sector 1, and only line 2 rules anything out. `repeat`
makes the trace in 0.1 seconds. If 43 lines that settle the layout come first, `explain` gets through
the same million calls in 0.2 seconds.

**The program** gave the right report after 106 seconds, and `suggest` took as long. Unlike the first
review's trace, this one has no file in pieces, and the time grows in step with its length, by a
second for each 10,000 calls. A file of 1,000 bytes is nearly as slow. It too is far past the 2,000
calls for which NOTES.md promises a few seconds.

### For the owner to decide
5. **The experiments that an exact finding cites may not be enough to show it.**

       deduce repeat --block-size 512 --mapping pointers:32:4 'format; append a 512;
         format; append a 16384; format; append a 512; append b 512; format; append a 49664' |
         deduce explain

   This says "Mapping: exactly pointers:32:4 (experiments 1, 3..4)". But a trace of those three gives
   "one of pointers:1..32:4". The 32 rests on experiment 2, which is shown but which no finding cites,
   since it shortened no list at the time. That keeps to NOTES.md, but someone who repeats the cited
   experiments can't confirm the finding. Should a finding cite all that it rests on?
6. **Joining two runs of `repeat` can give a wrong exact finding, with no warning.** Each run starts
   on a blank volume, but prints no `format` unless its script has one. With `--block-size 4096
   --inline-limit 60 --mapping extents:4 --placement next-fit`, record `format; append a 8192;
   append b 4096; append c 4096; append d 4096; remove a; remove c`, and add a run of `append e 4096`.
   `explain` says "Placement: exactly first-fit". README.md invites users to write their own
   experiments. Should `repeat` warn of a script that doesn't begin with `format`?
7. **The volume is blamed where it has room to settle the finding.** The lists are still true.
   - `probe --volume 512 --block-size 65536 --mapping pointers:12:4` leaves the pointers' width open,
     as "the volume was too small". The suggestions settle it with no file over 7 MiB.
   - With `--volume 1 --block-size 65536 --mapping extents:10 --placement first-fit`, both `probe` and
     `suggest` give up with 61 mappings open. Adding `format; 7 times append a 65536, append b 65536;
     remove b; 5 times append a 65536` to the suggestions' trace leaves one.

   Should they try experiments that need less room?
