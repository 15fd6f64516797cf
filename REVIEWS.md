# Reviews

## 2027-01-09, at f80dbe2
One bug, in speed. I found no wrong answer on a true and complete trace, and no panic.

### What I tried
All of it was on the built program.
- 6,000 probes with random layouts, volumes and budgets. Each kept the hidden settings and its budget,
  and gave a reason for each open finding. A sample of each report's experiments repeated truly.
- 2,000 random traces from `repeat`, with holes, refusals and empty appends, on volumes of 1 to 4096
  MiB, each followed through its suggestions. `explain` never lost a setting, and each round ruled
  out a layout. A random `--budget` at each round cut as a separate model of the ticket does, or
  printed nothing where the cut would have ruled nothing out.
- 60 short traces against `repeat` for all 3,200 combinations of block size, mapping and placement,
  and for all 497 inline limits. The lists and the counts agreed.
- Odd budgets, CR LF, a byte-order mark, bytes that aren't UTF-8, huge numbers, a trace cut short,
  unreadable input, a full output device, and `explain` piped into itself.
- Long traces, and a file of 4 GB. The slowest trace that I could make of 2,000 calls on files of up
  to 4 MiB takes 4 seconds. It leaves 500 holes in a nearly full volume of 33 MiB, and then writes
  and removes a 4 MiB file again and again.

### Bug: `explain` and `suggest` take minutes on a long trace of two files that grow in turns

    deduce repeat --block-size 1024 --mapping pointers:12:4 --placement first-fit \
      'format; 250000 times append a 1024, append b 1024' > trace
    deduce explain < trace

**The right answer** is the report in a few seconds. Two logs that grow side by side are an ordinary
load for a system in service. `repeat` makes this trace in 0.2 seconds, each call moves only a few
sectors, and a trace of the same length with one file (`format; 500000 times append a 1024`) is
explained in 2.3 seconds.

**The program** took 162 seconds to count the 1,988 layouts that fit, and `suggest` took 153. Twice the
calls take four times as long:

| Turns | `repeat` | `explain` |
|-|-|-|
| 62,500 | 0.1 s | 10 s |
| 125,000 | 0.1 s | 39 s |
| 250,000 | 0.2 s | 162 s |
| 500,000, as in test/aged_volume.sh | 0.5 s | stopped at 500 s |

This is far past the 2,000 calls for which NOTES.md promises a few seconds, but nothing limits a
trace's length. NOTES.md lets a call walk its file's whole map, but with pointers these calls don't.

### For the owner to decide
1. **A budget can end the suggestions early, with the output and exit code of success.** This is the
   open question in NOTES.md. Only standard error tells it from "one layout is left", so a loop like
   the one in test/run.sh just stops. With `--block-size 4096 --inline-limit 60 --placement first-fit`:
   - For `extents:4`, a budget of 2 stops after one round with 1,145,088 layouts left, though
     `format; append a 249` has two calls and would halve the inline limits.
   - For `extents:20`, a budget of 10 stops with all four placements open, though the placement's
     experiment has 10 calls.

   Should `suggest` go on to an experiment that fits, or exit with another code?
2. **A trace that's cut in the middle of a line can give a wrong exact finding, with no warning.**
   `repeat --block-size 65536 --inline-limit 60 --mapping extents:4 'format; append a 496'` ends in
   `wrote 128, 1`. Without its last 6 bytes it ends in `wrote 1`, and `explain` says "Inline limit:
   exactly 496". The only sign is the missing newline. Should that be refused, or warned of?
3. **So can leaving out `--volume`.** The trace of `repeat --block-size 4096 --mapping chain:4
   --volume 2048 'format; append a 512; append b 512; append a 8192'`, given to a plain `explain`,
   yields "Mapping: exactly chain:8". Should the report say which size it assumed?
4. **A long experiment that `explain` cites can't be passed back to `repeat`.** For the trace of
   `repeat --block-size 4096 --mapping extents:4 'format; 10000 times append a 4096; append b 512;
   append c 512'`, the `calls:` line has 150,034 bytes, and Linux refuses it with "Argument list too
   long". SPEC.md wants each cited experiment to be repeatable. Should `repeat` read standard input?
