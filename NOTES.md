# Notes

## Open questions
- SPEC.md doesn't say which file systems may be hidden. The program knows one family of them, which
  README.md lists, and "exact" means that no other setting of that family fits the evidence.
- SPEC.md doesn't say where the sealed system comes from. It's simulated inside the program, and a
  seed or the command's options choose its settings.
- SPEC.md gives no number for "few operations". The program counts file calls, and the user may set
  a budget for them. It doesn't count sectors, so telling a pointer's width with 64 KiB blocks writes
  a file of over 512 MiB. Should sectors count too?
- Should a finding use all that the raw sector numbers show? It doesn't now, so
  `--volume 512 --block-size 65536 --mapping pointers:12:4` leaves the pointer's width open, and
  blames the volume. A 5 MB file would settle it, by which sector of the map block is read. That would
  save room, but rely on how pointers lie within a block.
- Should a larger budget always tell at least as much? It doesn't now. With
  `--block-size 65536 --inline-limit 117 --mapping extents:7`, 51 calls find the mapping exactly, and
  52 leave four open, since they're spent on a dearer experiment. Stopping at the first experiment
  that doesn't fit would cure that, but would leave calls unused.
- Should the simulator remember its place in a chain or a list of extents? Each call now walks the
  file's map from its start, as its traffic shows. So in `repeat`, growing two files by 20,000 blocks
  each, a block at a time, takes 5 to 10 seconds, and twice as many take four times as long.

## Rules that must always hold
1. Findings come only from file calls and the sector traffic that they cause.
2. A setting that's reported as exact is the hidden setting.
3. When the evidence fits several settings, the report keeps all of them open.
4. Each finding cites experiments, and repeating one gives the traffic that the report shows.
5. It uses few calls, and never more than the budget that I gave it.
6. With enough room and no budget, it finds all four settings exactly.

## Other rules
- Every experiment begins with `format`, which swaps in a blank volume and counts as a call. Calls
  that would rebuild what's already on the volume aren't made again, or counted.
- An experiment is run only if the budget covers all of it. A cheaper one may still follow.
- An experiment with a refused call is cited, but rules nothing out. It isn't run again, and nor is
  one that only makes its files longer.
- Each experiment is read for one answer. So a report may keep a setting open that a closer look at
  the raw sector numbers could rule out.
- An open finding blames the budget if one of its experiments was skipped, and the volume if one was
  refused. More calls may not help, since the volume may refuse what was skipped.
- Mapping and placement are probed only once the block size is exact.
- Under any policy, a write that fits in no hole takes the longest one, and places the rest anew.
- The seed is 1 unless it's given. A volume has 1 to 4096 MiB.
- `probe` exits with 0 even if a finding is open. `repeat` stops at the first refused call, and exits
  with 1. A wrong command line exits with 2.
