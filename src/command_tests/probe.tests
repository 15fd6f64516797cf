import server/scenarios { CommandResult, run_command }
import /src/main { ext2, with_tool }

test "probe finds the settings of a system like ext2" with scenarios {
  with_tool(() => {
    findings = """
      Block size: exactly 4096 (experiments 1..4)
        Files are given space 4096 bytes at a time.
      Inline limit: exactly 60 (experiments 5..11)
        A file leaves its record at 61 bytes.
      Mapping: exactly pointers:12:4 (experiments 12..21)
        A record has 12 direct pointers, and a pointer is 4 bytes.
        A map block appears past 49152 bytes, and a second level past 4243456 bytes.
      Placement: exactly first-fit (experiment 22)
        New blocks go in the first hole that's large enough.

      It took 22 experiments and 46 calls, which moved 4,891 sectors.
      """

    citation = """
      Experiment 18: Offset 49152 of a file in one piece is reached through 1 sector of map.
        calls: format; append a 135168; read a 49152 1
        saw:   read a 49152 1 -> read 1, 296, 128
      """

    result = run_command("probe {ext2}")
    expect result.exit_code == 0 and result.stderr == ""
    expect result.stdout.starts_with(findings) and result.stdout.contains(citation)
  })
}

test "with no calls to spend, everything stays open" with scenarios {
  with_tool(() => {
    stdout = """
      Block size: one of 512, 1024, 2048, 4096, 8192, 16384, 32768, 65536 (no experiments)
        The budget didn't cover the experiments that might narrow this.
      Inline limit: one of 0..496 (no experiments)
        The budget didn't cover the experiments that might narrow this.
      Mapping: one of pointers:0..32:4, pointers:0..32:8, extents:1..32, chain:4, chain:8 (no experiments)
        Its experiments need the exact block size.
      Placement: one of first-fit, next-fit, best-fit, worst-fit (no experiments)
        Its experiments need the exact block size.

      It took 0 experiments and 0 calls, which moved 0 sectors.

      """

    expect run_command("probe --budget 0") == CommandResult { stdout }
    expect run_command("probe --budget -1").exit_code == 2
  })
}

test "repeating each cited experiment shows the traffic that the report does" with scenarios {
  system = each(ext2, "--mapping chain:8", "--mapping extents:9 --block-size 65536 --volume 1")
  with_tool(() => {
    var repeated = "", compared = 0
    for line in run_command("probe {system}").stdout.lines() {
      if line.strip_prefix("  calls: ") is some(calls) {
        repeated = run_command("repeat {system} '{calls}'").stdout
      } else if line.strip_prefix("  saw:   ") is some(seen) {
        expect repeated.lines().has(seen)
        compared += 1
      }
    }

    expect compared >= 15
  })
}

// The whole investigation takes 46 calls, and its last experiment takes 10.
test "probe keeps to the budget, and may use all of it" with scenarios {
  (budget, spent, verdict) = each((46, 46, "exactly"), (45, 36, "one of"), (36, 36, "one of"))
  with_tool(() => {
    result = run_command("probe {ext2} --budget {budget}")
    expect result.exit_code == 0 and result.stdout.contains(" and {spent} calls, ")
    expect result.stdout.contains("\nPlacement: {verdict} first-fit")
  })
}
