import server/scenarios { CommandResult, run_command }
import /src/main { ext2, with_tool }

test "probe finds the settings of a system like ext2" with scenarios {
  with_tool(() => {
    findings = """
      Block size: exactly 4096 (experiments 1..4)
        Files are given space 4096 bytes at a time.
      Inline limit: exactly 60 (experiments 5..11)
        A file leaves its record at 61 bytes.
      Mapping: exactly pointers:12:4 (experiments 12..21)
        A record has 12 direct pointers, and a pointer is 4 bytes.
        A map block appears past 49152 bytes, and a second level past 4243456 bytes.
      Placement: exactly first-fit (experiment 22)
        New blocks go in the first hole that's large enough.

      It took 22 experiments and 46 calls, which moved 4,891 sectors.
      """

    citation = """
      Experiment 18: Offset 49152 of a file in one piece is reached through 1 sector of map.
        calls: format; append a 135168; read a 49152 1
        saw:   read a 49152 1 -> read 1, 296, 128
      """

    result = run_command("probe {ext2}")
    expect result.exit_code == 0 and result.stderr == ""
    expect result.stdout.starts_with(findings) and result.stdout.contains(citation)
  })
}

test "probe finds the least block size, inline limit and number of extents" with scenarios {
  command = "probe --block-size 512 --inline-limit 0 --mapping extents:1 --placement worst-fit"
  stdout = """
    Block size: exactly 512 (experiment 1)
      Files are given space 512 bytes at a time.
    Inline limit: exactly 0 (experiments 2..7)
      A file leaves its record at 1 byte.
    Mapping: exactly extents:1 (experiments 8..9)
      A record holds 1 extent.
      A map block appears when a file is in 2 pieces.
    Placement: exactly worst-fit (experiment 10)
      New blocks go in the largest hole.

    It took 10 experiments and 35 calls, which moved 366 sectors.
    To run one again, pass its calls to `deduce repeat`, with the same system options.

    Experiment 1: A block ends within 512 bytes.
      calls: format; append a 65537; append b 512; append a 65536; read a 66048 1
      saw:   append a 65537 -> read 1, wrote 32-160, 1
      saw:   read a 66048 1 -> read 1, 290, 162

    Experiment 2: A 64-byte file leaves its record.
      calls: format; append a 64
      saw:   append a 64 -> read 1, wrote 32, 1

    Experiment 3: A 31-byte file leaves its record.
      calls: format; append a 31
      saw:   append a 31 -> read 1, wrote 32, 1

    Experiment 4: A 15-byte file leaves its record.
      calls: format; append a 15
      saw:   append a 15 -> read 1, wrote 32, 1

    Experiment 5: A 7-byte file leaves its record.
      calls: format; append a 7
      saw:   append a 7 -> read 1, wrote 32, 1

    Experiment 6: A 3-byte file leaves its record.
      calls: format; append a 3
      saw:   append a 3 -> read 1, wrote 32, 1

    Experiment 7: A 1-byte file leaves its record.
      calls: format; append a 1
      saw:   append a 1 -> read 1, wrote 32, 1

    Experiment 8: Offset 16384 of a file in one piece is reached through 0 sectors of map.
      calls: format; append a 16896; read a 16384 1
      saw:   read a 16384 1 -> read 1, 64

    Experiment 9: Piece 2 of a scattered file is reached through 1 sector of map.
      calls: format; append a 512; append b 512, append a 512; read a 512 1
      saw:   read a 512 1 -> read 1, 35, 34

    Experiment 10: A new file lands in the largest hole.
      calls: format; append a 1024; append b 512; append c 512; append d 512; append e 1536; remove a; remove c; remove e; append f 512
      saw:   append a 1024 -> read 1, wrote 32-33, 1
      saw:   append c 512 -> read 3, wrote 35, 3
      saw:   append e 1536 -> read 5, wrote 37-39, 5
      saw:   append f 512 -> read 6, wrote 37, 6

    """

  with_tool(() => { expect run_command(command) == CommandResult { stdout } })
}

test "with no calls to spend, everything stays open" with scenarios {
  with_tool(() => {
    stdout = """
      Block size: one of 512, 1024, 2048, 4096, 8192, 16384, 32768, 65536 (no experiments)
        The budget didn't cover the experiments that might narrow this.
      Inline limit: one of 0..496 (no experiments)
        The budget didn't cover the experiments that might narrow this.
      Mapping: one of pointers:0..32:4, pointers:0..32:8, extents:1..32, chain:4, chain:8 (no experiments)
        Its experiments need the exact block size.
      Placement: one of first-fit, next-fit, best-fit, worst-fit (no experiments)
        Its experiments need the exact block size.

      It took 0 experiments and 0 calls, which moved 0 sectors.

      """

    expect run_command("probe --budget 0") == CommandResult { stdout }
    expect run_command("probe --budget -1").exit_code == 2
  })
}

test "repeating each cited experiment shows the traffic that the report does" with scenarios {
  system = each(ext2, "--mapping chain:8", "--mapping extents:9 --block-size 65536 --volume 1")
  with_tool(() => {
    var repeated = "", compared = 0
    for line in run_command("probe {system}").stdout.lines() {
      if line.strip_prefix("  calls: ") is some(calls) {
        repeated = run_command("repeat {system} '{calls}'").stdout
      } else if line.strip_prefix("  saw:   ") is some(seen) {
        expect repeated.lines().has(seen)
        compared += 1
      }
    }

    expect compared >= 15
  })
}

// The whole investigation takes 46 calls, and its last experiment takes 10.
test "probe keeps to the budget, and may use all of it" with scenarios {
  (budget, spent, verdict) = each((46, 46, "exactly"), (45, 36, "one of"), (36, 36, "one of"))
  with_tool(() => {
    result = run_command("probe {ext2} --budget {budget}")
    expect result.exit_code == 0 and result.stdout.contains(" and {spent} calls, ")
    expect result.stdout.contains("\nPlacement: {verdict} first-fit")
  })
}

test "a budget that runs out partway leaves the later findings open" with scenarios {
  command =
    "probe --block-size 1024 --inline-limit 100 --mapping chain:4 --placement worst-fit --budget 12"
  stdout = """
    Block size: exactly 1024 (experiments 1..2)
      Files are given space 1024 bytes at a time.
    Inline limit: one of 96..127 (experiments 3..5)
      The budget didn't cover the experiments that might narrow this.
    Mapping: one of pointers:0..32:4, pointers:0..32:8, extents:1..32, chain:4, chain:8 (no experiments)
      The budget didn't cover the experiments that might narrow this.
    Placement: one of first-fit, next-fit, best-fit, worst-fit (no experiments)
      The budget didn't cover the experiments that might narrow this.

    It took 5 experiments and 12 calls, which moved 284 sectors.
    To run one again, pass its calls to `deduce repeat`, with the same system options.

    Experiment 1: A block goes on past 512 bytes.
      calls: format; append a 65537; append b 512; append a 65536; read a 66048 1
      saw:   append a 65537 -> read 1, 32, wrote 8224-8352, 1, 32
      saw:   read a 66048 1 -> read 1, 32, 8353

    Experiment 2: A block ends within 1024 bytes.
      calls: format; append a 65537; append b 512; append a 65536; read a 66560 1
      saw:   append a 65537 -> read 1, 32, wrote 8224-8352, 1, 32
      saw:   read a 66560 1 -> read 1, 32, 8356

    Experiment 3: A 64-byte file stays in its record.
      calls: format; append a 64
      saw:   append a 64 -> read 1, wrote 1

    Experiment 4: A 128-byte file leaves its record.
      calls: format; append a 128
      saw:   append a 128 -> read 1, wrote 8224, 1

    Experiment 5: A 96-byte file stays in its record.
      calls: format; append a 96
      saw:   append a 96 -> read 1, wrote 1

    """

  with_tool(() => { expect run_command(command) == CommandResult { stdout } })
}
