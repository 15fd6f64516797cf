// These tests run the real main on a simulated machine.
import server/scenarios { CommandResult, run_command }

const ext2 = "--block-size 4096 --inline-limit 60 --mapping pointers:12:4 --placement first-fit"

fn with_tool(scene: fn()) { scenarios.run(main, autostart: false, scene) }

test "options choose the hidden settings" with scenarios {
  with_tool(() => {
    stdout = "Block size: 4096\nInline limit: 60\nMapping: pointers:12:4\nPlacement: first-fit\n"
    expect run_command("unseal {ext2}") == CommandResult { stdout }
  })
}

test "a setting from outside the family is refused" with scenarios {
  option = each("--block-size 1000", "--block-size 256", "--inline-limit 497", "--mapping chain:2")
  with_tool(() => {
    result = run_command("unseal {option}")
    expect result.exit_code == 2 and result.stdout == ""
    expect result.stderr.contains(option.cut(' ').0)
  })
}

test "repeat prints each call's traffic, and stops at a refusal" with scenarios {
  with_tool(() => {
    stdout = """
      format -> no traffic
      append a 40 -> read 1, wrote 1
      append a 40 -> read 1, wrote 32, 1
      remove b -> read 2, refused: there's no such file

      """

    expect run_command("repeat {ext2} 'format; 2 times append a 40; remove b; format'")
      == CommandResult { exit_code: 1, stdout }

    expect run_command("repeat 'append a'").exit_code == 2
  })
}

test "probe finds the settings of a system like ext2" with scenarios {
  with_tool(() => {
    findings = """
      Block size: exactly 4096 (experiments 1..4)
        Files are given space 4096 bytes at a time.
      Inline limit: exactly 60 (experiments 5..11)
        A file leaves its record at 61 bytes.
      Mapping: exactly pointers:12:4 (experiments 12..21)
        A record has 12 direct pointers, and a pointer is 4 bytes.
        A map block appears past 49152 bytes, and a second level past 4243456 bytes.
      Placement: exactly first-fit (experiment 22)
        New blocks go in the first hole that's large enough.

      It took 22 experiments and 46 calls, which moved 4,891 sectors.
      """

    citation = """
      Experiment 18: Offset 49152 of a file in one piece is reached through 1 sector of map.
        calls: format; append a 135168; read a 49152 1
        saw:   read a 49152 1 -> read 1, 296, 128
      """

    result = run_command("probe {ext2}")
    expect result.exit_code == 0 and result.stderr == ""
    expect result.stdout.starts_with(findings) and result.stdout.contains(citation)
  })
}

test "with no calls to spend, everything stays open" with scenarios {
  with_tool(() => {
    stdout = """
      Block size: one of 512, 1024, 2048, 4096, 8192, 16384, 32768, 65536 (no experiments)
        The budget didn't cover the experiments that might narrow this.
      Inline limit: one of 0..496 (no experiments)
        The budget didn't cover the experiments that might narrow this.
      Mapping: one of pointers:0..32:4, pointers:0..32:8, extents:1..32, chain:4, chain:8 (no experiments)
        Its experiments need the exact block size.
      Placement: one of first-fit, next-fit, best-fit, worst-fit (no experiments)
        Its experiments need the exact block size.

      It took 0 experiments and 0 calls, which moved 0 sectors.

      """

    expect run_command("probe --budget 0") == CommandResult { stdout }
    expect run_command("probe --budget -1").exit_code == 2
  })
}

test "repeating each cited experiment shows the traffic that the report does" with scenarios {
  system = each(ext2, "--mapping chain:8", "--mapping extents:9 --block-size 65536 --volume 1")
  with_tool(() => {
    var repeated = "", compared = 0
    for line in run_command("probe {system}").stdout.lines() {
      if line.strip_prefix("  calls: ") is some(calls) {
        repeated = run_command("repeat {system} '{calls}'").stdout
      } else if line.strip_prefix("  saw:   ") is some(seen) {
        expect repeated.lines().has(seen)
        compared += 1
      }
    }

    expect compared >= 15
  })
}

// The whole investigation takes 46 calls, and its last experiment takes 10.
test "probe keeps to the budget, and may use all of it" with scenarios {
  (budget, spent, verdict) = each((46, 46, "exactly"), (45, 36, "one of"), (36, 36, "one of"))
  with_tool(() => {
    result = run_command("probe {ext2} --budget {budget}")
    expect result.exit_code == 0 and result.stdout.contains(" and {spent} calls, ")
    expect result.stdout.contains("\nPlacement: {verdict} first-fit")
  })
}

test "a volume has 1 to 4096 MiB, and 1024 unless that's given" with scenarios {
  with_tool(() => {
    for volume in [0, 4097] {
      expect run_command("unseal --volume {volume}").exit_code == 2
    }

    for (option, size) in [("--volume 1", 1), ("", 1024), ("--volume 4096", 4096)] {
      // The first block holds the records.
      room = (size << 20) - 65_536
      system = "--block-size 65536 --mapping extents:1 {option}"
      expect run_command("repeat {system} 'append a {room}'").exit_code == 0
      expect run_command("repeat {system} 'append a {room + 1}'").exit_code == 1
    }
  })
}

test "the seed is 1 unless it's given" with scenarios {
  with_tool(() => {
    expect run_command("unseal") == run_command("unseal --seed 1")
    expect run_command("unseal") != run_command("unseal --seed 2")
  })
}
