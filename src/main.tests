// These tests run the real main on a simulated machine.
import random
import server/scenarios { CommandResult, run_command }
import ./replica/replica { Shape }
import ./samples { fitting_calls, random_call }
import ./script { Step }

const ext2 = "--block-size 4096 --inline-limit 60 --mapping pointers:12:4 --placement first-fit"

fn with_tool(scene: fn()) { scenarios.run(main, autostart: false, scene) }

test "options choose the hidden settings" with scenarios {
  with_tool(() => {
    stdout = "Block size: 4096\nInline limit: 60\nMapping: pointers:12:4\nPlacement: first-fit\n"
    expect run_command("unseal {ext2}") == CommandResult { stdout }
  })
}

test "a setting from outside the family is refused" with scenarios {
  option = each("--block-size 1000", "--block-size 256", "--inline-limit 497", "--mapping chain:2")
  with_tool(() => {
    result = run_command("unseal {option}")
    expect result.exit_code == 2 and result.stdout == ""
    expect result.stderr.contains(option.cut(' ').0)
  })
}

test "repeat prints each call's traffic, and stops at a refusal" with scenarios {
  with_tool(() => {
    stdout = """
      format -> no traffic
      append a 40 -> read 1, wrote 1
      append a 40 -> read 1, wrote 32, 1
      remove b -> read 2, refused: there's no such file

      """

    expect run_command("repeat {ext2} 'format; 2 times append a 40; remove b; format'")
      == CommandResult { exit_code: 1, stdout }

    expect run_command("repeat 'append a'").exit_code == 2
  })
}

const next_fit = "--block-size 4096 --inline-limit 60 --mapping extents:4 --placement next-fit"

test "repeat begins with one format, if it makes any call" with scenarios {
  (calls, exit_code, stdout) = each(
    ("append e 4096", 0, "format -> no traffic\nappend e 4096 -> read 5, wrote 32-39, 5\n"),
    (
      "0 times format; read a 0 1",
      1,
      "format -> no traffic\nread a 0 1 -> read 1, refused: there's no such file\n",
    ),
    (
      "append a 1, format",
      0,
      "format -> no traffic\nappend a 1 -> read 1, wrote 1\nformat -> no traffic\n",
    ),
    ("0 times remove a; format", 0, "format -> no traffic\n"),
    ("0 times remove a", 0, ""),
    (";", 0, ""),
  )

  with_tool(() => {
    expect run_command("repeat {next_fit} '{calls}'") == CommandResult { exit_code, stdout }
  })
}

test "a second run of repeat doesn't seem to fill the first run's holes" with scenarios {
  holes = "format; append a 8192; append b 4096; append c 4096; append d 4096; remove a; remove c"
  with_tool(() => {
    trace = run_command("repeat {next_fit} '{holes}'").stdout
      + run_command("repeat {next_fit} 'append e 4096'").stdout

    expect run_command("explain", trace).stdout
      .contains("Placement: one of first-fit, next-fit, best-fit, worst-fit (")
  })
}

type FewSteps = Int where 0 <= it <= 4
type FewRuns = List<FewSteps> where it.size <= 4

// A step may be a `format`, and may have no turns.
fn random_script(edit rng: random.Rng, block_size: BlockSize, steps: FewSteps) -> Script {
  Script {
    steps: List.filled_by(steps, _ => {
      call: Call = if rng.below(4) == 0 { :format } else { random_call(edit rng, block_size) }
      Step { calls: [call], times: rng.below(3) }
    }),
  }
}

test "runs of repeat, joined in any order, are a true trace of their system" (
  seed: Int,
  runs: FewRuns,
) with scenarios {
  var rng = random.new(seed)
  hidden = Layout.from_seed(seed)
  scripts = runs.map(steps => random_script(edit rng, hidden.block_size, steps))
  with_tool(() => {
    var outputs =
      scripts.map(script => run_command("repeat --seed {seed} --volume 1 '{script};'").stdout)

    expect outputs.map(output => output.is_empty())
      == scripts.map(script => script.calls().is_empty())

    for _ in 0..3 {
      rng.shuffle(edit outputs)
      recording = Recording.parse(outputs.join(""))
      trace = recording.lines.map(line => line.seen)
      expect fitting_calls(hidden, 1, trace) == trace.size

      left = Explanation(recording, 1).candidates
      expect left.shapes().has(Shape.of(hidden)) and left.limits.has(hidden.inline_limit)
    }
  })
}

test "probe finds the settings of a system like ext2" with scenarios {
  with_tool(() => {
    findings = """
      Block size: exactly 4096 (experiments 1..4)
        Files are given space 4096 bytes at a time.
      Inline limit: exactly 60 (experiments 5..11)
        A file leaves its record at 61 bytes.
      Mapping: exactly pointers:12:4 (experiments 12..21)
        A record has 12 direct pointers, and a pointer is 4 bytes.
        A map block appears past 49152 bytes, and a second level past 4243456 bytes.
      Placement: exactly first-fit (experiment 22)
        New blocks go in the first hole that's large enough.

      It took 22 experiments and 46 calls, which moved 4,891 sectors.
      """

    citation = """
      Experiment 18: Offset 49152 of a file in one piece is reached through 1 sector of map.
        calls: format; append a 135168; read a 49152 1
        saw:   read a 49152 1 -> read 1, 296, 128
      """

    result = run_command("probe {ext2}")
    expect result.exit_code == 0 and result.stderr == ""
    expect result.stdout.starts_with(findings) and result.stdout.contains(citation)
  })
}

test "with no calls to spend, everything stays open" with scenarios {
  with_tool(() => {
    stdout = """
      Block size: one of 512, 1024, 2048, 4096, 8192, 16384, 32768, 65536 (no experiments)
        The budget didn't cover the experiments that might narrow this.
      Inline limit: one of 0..496 (no experiments)
        The budget didn't cover the experiments that might narrow this.
      Mapping: one of pointers:0..32:4, pointers:0..32:8, extents:1..32, chain:4, chain:8 (no experiments)
        Its experiments need the exact block size.
      Placement: one of first-fit, next-fit, best-fit, worst-fit (no experiments)
        Its experiments need the exact block size.

      It took 0 experiments and 0 calls, which moved 0 sectors.

      """

    expect run_command("probe --budget 0") == CommandResult { stdout }
    expect run_command("probe --budget -1").exit_code == 2
  })
}

test "repeating each cited experiment shows the traffic that the report does" with scenarios {
  system = each(ext2, "--mapping chain:8", "--mapping extents:9 --block-size 65536 --volume 1")
  with_tool(() => {
    var repeated = "", compared = 0
    for line in run_command("probe {system}").stdout.lines() {
      if line.strip_prefix("  calls: ") is some(calls) {
        repeated = run_command("repeat {system} '{calls}'").stdout
      } else if line.strip_prefix("  saw:   ") is some(seen) {
        expect repeated.lines().has(seen)
        compared += 1
      }
    }

    expect compared >= 15
  })
}

// The whole investigation takes 46 calls, and its last experiment takes 10.
test "probe keeps to the budget, and may use all of it" with scenarios {
  (budget, spent, verdict) = each((46, 46, "exactly"), (45, 36, "one of"), (36, 36, "one of"))
  with_tool(() => {
    result = run_command("probe {ext2} --budget {budget}")
    expect result.exit_code == 0 and result.stdout.contains(" and {spent} calls, ")
    expect result.stdout.contains("\nPlacement: {verdict} first-fit")
  })
}

test "a volume has 1 to 4096 MiB, and 1024 unless that's given" with scenarios {
  with_tool(() => {
    for volume in [0, 4097] {
      expect run_command("unseal --volume {volume}").exit_code == 2
    }

    for (option, size) in [("--volume 1", 1), ("", 1024), ("--volume 4096", 4096)] {
      // The first block holds the records.
      room = (size << 20) - 65_536
      system = "--block-size 65536 --mapping extents:1 {option}"
      expect run_command("repeat {system} 'append a {room}'").exit_code == 0
      expect run_command("repeat {system} 'append a {room + 1}'").exit_code == 1
    }
  })
}

test "the seed is 1 unless it's given" with scenarios {
  with_tool(() => {
    expect run_command("unseal") == run_command("unseal --seed 1")
    expect run_command("unseal") != run_command("unseal --seed 2")
  })
}

const settling_trace = """
  format -> no traffic
  append a 60 -> read 1, wrote 1
  append a 1 -> read 1, wrote 32, 1
  format -> no traffic
  append b 10 -> read 2, wrote 2
  format -> no traffic
  append a 12288 -> read 1, wrote 32-55, 1
  append a 1 -> read 1, 58, wrote 56, 1, 58
  append a 100000 -> read 1, 58, wrote 56-57, 60-253, 1, 58
  read a 0 1 -> read 1, 32
  format -> no traffic
  append a 2048 -> read 1, wrote 32-35, 1
  append b 1024 -> read 2, wrote 36-37, 2
  append c 1024 -> read 3, wrote 38-39, 3
  append d 1024 -> read 4, wrote 40-41, 4
  remove a -> read 1, wrote 1
  remove c -> read 3, wrote 3
  append e 1024 -> read 5, wrote 38-39, 5

  """

test "explain lists what an experiment leaves open" with scenarios {
  input = """
    format -> no traffic
    append a 135168 -> read 1, 296, wrote 32-295, 1, 296
    read a 49152 1 -> read 1, 296, 128

    """

  stdout = """
    Block size: one of 1024, 2048, 4096 (experiment 1)
    Inline limit: one of 0..496 (no experiments)
    Mapping: one of pointers:0..32:4, pointers:0..24:8 (experiment 1)
    Placement: one of first-fit, next-fit, best-fit, worst-fit (no experiments)

    Layouts that fit: 204,764 of 1,590,400

    Experiment 1: from line 1
      calls: format; append a 135168; read a 49152 1
      saw:   append a 135168 -> read 1, 296, wrote 32-295, 1, 296
      saw:   read a 49152 1 -> read 1, 296, 128

    """

  with_tool(() => {
    expect run_command("explain", input) == CommandResult { stdout }
  })
}

test "explain settles all four, whatever the options hide" with scenarios {
  stdout = """
    Block size: exactly 1024 (experiments 1, 3)
      Files are given space 1024 bytes at a time.
    Inline limit: exactly 60 (experiment 1)
      A file leaves its record at 61 bytes.
    Mapping: exactly pointers:12:4 (experiments 1, 3)
      A record has 12 direct pointers, and a pointer is 4 bytes.
      A map block appears past 12288 bytes, and a second level past 274432 bytes.
    Placement: exactly best-fit (experiment 4)
      New blocks go in the smallest hole that's large enough.

    Layouts that fit: 1 of 1,590,400

    Experiment 1: from line 1
      calls: format; append a 60; append a 1
      saw:   append a 60 -> read 1, wrote 1
      saw:   append a 1 -> read 1, wrote 32, 1

    Experiment 3: from line 6
      calls: format; append a 12288; append a 1; append a 100000
      saw:   append a 12288 -> read 1, wrote 32-55, 1
      saw:   append a 1 -> read 1, 58, wrote 56, 1, 58
      saw:   append a 100000 -> read 1, 58, wrote 56-57, 60-253, 1, 58

    Experiment 4: from line 11
      calls: format; append a 2048; append b 1024; append c 1024; append d 1024; remove a; remove c; append e 1024
      saw:   append e 1024 -> read 5, wrote 38-39, 5

    """

  with_tool(() => {
    expect run_command("explain --seed 9 --block-size 65536 --mapping chain:8", settling_trace)
      == CommandResult { stdout }
  })
}

test "explain numbers skipped lines, and joins neighboring sectors" with scenarios {
  input = """
    # recorded a sector at a time

    format -> no traffic
    append a 1024 -> read 1, wrote 2080, 2081, 1
    append b 200 -> read 2, wrote 2

    """

  stdout = """
    Block size: one of 4096, 8192 (experiment 1)
    Inline limit: one of 200..496 (experiment 1)
    Mapping: one of chain:4, chain:8 (experiment 1)
    Placement: one of first-fit, next-fit, best-fit, worst-fit (no experiments)

    Layouts that fit: 2,376 of 1,590,400

    Experiment 1: from line 3
      calls: format; append a 1024; append b 200
      saw:   append a 1024 -> read 1, wrote 2080-2081, 1
      saw:   append b 200 -> read 2, wrote 2

    """

  with_tool(() => {
    expect run_command("explain", input) == CommandResult { stdout }
  })
}

test "explain takes a refusal as evidence, on the given volume" with scenarios {
  input = """
    format -> no traffic
    append a 1000000 -> read 1, refused: the volume is full
    format -> no traffic
    read a 0 1 -> read 1, refused: there's no such file

    """

  stdout = """
    Block size: one of 32768, 65536 (experiment 1)
    Inline limit: one of 0..496 (no experiments)
    Mapping: one of pointers:0..32:4, pointers:0..32:8, extents:1..32 (experiment 1)
    Placement: one of first-fit, next-fit, best-fit, worst-fit (no experiments)

    Layouts that fit: 318,080 of 1,590,400

    Experiment 1: from line 1
      calls: format; append a 1000000
      saw:   append a 1000000 -> read 1, refused: the volume is full

    """

  with_tool(() => {
    expect run_command("explain --volume 1", input) == CommandResult { stdout }
  })
}

test "an empty trace leaves everything open" with scenarios {
  stdout = """
    Block size: one of 512, 1024, 2048, 4096, 8192, 16384, 32768, 65536 (no experiments)
    Inline limit: one of 0..496 (no experiments)
    Mapping: one of pointers:0..32:4, pointers:0..32:8, extents:1..32, chain:4, chain:8 (no experiments)
    Placement: one of first-fit, next-fit, best-fit, worst-fit (no experiments)

    Layouts that fit: 1,590,400 of 1,590,400

    """

  with_tool(() => {
    expect run_command("explain", "") == CommandResult { stdout }
  })
}

test "a trace that fits no layout names the line by which none is left" with scenarios {
  command = each("explain", "suggest", "suggest --budget 2")
  (input, line) = each(
    (
      "format -> no traffic\nappend a 100 -> read 1, wrote 1\n\nformat -> no traffic\nappend a 50 -> read 1, wrote 32, 1\nread a 0 1 -> read 1, 32\n",
      5,
    ),
    ("format -> read 1\n", 1),
    ("format -> no traffic\nremove a -> read 1, wrote 1\n", 2),
    ("format -> no traffic\nappend a 72057594037927936 -> read 1, wrote 1\n", 2),
  )

  with_tool(() => {
    stderr = "deduce: line {line}: no layout gives the trace as far as this\n"
    expect run_command(command, input) == CommandResult { exit_code: 1, stderr }
  })
}

test "a bad line is named, even after one that fits no layout" with scenarios {
  command = each("explain", "suggest", "suggest --budget 2")
  (input, problem) = each(
    (
      "format -> no traffic\nread a 0 1 -> read 1, refused: there's no such file\n# and again\nappend a 10 -> read 1, wrote 1\n",
      "line 4: a call that follows a refused one must be format",
    ),
    ("\nremove a -> read 1\n", "line 2: the first call must be format"),
    ("remove a -> read 1\nformat -> no tr", "line 1: the first call must be format"),
    ("format -> read 1\nformat", "line 2: it has no newline, so it may have been cut short"),
    (
      "format -> read 1\nformat\n",
      "line 2: expected a call and its traffic, as `deduce repeat` prints them",
    ),
  )

  with_tool(() => {
    expect run_command(command, input)
      == CommandResult { exit_code: 2, stderr: "deduce: {problem}\n" }
  })
}

test "a last line with no newline is refused, even if it looks whole" with scenarios {
  command = each("explain", "suggest", "suggest --budget 2")
  (input, line) = each(
    // The system went on with "28, 1", since the file had left its record.
    ("format -> no traffic\nappend a 496 -> read 1, wrote 1", 2),
    (
      "# from the log\nformat -> no traffic\nappend a 512 -> read 1, wrote 32, 1\nappend b 512 -> read 2, wrote 40, 2",
      4,
    ),
    ("format -> no traffic\r", 1),
    ("format -> no traffic\nappend a 496 -> rea", 2),
    ("remove a -> read 1", 1),
  )

  with_tool(() => {
    stderr = "deduce: line {line}: it has no newline, so it may have been cut short\n"
    expect run_command(command, input) == CommandResult { exit_code: 2, stderr }
  })
}

test "a blank line or a comment needs no newline" with scenarios {
  last = each("# more to co", " \t", "\r")
  with_tool(() => {
    expect run_command("suggest", "format -> no traffic\n{last}")
      == CommandResult { stdout: "format; append a 512; append b 512\n" }
  })
}

test "a comment needn't be UTF-8, but a call must" with scenarios {
  with_tool(() => {
    expect run_command("explain", ['#', 0xff]).exit_code == 0
    expect run_command("explain", [0xff, '\n']).exit_code == 2
  })
}

test "an exact mapping has no sentences while the block size is open" with scenarios {
  // The last call has room for its data, but none for an overflow block.
  input = """
    format -> no traffic
    append a 16384 -> read 1, wrote 32-63, 1
    append b 999424 -> read 2, wrote 64-2015, 2
    append a 16384 -> read 1, refused: the volume is full

    """

  findings = """
    Block size: one of 512, 1024, 2048, 4096, 8192, 16384 (experiment 1)
    Inline limit: one of 0..496 (no experiments)
    Mapping: exactly extents:1 (experiment 1)
    Placement: one of
    """

  with_tool(() => {
    expect run_command("explain --volume 1", input).stdout.starts_with(findings)
  })
}

test "suggest prints nothing once one layout is left" with scenarios {
  with_tool(() => {
    expect run_command("suggest", settling_trace) == CommandResult {}
  })
}

// Runs each suggestion by `repeat`, and returns the trace and what the last `suggest` did.
fn follow_suggestions(system: Str, volume: Int) -> (Text, CommandResult) {
  var trace = ""
  for _ in 0..=40 {
    result = run_command("suggest --volume {volume}", trace)
    [calls] = result.stdout.lines() else return (trace, result)
    expect calls.starts_with("format; ") and result.exit_code == 0 and result.stderr == ""
    trace.add(run_command("repeat {system} --volume {volume} '{calls}'").stdout)
  }

  panic("40 rounds weren't enough")
}

test "following the suggestions settles a system like ext2" with scenarios {
  with_tool(() => {
    (trace, last) = follow_suggestions(ext2, 1024)
    expect last == CommandResult {}
    lines = run_command("explain", trace).stdout.lines().map(line => copy line.cut_text(" (").0)
    expect lines.filter(line => line.contains(": exactly ")) == [
      "Block size: exactly 4096",
      "Inline limit: exactly 60",
      "Mapping: exactly pointers:12:4",
      "Placement: exactly first-fit",
    ]
  })
}

test "suggest says so when a small volume leaves it no experiment" with scenarios {
  with_tool(() => {
    (trace, last) = follow_suggestions("--block-size 65536 --mapping pointers:20:4", 1)
    stderr = "deduce: no experiment that it knows would narrow this on so small a volume\n"
    expect last == CommandResult { stderr }
    expect run_command("suggest --volume 1 --budget 2", trace) == CommandResult { stderr }
    expect run_command("explain --volume 1", trace).stdout
      .contains("Mapping: one of pointers:15..32:4, pointers:15..32:8, extents:8..32 (")
  })
}

test "the seed and the hidden settings don't change what a trace shows" with scenarios {
  command = each("explain", "suggest", "suggest --budget 2")
  hidden = each("--seed 9", ext2, "--block-size 512 --mapping chain:8 --placement next-fit")
  with_tool(() => {
    input = "format -> no traffic\nappend a 512 -> read 1, wrote 32, 1\n"
    expect run_command("{command} {hidden}", input) == run_command(command, input)
  })
}

// Three stretches of one trace, from a system with 4 extents in a record.
const before_extents = """
  format -> no traffic
  append a 60 -> read 1, wrote 1
  append a 1 -> read 1, wrote 32, 1
  append b 512 -> read 2, wrote 40, 2
  format -> no traffic
  append a 397312 -> read 1, wrote 32-807, 1

  """

const counting_extents = """
  format -> no traffic
  append a 4096 -> read 1, wrote 32-39, 1
  append b 4096 -> read 2, wrote 40-47, 2
  append a 4096 -> read 1, wrote 48-55, 1
  append b 4096 -> read 2, wrote 56-63, 2
  append a 4096 -> read 1, wrote 64-71, 1
  append b 4096 -> read 2, wrote 72-79, 2
  append a 4096 -> read 1, wrote 80-87, 1
  append b 4096 -> read 2, wrote 88-95, 2
  append a 4096 -> read 1, 104, wrote 96-103, 1, 104

  """

// The same calls on a system with more extents in a record.
const more_extents = """
  format -> no traffic
  append a 4096 -> read 1, wrote 32-39, 1
  append b 4096 -> read 2, wrote 40-47, 2
  append a 4096 -> read 1, wrote 48-55, 1
  append b 4096 -> read 2, wrote 56-63, 2
  append a 4096 -> read 1, wrote 64-71, 1
  append b 4096 -> read 2, wrote 72-79, 2
  append a 4096 -> read 1, wrote 80-87, 1
  append b 4096 -> read 2, wrote 88-95, 2
  append a 4096 -> read 1, wrote 96-103, 1

  """

const finding_placement = """
  format -> no traffic
  append a 8192 -> read 1, wrote 32-47, 1
  append b 4096 -> read 2, wrote 48-55, 2
  append c 4096 -> read 3, wrote 56-63, 3
  append d 4096 -> read 4, wrote 64-71, 4
  append e 12288 -> read 5, wrote 72-95, 5
  remove a -> read 1, wrote 1
  remove c -> read 3, wrote 3
  remove e -> read 5, wrote 5
  append f 4096 -> read 6, wrote 56-63, 6

  """

const small_blocks = """
  format -> no traffic
  append a 1 -> read 1, wrote 32, 1
  append b 512 -> read 2, wrote 34, 2
  format -> no traffic
  append a 99328 -> read 1, wrote 32-225, 1

  """

test "suggest cuts its experiment to the budget" with scenarios {
  (options, input, calls) = each(
    ("--budget 2", "", "format; append a 512"),
    ("--budget 20", before_extents, "format; append a 4096; 9 times append b 4096, append a 4096"),
    (
      "--budget 11 --seed 9 --mapping chain:8",
      before_extents,
      "format; append a 4096; 4 times append b 4096, append a 4096; append b 4096",
    ),
    (
      "--budget 5",
      small_blocks,
      "format; append a 1024; append b 1024, append a 1024; append b 1024",
    ),
  )

  with_tool(() => {
    expect run_command("suggest {options}", input) == CommandResult { stdout: "{calls}\n" }
  })
}

test "an experiment that fits the budget is unchanged, however long the trace is" with scenarios {
  option = each("", "--budget 10", "--budget 11", "--budget 9223372036854775807")
  stdout = "format; append a 8192; append b 4096; append c 4096; append d 4096; append e 12288; remove a; remove c; remove e; append f 4096\n"
  with_tool(() => {
    expect run_command("suggest {option}", before_extents + counting_extents)
      == CommandResult { stdout }
  })
}

test "with a budget too, suggest prints nothing once one layout is left" with scenarios {
  with_tool(() => {
    input = before_extents + counting_extents + finding_placement
    expect run_command("suggest --budget 2", input) == CommandResult {}
  })
}

test "with a budget too, suggest names the line of a trace that fits no layout" with scenarios {
  input = """
    format -> no traffic
    append a 100 -> read 1, wrote 1
    append b 50 -> read 2, wrote 32, 2

    """

  with_tool(() => {
    stderr = "deduce: line 3: no layout gives the trace as far as this\n"
    expect run_command("suggest --budget 20", input) == CommandResult { exit_code: 1, stderr }
  })
}

test "suggest goes on to an experiment that helps once it's cut" with scenarios {
  // In each, the first choice would be cut to an experiment that's already in the trace.
  (budget, input, calls) = each(
    (2, "format -> no traffic\nappend a 512 -> read 1, wrote 32, 1\n", "format; append a 249"),
    (
      10,
      before_extents + more_extents,
      "format; append a 8192; append b 4096; append c 4096; append d 4096; append e 12288; remove a; remove c; remove e; append f 4096",
    ),
  )

  with_tool(() => {
    expect run_command("suggest --budget {budget}", input) == CommandResult { stdout: "{calls}\n" }
  })
}

test "suggest says so when no cut experiment would rule anything out" with scenarios {
  (budget, input) = each(
    // It would stop before any file has a second extent.
    (3, before_extents),
    // It would make the holes, and put nothing in them.
    (9, before_extents + counting_extents),
    (9, before_extents + more_extents),
  )

  with_tool(() => {
    stderr = "deduce: no experiment that it knows would narrow this on so small a budget\n"
    expect run_command("suggest --budget {budget}", input) == CommandResult { stderr }
  })
}

test "a suggestion's budget is a whole number of at least 2, and explain has none" with scenarios {
  command = each(
    "suggest --budget 1",
    "suggest --budget 0",
    "suggest --budget -2",
    "suggest --budget 2.5",
    "suggest --budget many",
    "suggest --budget",
    "explain --budget 5",
  )

  with_tool(() => {
    result = run_command(command, "")
    expect result.exit_code == 2 and result.stdout == "" and result.stderr.contains("--budget")
  })
}

test "the help describes a suggestion's budget" with scenarios {
  with_tool(() => {
    expect run_command("--help").stdout.contains("--budget")
    expect run_command("suggest --help").stdout
      .contains("--budget CALLS        cut the experiment to at most this many calls (at least 2)")
  })
}
