import server/scenarios { CommandResult, run_command }
import /src/main { ext2, with_tool }
import ./explain { settling_trace }

// Three stretches of one trace, from a system with 4096-byte blocks and 4 extents in a record.
const before_extents = """
  format -> no traffic
  append a 60 -> read 1, wrote 1
  append a 1 -> read 1, wrote 32, 1
  append b 512 -> read 2, wrote 40, 2
  format -> no traffic
  append a 397312 -> read 1, wrote 32-807, 1

  """

const counting_extents = """
  format -> no traffic
  append a 4096 -> read 1, wrote 32-39, 1
  append b 4096 -> read 2, wrote 40-47, 2
  append a 4096 -> read 1, wrote 48-55, 1
  append b 4096 -> read 2, wrote 56-63, 2
  append a 4096 -> read 1, wrote 64-71, 1
  append b 4096 -> read 2, wrote 72-79, 2
  append a 4096 -> read 1, wrote 80-87, 1
  append b 4096 -> read 2, wrote 88-95, 2
  append a 4096 -> read 1, 104, wrote 96-103, 1, 104

  """

const finding_placement = """
  format -> no traffic
  append a 8192 -> read 1, wrote 32-47, 1
  append b 4096 -> read 2, wrote 48-55, 2
  append c 4096 -> read 3, wrote 56-63, 3
  append d 4096 -> read 4, wrote 64-71, 4
  append e 12288 -> read 5, wrote 72-95, 5
  remove a -> read 1, wrote 1
  remove c -> read 3, wrote 3
  remove e -> read 5, wrote 5
  append f 4096 -> read 6, wrote 56-63, 6

  """

// The calls of `counting_extents`, on a system that differs only in having more extents in a
// record.
const more_extents = """
  format -> no traffic
  append a 4096 -> read 1, wrote 32-39, 1
  append b 4096 -> read 2, wrote 40-47, 2
  append a 4096 -> read 1, wrote 48-55, 1
  append b 4096 -> read 2, wrote 56-63, 2
  append a 4096 -> read 1, wrote 64-71, 1
  append b 4096 -> read 2, wrote 72-79, 2
  append a 4096 -> read 1, wrote 80-87, 1
  append b 4096 -> read 2, wrote 88-95, 2
  append a 4096 -> read 1, wrote 96-103, 1

  """

// A trace like `before_extents`, from a system with 1024-byte blocks.
const small_blocks = """
  format -> no traffic
  append a 1 -> read 1, wrote 32, 1
  append b 512 -> read 2, wrote 34, 2
  format -> no traffic
  append a 99328 -> read 1, wrote 32-225, 1

  """

// Runs each suggestion by `repeat`, and returns the trace and what the last `suggest` did.
fn follow_suggestions(system: Str, volume: Int) -> (Text, CommandResult) {
  var trace = ""
  for _ in 0..=19 {
    result = run_command("suggest --volume {volume}", trace)
    [calls] = result.stdout.lines() else return (trace, result)
    expect calls.starts_with("format; ") and result.exit_code == 0 and result.stderr == ""
    trace.add(run_command("repeat {system} --volume {volume} '{calls}'").stdout)
  }

  panic("19 rounds weren't enough")
}

test "following the suggestions settles a system like ext2" with scenarios {
  with_tool(() => {
    (trace, last) = follow_suggestions(ext2, 1024)
    expect last == CommandResult {}
    lines = run_command("explain", trace).stdout.lines().map(line => copy line.cut_text(" (").0)
    expect lines.filter(line => line.contains(": exactly ")) == [
      "Block size: exactly 4096",
      "Inline limit: exactly 60",
      "Mapping: exactly pointers:12:4",
      "Placement: exactly first-fit",
    ]
  })
}

test "suggest halves the numbers of direct pointers that are open" with scenarios {
  input = """
    format -> no traffic
    append a 60 -> read 1, wrote 1
    append a 1 -> read 1, wrote 32, 1
    append b 512 -> read 2, wrote 40, 2
    format -> no traffic
    append a 397312 -> read 1, 808, wrote 32-807, 1, 808

    """

  stdout = """
    format; append a 69632

    """

  with_tool(() => {
    expect run_command("suggest", input) == CommandResult { stdout }
  })
}

test "suggest prints nothing once one layout is left, with or without a budget" with scenarios {
  command = each("suggest", "suggest --budget 2")
  input = each(settling_trace, before_extents + counting_extents + finding_placement)
  with_tool(() => { expect run_command(command, input) == CommandResult {} })
}

test "suggest says so when a small volume leaves it no experiment" with scenarios {
  with_tool(() => {
    (trace, last) = follow_suggestions("--block-size 65536 --mapping pointers:20:4", 1)
    stderr = "deduce: no experiment that it knows would narrow this on so small a volume\n"
    expect last == CommandResult { stderr }
    expect run_command("suggest --volume 1 --budget 2", trace) == CommandResult { stderr }
    expect run_command("explain --volume 1", trace).stdout
      .contains("Mapping: one of pointers:15..32:4, pointers:15..32:8, extents:8..32 (")
  })
}

// One that it doesn't know would fit, which README.md gives as a limit.
test "suggest blames the volume and not the budget, if no whole experiment would help"
    with scenarios {
  input = """
    format -> no traffic
    append a 496 -> read 1, wrote 1
    append a 982544 -> read 1, wrote 128-2047, 1
    format -> no traffic
    append a 65536 -> read 1, wrote 128-255, 1
    append b 65536 -> read 2, wrote 256-383, 2
    append a 65536 -> read 1, wrote 384-511, 1
    append b 65536 -> read 2, wrote 512-639, 2
    append a 65536 -> read 1, wrote 640-767, 1
    append b 65536 -> read 2, wrote 768-895, 2
    append a 65536 -> read 1, wrote 896-1023, 1
    append b 65536 -> read 2, wrote 1024-1151, 2
    append a 65536 -> read 1, wrote 1152-1279, 1
    append b 65536 -> read 2, wrote 1280-1407, 2
    append a 65536 -> read 1, wrote 1408-1535, 1
    append b 65536 -> read 2, wrote 1536-1663, 2
    append a 65536 -> read 1, wrote 1664-1791, 1
    append b 65536 -> read 2, wrote 1792-1919, 2
    append a 65536 -> read 1, wrote 1920-2047, 1
    format -> no traffic
    append a 131072 -> read 1, wrote 128-383, 1
    append b 65536 -> read 2, wrote 384-511, 2
    append c 65536 -> read 3, wrote 512-639, 3
    append d 65536 -> read 4, wrote 640-767, 4
    append e 196608 -> read 5, wrote 768-1151, 5
    remove a -> read 1, wrote 1
    remove c -> read 3, wrote 3
    remove e -> read 5, wrote 5
    append f 65536 -> read 6, wrote 512-639, 6

    """

  stderr = "deduce: no experiment that it knows would narrow this on so small a volume\n"
  with_tool(() => {
    expect run_command("suggest --volume 1 --budget 2", input) == CommandResult { stderr }
  })
}

test "suggest cuts its experiment to the budget" with scenarios {
  (options, input, calls) = each(
    ("--budget 2", "", "format; append a 512"),
    ("--budget 20", before_extents, "format; append a 4096; 9 times append b 4096, append a 4096"),
    (
      "--budget 11 --seed 9 --mapping chain:8",
      before_extents,
      "format; append a 4096; 4 times append b 4096, append a 4096; append b 4096",
    ),
    (
      "--budget 5",
      small_blocks,
      "format; append a 1024; append b 1024, append a 1024; append b 1024",
    ),
  )

  with_tool(() => {
    expect run_command("suggest {options}", input) == CommandResult { stdout: "{calls}\n" }
  })
}

test "an experiment that fits the budget is unchanged, however long the trace is" with scenarios {
  option = each("", "--budget 10", "--budget 11", "--budget 9223372036854775807")
  stdout = "format; append a 8192; append b 4096; append c 4096; append d 4096; append e 12288; remove a; remove c; remove e; append f 4096\n"
  with_tool(() => {
    expect run_command("suggest {option}", before_extents + counting_extents)
      == CommandResult { stdout }
  })
}

test "suggest goes on to an experiment that helps once it's cut" with scenarios {
  // In each, the first choice would be cut to an experiment that's already in the trace.
  (budget, input, calls) = each(
    (2, "format -> no traffic\nappend a 512 -> read 1, wrote 32, 1\n", "format; append a 249"),
    (
      10,
      before_extents + more_extents,
      "format; append a 8192; append b 4096; append c 4096; append d 4096; append e 12288; remove a; remove c; remove e; append f 4096",
    ),
  )

  with_tool(() => {
    expect run_command("suggest --budget {budget}", input) == CommandResult { stdout: "{calls}\n" }
  })
}

test "suggest says so when no cut experiment would rule anything out" with scenarios {
  (budget, input) = each(
    // It would stop before any file has a second extent.
    (3, before_extents),
    // It would make the holes, and put nothing in them.
    (9, before_extents + counting_extents),
    (9, before_extents + more_extents),
  )

  with_tool(() => {
    stderr = "deduce: no experiment that it knows would narrow this on so small a budget\n"
    expect run_command("suggest --budget {budget}", input) == CommandResult { stderr }
  })
}

test "a suggestion's budget is a whole number of at least 2, and explain has none" with scenarios {
  command = each(
    "suggest --budget 1",
    "suggest --budget 0",
    "suggest --budget -2",
    "suggest --budget 2.5",
    "suggest --budget many",
    "suggest --budget",
    "explain --budget 5",
  )

  with_tool(() => {
    result = run_command(command, "")
    expect result.exit_code == 2 and result.stdout == "" and result.stderr.contains("--budget")
  })
}

test "the help describes a suggestion's budget" with scenarios {
  with_tool(() => {
    expect run_command("--help").stdout.contains("--budget")
    expect run_command("suggest --help").stdout
      .contains("--budget CALLS        cut the experiment to at most this many calls (at least 2)")
  })
}
