// What `explain` and `suggest` have in common, which is how they take a trace.
import server/scenarios { CommandResult, run_command }
import /src/main { ext2, with_tool }

test "a trace that fits no layout names the line by which none is left" with scenarios {
  command = each("explain", "suggest", "suggest --budget 2", "suggest --budget 20")
  (input, line) = each(
    (
      "format -> no traffic\nappend a 100 -> read 1, wrote 1\n\nformat -> no traffic\nappend a 50 -> read 1, wrote 32, 1\nread a 0 1 -> read 1, 32\n",
      5,
    ),
    (
      "format -> no traffic\nappend a 100 -> read 1, wrote 1\nappend b 50 -> read 2, wrote 32, 2\n",
      3,
    ),
    ("format -> read 1\n", 1),
    ("format -> no traffic\nremove a -> read 1, wrote 1\n", 2),
    ("format -> no traffic\nappend a 72057594037927936 -> read 1, wrote 1\n", 2),
  )

  with_tool(() => {
    stderr = "deduce: line {line}: no layout gives the trace as far as this\n"
    expect run_command(command, input) == CommandResult { exit_code: 1, stderr }
  })
}

test "a bad line is named, even after one that fits no layout" with scenarios {
  command = each("explain", "suggest", "suggest --budget 2")
  (input, problem) = each(
    (
      "format -> no traffic\nread a 0 1 -> read 1, refused: there's no such file\n# and again\nappend a 10 -> read 1, wrote 1\n",
      "line 4: a call that follows a refused one must be format",
    ),
    ("\nremove a -> read 1\n", "line 2: the first call must be format"),
    ("remove a -> read 1\nformat -> no tr", "line 1: the first call must be format"),
    ("format -> read 1\nformat", "line 2: it has no newline, so it may have been cut short"),
    (
      "format -> read 1\nformat\n",
      "line 2: expected a call and its traffic, as `deduce repeat` prints them",
    ),
  )

  with_tool(() => {
    expect run_command(command, input)
      == CommandResult { exit_code: 2, stderr: "deduce: {problem}\n" }
  })
}

test "a last line with no newline is refused, even if it looks whole" with scenarios {
  command = each("explain", "suggest", "suggest --budget 2")
  (input, line) = each(
    // The system went on with "28, 1", since the file had left its record.
    ("format -> no traffic\nappend a 496 -> read 1, wrote 1", 2),
    (
      "# from the log\nformat -> no traffic\nappend a 512 -> read 1, wrote 32, 1\nappend b 512 -> read 2, wrote 40, 2",
      4,
    ),
    ("format -> no traffic\r", 1),
    ("format -> no traffic\nappend a 496 -> rea", 2),
    ("remove a -> read 1", 1),
  )

  with_tool(() => {
    stderr = "deduce: line {line}: it has no newline, so it may have been cut short\n"
    expect run_command(command, input) == CommandResult { exit_code: 2, stderr }
  })
}

test "a blank line or a comment needs no newline" with scenarios {
  last = each("# more to co", " \t", "\r")
  with_tool(() => {
    expect run_command("suggest", "format -> no traffic\n{last}")
      == CommandResult { stdout: "format; append a 512; append b 512\n" }
  })
}

test "a comment needn't be UTF-8, but a call must" with scenarios {
  with_tool(() => {
    expect run_command("explain", ['#', 0xff]).exit_code == 0
    expect run_command("explain", [0xff, '\n']).exit_code == 2
  })
}

test "the seed and the hidden settings don't change what a trace shows" with scenarios {
  command = each("explain", "suggest", "suggest --budget 2")
  hidden = each("--seed 9", ext2, "--block-size 512 --mapping chain:8 --placement next-fit")
  with_tool(() => {
    input = "format -> no traffic\nappend a 512 -> read 1, wrote 32, 1\n"
    expect run_command("{command} {hidden}", input) == run_command(command, input)
  })
}
