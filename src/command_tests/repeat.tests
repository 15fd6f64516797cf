import random
import server/scenarios { CommandResult, run_command }
import /src/calls { Call }
import /src/explanation { Explanation }
import /src/layout { BlockSize, Layout }
import /src/main { ext2, with_tool }
import /src/recording { Recording }
import /src/samples { expect_kept, fitting_calls, random_call }
import /src/script { Script, Step }

const next_fit = "--block-size 4096 --inline-limit 60 --mapping extents:4 --placement next-fit"

type FewSteps = Int where 0 <= it <= 4
type FewRuns = List<FewSteps> where it.size <= 4

// A step may be a `format`, and may have no turns.
fn random_script(edit rng: random.Rng, block_size: BlockSize, steps: FewSteps) -> Script {
  Script {
    steps: List.filled_by(steps, _ => {
      call: Call = if rng.below(4) == 0 { :format } else { random_call(edit rng, block_size) }
      Step { calls: [call], times: rng.below(3) }
    }),
  }
}

test "repeat prints each call's traffic, and stops at a refusal" with scenarios {
  with_tool(() => {
    stdout = """
      format -> no traffic
      append a 40 -> read 1, wrote 1
      append a 40 -> read 1, wrote 32, 1
      remove b -> read 2, refused: there's no such file

      """

    expect run_command("repeat {ext2} 'format; 2 times append a 40; remove b; format'")
      == CommandResult { exit_code: 1, stdout }

    expect run_command("repeat 'append a'").exit_code == 2
  })
}

test "repeat stops when a chain has filled the volume" with scenarios {
  command = "repeat --block-size 65536 --inline-limit 60 --mapping chain:8 --placement best-fit --volume 1 '2 times append a 393216, append b 65536; read a 393215 2; append c 65536; append c 1; remove a'"
  stdout = """
    format -> no traffic
    append a 393216 -> read 1, 32, wrote 128-895, 1, 32
    append b 65536 -> read 2, wrote 896-1023, 2
    append a 393216 -> read 1, 32, wrote 1024-1791, 1, 32
    append b 65536 -> read 2, 32, wrote 1792-1919, 2, 32
    read a 393215 2 -> read 1, 32, 895, 1024
    append c 65536 -> read 3, wrote 1920-2047, 3
    append c 1 -> read 3, refused: the volume is full

    """

  with_tool(() => {
    expect run_command(command) == CommandResult { exit_code: 1, stdout }
  })
}

test "repeat begins with one format, if it makes any call" with scenarios {
  (calls, exit_code, stdout) = each(
    ("append e 4096", 0, "format -> no traffic\nappend e 4096 -> read 5, wrote 32-39, 5\n"),
    (
      "0 times format; read a 0 1",
      1,
      "format -> no traffic\nread a 0 1 -> read 1, refused: there's no such file\n",
    ),
    (
      "append a 1, format",
      0,
      "format -> no traffic\nappend a 1 -> read 1, wrote 1\nformat -> no traffic\n",
    ),
    ("0 times remove a; format", 0, "format -> no traffic\n"),
    ("0 times remove a", 0, ""),
    (";", 0, ""),
  )

  with_tool(() => {
    expect run_command("repeat {next_fit} '{calls}'") == CommandResult { exit_code, stdout }
  })
}

test "a second run of repeat doesn't seem to fill the first run's holes" with scenarios {
  holes = "format; append a 8192; append b 4096; append c 4096; append d 4096; remove a; remove c"
  with_tool(() => {
    trace = run_command("repeat {next_fit} '{holes}'").stdout
      + run_command("repeat {next_fit} 'append e 4096'").stdout

    expect run_command("explain", trace).stdout
      .contains("Placement: one of first-fit, next-fit, best-fit, worst-fit (")
  })
}

test "runs of repeat, joined in any order, are a true trace of their system" (
  seed: Int,
  runs: FewRuns,
) with scenarios {
  var rng = random.new(seed)
  hidden = Layout.from_seed(seed)
  scripts = runs.map(steps => random_script(edit rng, hidden.block_size, steps))
  with_tool(() => {
    var outputs =
      scripts.map(script => run_command("repeat --seed {seed} --volume 1 '{script};'").stdout)

    expect outputs.map(output => output.is_empty())
      == scripts.map(script => script.calls().is_empty())

    for _ in 0..3 {
      rng.shuffle(edit outputs)
      recording = Recording.parse(outputs.join(""))
      trace = recording.lines.map(line => line.seen)
      expect fitting_calls(hidden, 1, trace) == trace.size
      expect_kept(Explanation(recording, 1).candidates, hidden)
    }
  })
}
