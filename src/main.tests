// Tests of the options that every command takes. Each command's own tests are in command_tests/.
// They all run the real main on a simulated machine.
import server/scenarios { CommandResult, run_command }

pub const ext2 = "--block-size 4096 --inline-limit 60 --mapping pointers:12:4 --placement first-fit"

pub fn with_tool(scene: fn()) { scenarios.run(main, autostart: false, scene) }

test "options choose the hidden settings" with scenarios {
  with_tool(() => {
    stdout = "Block size: 4096\nInline limit: 60\nMapping: pointers:12:4\nPlacement: first-fit\n"
    expect run_command("unseal {ext2}") == CommandResult { stdout }
  })
}

test "an option that hides a setting overrides the seed" with scenarios {
  command = "unseal --seed 5 --block-size 2048 --inline-limit 496 --mapping pointers:0:8 --placement worst-fit"
  stdout = """
    Block size: 2048
    Inline limit: 496
    Mapping: pointers:0:8
    Placement: worst-fit

    """

  with_tool(() => { expect run_command(command) == CommandResult { stdout } })
}

test "a setting from outside the family is refused" with scenarios {
  option = each("--block-size 1000", "--block-size 256", "--inline-limit 497", "--mapping chain:2")
  with_tool(() => {
    result = run_command("unseal {option}")
    expect result.exit_code == 2 and result.stdout == ""
    expect result.stderr.contains(option.cut(' ').0)
  })
}

test "a volume has 1 to 4096 MiB, and 1024 unless that's given" with scenarios {
  with_tool(() => {
    for volume in [0, 4097] {
      expect run_command("unseal --volume {volume}").exit_code == 2
    }

    for (option, size) in [("--volume 1", 1), ("", 1024), ("--volume 4096", 4096)] {
      // The first block holds the records.
      room = (size << 20) - 65_536
      system = "--block-size 65536 --mapping extents:1 {option}"
      expect run_command("repeat {system} 'append a {room}'").exit_code == 0
      expect run_command("repeat {system} 'append a {room + 1}'").exit_code == 1
    }
  })
}

test "the seed is 1 unless it's given" with scenarios {
  with_tool(() => {
    expect run_command("unseal") == run_command("unseal --seed 1")
    expect run_command("unseal") != run_command("unseal --seed 2")
  })
}
