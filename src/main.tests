// These tests run the real main on a simulated machine.
import server/scenarios { CommandResult, run_command }

const ext2 = "--block-size 4096 --inline-limit 60 --mapping pointers:12:4 --placement first-fit"

fn with_tool(scene: fn()) { scenarios.run(main, autostart: false, scene) }

test "options choose the hidden settings" with scenarios {
  with_tool(() => {
    stdout = "Block size: 4096\nInline limit: 60\nMapping: pointers:12:4\nPlacement: first-fit\n"
    expect run_command("unseal {ext2}") == CommandResult { stdout }
  })
}

test "a setting from outside the family is refused" with scenarios {
  option = each("--block-size 1000", "--block-size 256", "--inline-limit 497", "--mapping chain:2")
  with_tool(() => {
    result = run_command("unseal {option}")
    expect result.exit_code == 2 and result.stdout == ""
    expect result.stderr.contains(option.cut(' ').0)
  })
}

test "repeat prints each call's traffic, and stops at a refusal" with scenarios {
  with_tool(() => {
    stdout = """
      format -> no traffic
      append a 40 -> read 1, wrote 1
      append a 40 -> read 1, wrote 32, 1
      remove b -> read 2, refused: there's no such file

      """

    expect run_command("repeat {ext2} 'format; 2 times append a 40; remove b; format'")
      == CommandResult { exit_code: 1, stdout }

    expect run_command("repeat 'append a'").exit_code == 2
  })
}
