test "a script reads back from its text" (script: Script) {
  expect Script.read("{script}") == script
}

test "a step can repeat its calls" {
  script = Script.read(" format ;2 times append a 1,remove a; read z 5 6;") else panic("not read")
  expect script.calls()
    == [:format, :append('a', 1), :remove('a'), :append('a', 1), :remove('a'), :read('z', 5, 6)]
}

test "anything else is refused" {
  text = each(
    "append a",
    "append A 1",
    "append ab 1",
    "append a -1",
    "append a 99999999999999999999",
    "read a 1",
    "format,",
    "x times format",
    "2 times ",
  )

  expect Script.read(text) is none
}

test "a group that's cut keeps its whole turns, and then single calls" {
  (limit, expected) = each(
    (0, ""),
    (1, "format"),
    (2, "format; remove a"),
    (3, "format; remove a; remove b"),
    (4, "format; remove a, remove b, remove c"),
    (6, "format; remove a, remove b, remove c; remove a; remove b"),
    (7, "format; 2 times remove a, remove b, remove c"),
    (8, "format; 2 times remove a, remove b, remove c; remove a"),
    (10, "format; 3 times remove a, remove b, remove c"),
    (11, "format; 3 times remove a, remove b, remove c; remove z"),
    (12, "format; 3 times remove a, remove b, remove c; remove z"),
  )

  script =
    Script.read("format; 3 times remove a, remove b, remove c; remove z") else panic("not read")

  expect "{script.cut_to(limit)}" == expected
}

type FewTurns = Int where 0 <= it <= 4

test "a cut script makes the first calls, and one that fits is unchanged" (
  groups: List<(Calls, FewTurns)>,
  choice: Size,
) {
  script = Script { steps: groups.map(((calls, times)) => Step { calls, times }) }
  calls = script.calls()
  expect script.cut_to(calls.size) == script and script.cut_to(calls.size + 1) == script

  limit = choice % (calls.size + 1)
  expect script.cut_to(limit).calls() == calls[..limit]
}

test "a group is cut without being written out" {
  script = Script.read("72057594037927936 times format, remove a") else panic("not read")
  expect "{script.cut_to(1 << 56)}" == "36028797018963968 times format, remove a"
}
