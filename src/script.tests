test "a script reads back from its text" (script: Script) {
  expect Script.read("{script}") == script
}

test "a step can repeat its calls" {
  script = Script.read(" format ;2 times append a 1,remove a; read z 5 6;") else panic("not read")
  expect script.calls()
    == [:format, :append('a', 1), :remove('a'), :append('a', 1), :remove('a'), :read('z', 5, 6)]
}

test "anything else is refused" {
  text = each(
    "append a",
    "append A 1",
    "append ab 1",
    "append a -1",
    "append a 99999999999999999999",
    "read a 1",
    "format,",
    "x times format",
    "2 times ",
  )

  expect Script.read(text) is none
}
