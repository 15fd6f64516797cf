import server/scenarios { CommandResult, run_command }
import /src/main { with_tool }

// Only one layout gives this trace.
pub const settling_trace = """
  format -> no traffic
  append a 60 -> read 1, wrote 1
  append a 1 -> read 1, wrote 32, 1
  format -> no traffic
  append b 10 -> read 2, wrote 2
  format -> no traffic
  append a 12288 -> read 1, wrote 32-55, 1
  append a 1 -> read 1, 58, wrote 56, 1, 58
  append a 100000 -> read 1, 58, wrote 56-57, 60-253, 1, 58
  read a 0 1 -> read 1, 32
  format -> no traffic
  append a 2048 -> read 1, wrote 32-35, 1
  append b 1024 -> read 2, wrote 36-37, 2
  append c 1024 -> read 3, wrote 38-39, 3
  append d 1024 -> read 4, wrote 40-41, 4
  remove a -> read 1, wrote 1
  remove c -> read 3, wrote 3
  append e 1024 -> read 5, wrote 38-39, 5

  """

test "an empty trace leaves everything open" with scenarios {
  stdout = """
    Block size: one of 512, 1024, 2048, 4096, 8192, 16384, 32768, 65536 (no experiments)
    Inline limit: one of 0..496 (no experiments)
    Mapping: one of pointers:0..32:4, pointers:0..32:8, extents:1..32, chain:4, chain:8 (no experiments)
    Placement: one of first-fit, next-fit, best-fit, worst-fit (no experiments)

    Layouts that fit: 1,590,400 of 1,590,400

    """

  with_tool(() => {
    expect run_command("explain", "") == CommandResult { stdout }
  })
}

test "explain lists what an experiment leaves open" with scenarios {
  input = """
    format -> no traffic
    append a 135168 -> read 1, 296, wrote 32-295, 1, 296
    read a 49152 1 -> read 1, 296, 128

    """

  stdout = """
    Block size: one of 1024, 2048, 4096 (experiment 1)
    Inline limit: one of 0..496 (no experiments)
    Mapping: one of pointers:0..32:4, pointers:0..24:8 (experiment 1)
    Placement: one of first-fit, next-fit, best-fit, worst-fit (no experiments)

    Layouts that fit: 204,764 of 1,590,400

    Experiment 1: from line 1
      calls: format; append a 135168; read a 49152 1
      saw:   append a 135168 -> read 1, 296, wrote 32-295, 1, 296
      saw:   read a 49152 1 -> read 1, 296, 128

    """

  with_tool(() => {
    expect run_command("explain", input) == CommandResult { stdout }
  })
}

test "explain settles all four, whatever the options hide" with scenarios {
  stdout = """
    Block size: exactly 1024 (experiments 1, 3)
      Files are given space 1024 bytes at a time.
    Inline limit: exactly 60 (experiment 1)
      A file leaves its record at 61 bytes.
    Mapping: exactly pointers:12:4 (experiments 1, 3)
      A record has 12 direct pointers, and a pointer is 4 bytes.
      A map block appears past 12288 bytes, and a second level past 274432 bytes.
    Placement: exactly best-fit (experiment 4)
      New blocks go in the smallest hole that's large enough.

    Layouts that fit: 1 of 1,590,400

    Experiment 1: from line 1
      calls: format; append a 60; append a 1
      saw:   append a 60 -> read 1, wrote 1
      saw:   append a 1 -> read 1, wrote 32, 1

    Experiment 3: from line 6
      calls: format; append a 12288; append a 1; append a 100000
      saw:   append a 12288 -> read 1, wrote 32-55, 1
      saw:   append a 1 -> read 1, 58, wrote 56, 1, 58
      saw:   append a 100000 -> read 1, 58, wrote 56-57, 60-253, 1, 58

    Experiment 4: from line 11
      calls: format; append a 2048; append b 1024; append c 1024; append d 1024; remove a; remove c; append e 1024
      saw:   append e 1024 -> read 5, wrote 38-39, 5

    """

  with_tool(() => {
    expect run_command("explain --seed 9 --block-size 65536 --mapping chain:8", settling_trace)
      == CommandResult { stdout }
  })
}

test "explain numbers skipped lines, and joins neighboring sectors" with scenarios {
  input = """
    # recorded a sector at a time

    format -> no traffic
    append a 1024 -> read 1, wrote 2080, 2081, 1
    append b 200 -> read 2, wrote 2

    """

  stdout = """
    Block size: one of 4096, 8192 (experiment 1)
    Inline limit: one of 200..496 (experiment 1)
    Mapping: one of chain:4, chain:8 (experiment 1)
    Placement: one of first-fit, next-fit, best-fit, worst-fit (no experiments)

    Layouts that fit: 2,376 of 1,590,400

    Experiment 1: from line 3
      calls: format; append a 1024; append b 200
      saw:   append a 1024 -> read 1, wrote 2080-2081, 1
      saw:   append b 200 -> read 2, wrote 2

    """

  with_tool(() => {
    expect run_command("explain", input) == CommandResult { stdout }
  })
}

test "explain takes a refusal as evidence, on the given volume" with scenarios {
  input = """
    format -> no traffic
    append a 1000000 -> read 1, refused: the volume is full
    format -> no traffic
    read a 0 1 -> read 1, refused: there's no such file

    """

  stdout = """
    Block size: one of 32768, 65536 (experiment 1)
    Inline limit: one of 0..496 (no experiments)
    Mapping: one of pointers:0..32:4, pointers:0..32:8, extents:1..32 (experiment 1)
    Placement: one of first-fit, next-fit, best-fit, worst-fit (no experiments)

    Layouts that fit: 318,080 of 1,590,400

    Experiment 1: from line 1
      calls: format; append a 1000000
      saw:   append a 1000000 -> read 1, refused: the volume is full

    """

  with_tool(() => {
    expect run_command("explain --volume 1", input) == CommandResult { stdout }
  })
}

test "an exact mapping has no sentences while the block size is open" with scenarios {
  // The last call has room for its data, but none for an overflow block.
  input = """
    format -> no traffic
    append a 16384 -> read 1, wrote 32-63, 1
    append b 999424 -> read 2, wrote 64-2015, 2
    append a 16384 -> read 1, refused: the volume is full

    """

  stdout = """
    Block size: one of 512, 1024, 2048, 4096, 8192, 16384 (experiment 1)
    Inline limit: one of 0..496 (no experiments)
    Mapping: exactly extents:1 (experiment 1)
    Placement: one of first-fit, next-fit, best-fit, worst-fit (no experiments)

    Layouts that fit: 11,928 of 1,590,400

    Experiment 1: from line 1
      calls: format; append a 16384; append b 999424; append a 16384
      saw:   append a 16384 -> read 1, wrote 32-63, 1
      saw:   append b 999424 -> read 2, wrote 64-2015, 2
      saw:   append a 16384 -> read 1, refused: the volume is full

    """

  with_tool(() => {
    expect run_command("explain --volume 1", input) == CommandResult { stdout }
  })
}

// The 32 direct pointers rest on experiment 2, which README.md gives as a limit.
test "an experiment that shortens no list is shown, but isn't cited" with scenarios {
  input = """
    format -> no traffic
    append a 512 -> read 1, wrote 32, 1
    format -> no traffic
    append a 16384 -> read 1, wrote 32-63, 1
    format -> no traffic
    append a 512 -> read 1, wrote 32, 1
    append b 512 -> read 2, wrote 33, 2
    format -> no traffic
    append a 49664 -> read 1, 129, wrote 32-128, 1, 129

    """

  stdout = """
    Block size: exactly 512 (experiments 1, 3)
      Files are given space 512 bytes at a time.
    Inline limit: one of 0..496 (no experiments)
    Mapping: exactly pointers:32:4 (experiments 1, 3..4)
      A record has 32 direct pointers, and a pointer is 4 bytes.
      A map block appears past 16384 bytes, and a second level past 81920 bytes.
    Placement: one of first-fit, next-fit, best-fit, worst-fit (no experiments)

    Layouts that fit: 1,988 of 1,590,400

    Experiment 1: from line 1
      calls: format; append a 512
      saw:   append a 512 -> read 1, wrote 32, 1

    Experiment 2: from line 3
      calls: format; append a 16384
      saw:   append a 16384 -> read 1, wrote 32-63, 1

    Experiment 3: from line 5
      calls: format; append a 512; append b 512
      saw:   append b 512 -> read 2, wrote 33, 2

    Experiment 4: from line 8
      calls: format; append a 49664
      saw:   append a 49664 -> read 1, 129, wrote 32-128, 1, 129

    """

  with_tool(() => {
    expect run_command("explain", input.replace("\n", "\r\n")) == CommandResult { stdout }
  })
}
