test "a sector is read once in each call, and written if it changed" {
  var disk = Disk()
  disk.store(1024, 4, 7)
  disk.store(1032, 8, 1 << 40)
  expect disk.load(5120, 4) == 0
  expect "{disk.commit()}" == "read 2, 10, wrote 2"

  expect disk.load(1024, 4) == 7 and disk.load(1032, 8) == 1 << 40
  expect "{disk.commit()}" == "read 2"
}

test "an abandoned call changes nothing" {
  var disk = Disk()
  disk.store(0, 4, 7)
  expect "{disk.abandon()}" == "read 0"
  expect disk.load(0, 4) == 0
}

fn transferred(address: Int, bytes: Int) -> Text {
  var disk = Disk()
  disk.transfer(:writing, address, bytes)
  "{disk.commit()}"
}

test transferred {
  512, 512 => "wrote 1"
  512, 513 => "wrote 1-2"
  511, 2   => "wrote 0-1"
}
