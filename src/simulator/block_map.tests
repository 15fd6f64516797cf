import /src/layout { Layout }
import ./medium { records_address }

type Length = Int where 1 <= it <= 90

fn blocks_of(runs: [Run]) -> List<Int> {
  runs.flat_map(run => List.filled_by(run.count, offset => run.start + offset))
}

// Maps runs of these lengths, some with a gap before them, and checks the map against a plain list.
fn check_map(mapping: Mapping, pieces: [(Int, Bool)]) {
  layout = Layout { block_size: 512, inline_limit: 0, mapping, placement: :first_fit }
  var medium = Medium(layout, 16 << 20), expected = List<Int>(), gaps = List<Run>()
  map = BlockMap(mapping, records_address)
  for (length, has_gap) in pieces {
    if has_gap { gaps.push(medium.allocate(1)) }
    run = medium.allocate(length)
    map.add(edit medium, expected.size, run)
    expected += blocks_of([run])
    _ = medium.disk.commit()
  }

  size = expected.size
  for (from, to) in [(0, size), (size / 3, size / 2), (size / 2, size)] {
    expect blocks_of(map.runs(edit medium, from, to)) == expected[from..to]
  }

  // If every block came back, the whole volume is one run again.
  map.release(edit medium, size)
  for gap in gaps { medium.space.release(gap) }
  var unused = Medium(layout, 16 << 20)
  expect medium.allocate(1 << 30) == unused.allocate(1 << 30)
}

test "a map agrees with a plain list of blocks" (mapping: Mapping, pieces: List<(Length, Bool)>) {
  check_map(mapping, pieces.map(((length, has_gap)) => (Int(length), has_gap)))
}

test "maps work with triple indirect blocks, and with several overflow blocks" {
  mapping: Mapping = each(:pointers(0, 8), :pointers(32, 8), :extents(1), :extents(32), :chain(8))
  check_map(mapping, List.filled(220, (21, true)))
}
