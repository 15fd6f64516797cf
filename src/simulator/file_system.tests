import /src/layout { InlineLimit, Mapping, Placement }

const ext2 = Layout {
  block_size: 4096,
  inline_limit: 60,
  mapping: :pointers(12, 4),
  placement: :first_fit,
}

fn traffic_of(call: Call) -> Text { "{Volume.perform(call).traffic}" }

// Blocks start at sector 32 and have 8 sectors each.
test "the traffic of a growing file, worked by hand" with Volume = FileSystem(ext2, 1) {
  expect traffic_of(:append('a', 60)) == "read 1, wrote 1"
  expect traffic_of(:read('a', 0, 60)) == "read 1"
  expect traffic_of(:append('a', 1)) == "read 1, wrote 32, 1"
  expect traffic_of(:append('a', 12 * 4096 - 61)) == "read 1, wrote 32-127, 1"

  // The thirteenth block is at sector 128, and its indirect block at 136.
  expect traffic_of(:append('a', 1)) == "read 1, 136, wrote 128, 1, 136"
  expect traffic_of(:read('a', 12 * 4096 - 1, 1)) == "read 1, 127"
  expect traffic_of(:read('a', 12 * 4096, 9999)) == "read 1, 136, 128"
  expect traffic_of(:read('a', 12 * 4096 + 1, 1)) == "read 1"
  expect traffic_of(:remove('a')) == "read 1, 136, wrote 1"
  expect Volume.perform(:read('a', 0, 1)).refusal == :no_such_file
  expect Volume.perform(:remove('a')).refusal == :no_such_file
}

test "a refused append changes nothing" (layout: Layout) with Volume = FileSystem(layout, 1) {
  _ = Volume.perform(:append('a', 1000))
  expected = Volume.perform(:append('a', 70_000))

  _ = Volume.perform(:format)
  _ = Volume.perform(:append('a', 1000))
  expect Volume.perform(:append('a', 1 << 20)).refusal == :volume_full
  expect Volume.perform(:append('a', 70_000)) == expected
}

test "a file can't outgrow its triple indirect block" {
  set_time_limit(120s)
  with Volume = FileSystem(Layout { ..ext2, block_size: 512, mapping: :pointers(0, 8) }, 256) {
    expect Volume.perform(:append('a', (64 + 64 * 64 + 64 * 64 * 64) * 512)).refusal is none
    expect Volume.perform(:append('a', 1)).refusal == :file_too_large
  }
}

type Name = Char where it is 'a'..='c'
type Amount = Int where 0 <= it <= 6000
type Action = grow(Name, Amount) | delete(Name)

// Returns the sector of each 512 bytes of a file that has left its record.
fn sectors_of(file: FileName, size: Int) -> List<Int> {
  List.filled_by(size.ceil_div(512), at => {
    Volume.perform(:read(file, at * 512, 1)).traffic.last_read() else panic("nothing was read")
  })
}

test "bytes stay where they were written, and no two share a place" (
  inline_limit: InlineLimit,
  mapping: Mapping,
  placement: Placement,
  actions: List<Action>,
) with Volume = FileSystem(Layout { block_size: 1024, inline_limit, mapping, placement }, 4) {
  var sizes = Map<Char, Int>(), places = Map<Char, List<Int>>()
  for action in actions {
    match action {
      :grow(file, bytes) => {
        expect Volume.perform(:append(file, bytes)).refusal is none
        sizes.get_or_insert(file, 0) += bytes
        if sizes[file] > inline_limit {
          sectors = sectors_of(file, sizes[file])
          before = places.get_or_insert(file, [])
          expect sectors[..before.size] == before
          places[file] = sectors
        }
      }
      :delete(file) => {
        expect (Volume.perform(:remove(file)).refusal is none) == sizes.has(file)
        _ = sizes.swap_remove(file)
        _ = places.swap_remove(file)
      }
    }
  }

  for file, sectors in places { expect sectors_of(file, sizes[file]) == sectors }
  used = places.values().flat_map(sectors => sectors)
  expect Set.of(used).size == used.size
}
