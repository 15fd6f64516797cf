// Extents, as in HFS+. The record has a count, a link, and the file's first `in_record` extents.
// The rest are in a linked list of overflow blocks, each of which gives its first slot to the link.
// An extent is a 4-byte block number and a 4-byte length.
import /src/layout { ExtentCount }
import ./medium { Medium }
import ./space { Run }

const slot_bytes = 8

// `root` is the address of the count.
pub data Extents { root: Int, in_record: ExtentCount }

// Maps the run after the file's last block.
pub fn Extents.add(self, edit medium: Medium, run: Run) {
  count = medium.disk.load(@root, 4)
  var place = @first_place()
  if count > 0 {
    for _ in 1..count { _ = place.advance(edit medium) }
    last_slot = place.advance(edit medium)
    last = load_extent(edit medium, last_slot)
    if last.end() == run.start {
      medium.disk.store(last_slot + 4, 4, last.count + run.count)
      return
    }
  }

  if place.slots_left == 0 {
    overflow = medium.allocate(1).start
    medium.disk.store(place.link, 4, overflow)
  }

  slot = place.advance(edit medium)
  medium.disk.store(slot, 4, run.start)
  medium.disk.store(slot + 4, 4, run.count)
  medium.disk.store(@root, 4, count + 1)
}

// Returns where the file's blocks `from..to` are.
pub fn Extents.runs(self, edit medium: Medium, from: Int, to: Int) -> List<Run> {
  claim if (old medium.disk).is_clean() { medium.disk.is_clean() }

  var runs = List<Run>(), place = @first_place(), index = 0
  while index < to {
    slot = place.advance(edit medium)
    extent = load_extent(edit medium, slot)
    first = max(from, index)
    end = min(to, index + extent.count)
    if first < end {
      runs.push(Run { start: extent.start + first - index, count: end - first })
    }

    index += extent.count
  }

  runs
}

// Frees the overflow blocks.
pub fn Extents.release(self, edit medium: Medium) {
  var place = @first_place()
  for _ in 0..medium.disk.load(@root, 4) {
    if place.slots_left == 0 {
      overflow = medium.disk.load(place.link, 4)
      medium.release_block(overflow)
    }

    _ = place.advance(edit medium)
  }
}

// A position in the list of extents. `link` is the address of the next overflow block's number.
type Place { slot: Int, slots_left: Int, link: Int }

fn Extents.first_place(self) -> Place {
  Place { slot: @root + slot_bytes, slots_left: @in_record, link: @root + 4 }
}

// Returns the address of the next slot, and moves past it.
fn Place.advance(edit self, edit medium: Medium) -> Int {
  if @slots_left == 0 {
    overflow = medium.disk.load(@link, 4)
    @link = medium.address(overflow)
    @slot = @link + slot_bytes
    @slots_left = medium.block_size / slot_bytes - 1
  }

  @slots_left -= 1
  replace(edit @slot, @slot + slot_bytes)
}

fn load_extent(edit medium: Medium, slot: Int) -> Run {
  Run { start: medium.disk.load(slot, 4), count: medium.disk.load(slot + 4, 4) }
}
