// Block pointers, as in ext2. The record has `direct` pointers to data blocks, and then one each to
// a single, a double and a triple indirect block.
import /src/calls { Refusal }
import /src/layout { PointerCount, Width }
import ./medium { Medium }
import ./space { Run, push_block }

const indirect_levels = 3

// `root` is the address of the record's first pointer.
pub data Pointers { root: Int, direct: PointerCount, width: Width }

// Maps the run after the file's first `blocks` blocks.
pub fn Pointers.add(self, edit medium: Medium, blocks: Int, run: Run) {
  for offset in 0..run.count {
    slot = @find_slot(edit medium, blocks + offset, (edit held, parent) => {
      map_block = held.allocate(1).start
      held.disk.store(parent, @width, map_block)
    })

    medium.disk.store(slot, @width, run.start + offset)
  }
}

// Returns where the file's blocks `from..to` are.
pub fn Pointers.runs(self, edit medium: Medium, from: Int, to: Int) -> List<Run> {
  claim if (old medium.disk).is_clean() { medium.disk.is_clean() }

  var runs = List<Run>()
  for index in from..to {
    slot = @find_slot(edit medium, index, (edit _held, _parent) => {})
    push_block(edit runs, medium.disk.load(slot, @width))
  }

  runs
}

// Frees the indirect blocks of a file that has `blocks` data blocks.
pub fn Pointers.release(self, edit medium: Medium, blocks: Int) {
  for index in 0..blocks {
    _ = @find_slot(edit medium, index, (edit held, parent) => {
      map_block = held.disk.load(parent, @width)
      held.release_block(map_block)
    })
  }
}

// Returns the address of the pointer to the file's block `index`. Before it enters an indirect
// block whose first data block this is, it calls `on_first` with the address of the pointer to it.
fn Pointers.find_slot(
  self,
  edit medium: Medium,
  index: Int,
  on_first: fn(edit Medium, Int) fails Refusal,
) -> Int {
  if index < @direct { return @root + index * @width }

  // `span` is how many data blocks lie below a pointer, and `rest` is which of them is wanted.
  fan_out = medium.block_size / @width
  var level = 0, span = fan_out, rest = index - @direct
  while rest >= span {
    rest -= span
    span *= fan_out
    level += 1
    if level == indirect_levels { fail Refusal.file_too_large }
  }

  var slot = @root + (@direct + level) * @width
  while span > 1 {
    if rest == 0 { on_first(edit medium, slot) }
    map_block = medium.disk.load(slot, @width)
    span /= fan_out
    slot = medium.address(map_block) + rest / span * @width
    rest %= span
  }

  slot
}
