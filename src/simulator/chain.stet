// A chain table, as in FAT. The record has the file's first and last blocks, and one table for the
// whole volume has the block that follows each of the others.
import /src/layout { Width }
import ./medium { Medium, table_address }
import ./space { Run, push_block }

// `root` is the address of the first block's number, and the last block's follows it.
pub data Chain { root: Int, width: Width }

// Maps the run after the file's first `blocks` blocks.
pub fn Chain.add(self, edit medium: Medium, blocks: Int, run: Run) {
  tail = @root + @width
  var link = if blocks == 0 { @root } else { @entry(medium.disk.load(tail, @width)) }
  for block in run.start..run.end() {
    medium.disk.store(link, @width, block)
    link = @entry(block)
  }

  medium.disk.store(tail, @width, run.end() - 1)
}

// Returns where the file's blocks `from..to` are, which takes a walk from its first.
pub fn Chain.runs(self, edit medium: Medium, from: Int, to: Int) -> List<Run> {
  claim if (old medium.disk).is_clean() { medium.disk.is_clean() }

  var runs = List<Run>(), link = @root
  for index in 0..to {
    block = medium.disk.load(link, @width)
    if index >= from { push_block(edit runs, block) }
    link = @entry(block)
  }

  runs
}

fn Chain.entry(self, block: Int) -> Int { table_address + block * @width }
