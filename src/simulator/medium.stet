// The disk and its free space, as the mapping schemes see them. From its start, the disk has:
//
//   sector 0         the superblock, which no file call touches
//   sectors 1 to 31  the records, one to a sector
//   from sector 32   the chain table, if the layout has one
//   the rest         blocks, numbered from 0, for file contents and maps
import /src/calls { Refusal }
import /src/layout { BlockSize, Layout, sector_bytes }
import ./disk { Disk }
import ./space { Run, Space }

pub const records_address = sector_bytes
pub const table_address = 32 * sector_bytes

pub data Medium { disk: Disk, space: Space, block_size: BlockSize, blocks_address: Int }

pub fn Medium.new(layout: Layout, volume_bytes: Int) -> Medium {
  block_size = layout.block_size
  table_bytes = if layout.mapping is :chain(width) { volume_bytes / block_size * width } else { 0 }
  blocks_address = (table_address + table_bytes).round_up(block_size)
  space = Space(layout.placement, (volume_bytes - blocks_address) / block_size)
  Medium { disk: Disk(), space, block_size, blocks_address }
}

pub fn Medium.address(self, block: Int) -> Int { @blocks_address + block * @block_size }

pub fn Medium.allocate(edit self, wanted: Int) -> Run {
  @space.allocate(wanted) else fail Refusal.volume_full
}

pub fn Medium.release_block(edit self, block: Int) {
  @space.release(Run { start: block, count: 1 })
}
