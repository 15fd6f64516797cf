// Predicts which sectors of map a call touches. It keeps where a file's blocks are, and not the
// bytes that say so, and goes through a map a sector at a time.
import /src/calls { Refusal }
import /src/layout { BlockSize, ExtentCount, Mapping, PointerCount, Width, sector_bytes }
import ./free_list { FreeList, Span }

// The chain table starts here if there is one, and the blocks follow.
pub const table_sector = 32

const indirect_levels = 3
const extent_bytes = 8

// It's quicker to go through this many pieces than to bisect them.
const few_pieces = 32

// The volume's blocks, and what the call that's under way has done with the maps.
pub data Blocks {
  size: BlockSize,
  first_sector: Int,
  free: FreeList,
  // Each sector of map, in the order that they were first read, and whether it was changed.
  touched: Map<Int, Bool> = Map(),
}

pub fn Blocks.sector(self, block: Int, offset: Int) -> Int {
  @first_sector + (block * @size + offset) / sector_bytes
}

fn Blocks.touch(edit self, sector: Int, is_changed: Bool) {
  edit was_changed = @touched.get_or_insert(sector, false)
  was_changed = was_changed or is_changed
}

// Data blocks that lie side by side. `index` is the first one's position in its file.
pub data Piece { index: Int, span: Span }

pub type FileMap {
  mapping: Mapping,
  pub readonly block_count: Int = 0,
  pieces: List<Piece> = [],  // These are in the file's order.
  // The map's own blocks, by their height above the data. Overflow blocks are all at the lowest.
  levels: [List<Int>; indirect_levels] = [[], [], []],
}

pub fn FileMap.new(mapping: Mapping) -> FileMap { FileMap { mapping } }

// Maps the span after the file's last block.
pub fn FileMap.add(edit self, edit blocks: Blocks, span: Span) {
  last = @pieces.last()?.span.end
  match @mapping {
    :pointers(direct, width) => {
      to = @block_count + span.size()
      @visit_pointers(edit blocks, direct, width, @block_count, to, is_changed: true)
    }
    :extents(in_record) => @add_extent(edit blocks, in_record, is_joined: last == span.start)
    :chain(width) => {
      if last is some(end) {
        visit_table(edit blocks, width, end - 1, end, is_changed: true)
      }

      visit_table(edit blocks, width, span.start, span.end - 1, is_changed: true)
    }
  }

  if last == span.start {
    @pieces[@pieces.size - 1].span.end = span.end
  } else {
    @pieces.push(Piece { index: @block_count, span })
  }

  @block_count += span.size()
}

// Returns the piece that holds the file's block `index`, and those after it. A log may have a piece
// for each block, which would be too many to go through at each call.
pub fn FileMap.pieces_from(self, index: Int) -> [Piece] {
  begun = if @pieces.size <= few_pieces {
    @pieces.find_where(piece => piece.index > index) else @pieces.size
  } else {
    @pieces.partition_point(piece => piece.index <= index)
  }

  @pieces[begun - 1..]
}

// Reads what leads to the file's blocks `from..to`. Only pointers can skip the ones before.
pub fn FileMap.look_up(edit self, edit blocks: Blocks, from: Int, to: Int) {
  match @mapping {
    :pointers(direct, width) =>
      @visit_pointers(edit blocks, direct, width, from, to, is_changed: false)
    :extents(in_record) => {
      for at, piece in @pieces {
        if piece.index >= to { break }
        @visit_extent(edit blocks, at - in_record, is_changed: false)
      }
    }
    :chain(width) => {
      // A block's number is in the entry of the block before it.
      var left = to - 1
      for piece in @pieces {
        if left <= 0 { break }
        span = piece.span
        end = min(span.start + left, span.end)
        visit_table(edit blocks, width, span.start, end, is_changed: false)
        left -= span.size()
      }
    }
  }
}

// Reads the whole map, and frees its blocks and the file's.
pub fn FileMap.release(edit self, edit blocks: Blocks) {
  @look_up(edit blocks, 0, @block_count)
  for piece in @pieces { blocks.free.release(piece.span) }
  for level in @levels {
    for block in level { blocks.free.release(Span { start: block, end: block + 1 }) }
  }
}

// Touches the table's entries for the volume's blocks `from..to`.
fn visit_table(edit blocks: Blocks, width: Width, from: Int, to: Int, is_changed: Bool) {
  if from >= to { return }
  for sector in from * width / sector_bytes..(to * width).ceil_div(sector_bytes) {
    blocks.touch(table_sector + sector, is_changed)
  }
}

// Touches the pointers to the file's blocks `from..to`, and makes any map block that they lack.
fn FileMap.visit_pointers(
  edit self,
  edit blocks: Blocks,
  direct: PointerCount,
  width: Width,
  from: Int,
  to: Int,
  is_changed: Bool,
) {
  in_sector = sector_bytes / width
  var index = max(from - direct, 0)
  while index < to - direct {
    sector = @descend(edit blocks, width, index)
    blocks.touch(sector, is_changed)
    index += in_sector - index % in_sector
  }
}

// Returns the sector that points to a block, where `index` counts from the last direct one.
fn FileMap.descend(edit self, edit blocks: Blocks, width: Width, index: Int) -> Int {
  // A map block at `height` has `reach` data blocks below it, and `rest` counts from the first data
  // block that has a map block so high above it.
  fan_out = blocks.size / width
  var height = 0, reach = fan_out, rest = index
  while rest >= reach {
    rest -= reach
    reach *= fan_out
    height += 1
    if height == indirect_levels { fail Refusal.file_too_large }
  }

  var parent: Int? = none
  loop {
    edit level = @levels[height]
    (nth, within) = (rest / reach, rest % reach)
    is_new = nth == level.size
    if is_new { level.push(blocks.free.allocate(1).start) }
    if parent is some(above) { blocks.touch(above, is_changed: is_new) }

    reach /= fan_out
    sector = blocks.sector(level[nth], within / reach * width)
    if height == 0 { return sector }
    parent = sector
    rest += reach
    height -= 1
  }
}

// Lengthens the last extent if the new blocks join it, and otherwise adds one.
fn FileMap.add_extent(edit self, edit blocks: Blocks, in_record: ExtentCount, is_joined: Bool) {
  // The last extent is reached by the links, each of which begins an overflow block.
  for at in 1..@levels[0].size {
    blocks.touch(blocks.sector(@levels[0][at - 1], 0), is_changed: false)
  }

  spilled = @pieces.size - in_record
  @visit_extent(edit blocks, spilled - 1, is_changed: is_joined)
  if is_joined { return }

  if spilled == @levels[0].size * extents_in_block(blocks.size) {
    overflow = blocks.free.allocate(1).start
    if @levels[0].last() is some(linking) {
      blocks.touch(blocks.sector(linking, 0), is_changed: true)
    }

    @levels[0].push(overflow)
  }

  @visit_extent(edit blocks, spilled, is_changed: true)
}

// `slot` counts from the first extent that's outside the record, so it's negative for one inside.
fn FileMap.visit_extent(self, edit blocks: Blocks, slot: Int, is_changed: Bool) {
  if slot < 0 { return }
  in_block = extents_in_block(blocks.size)
  sector = blocks.sector(@levels[0][slot / in_block], (slot % in_block + 1) * extent_bytes)
  blocks.touch(sector, is_changed)
}

fn extents_in_block(block_size: BlockSize) -> Int { block_size / extent_bytes - 1 }
