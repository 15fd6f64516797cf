// Predicts the exact outcome of each call, for a layout that might be the hidden one.
//
// This follows the simulator's rules, and its tests compare the two. The simulator itself is
// sealed, and is too slow to run for thousands of layouts, since it stores every pointer.
import /src/calls { Call, FileName, Observation, Outcome, Refusal }
import /src/layout { BlockSize, InlineLimit, Layout, Mapping, Mebibytes, Placement, sector_bytes }
import /src/traffic { Direction, Traffic }
import ./file_map { Blocks, FileMap, table_sector }
import ./free_list { FreeList }

// A layout without its inline limit.
pub data Shape { block_size: BlockSize, mapping: Mapping, placement: Placement }

pub fn Shape.with_limit(self, inline_limit: InlineLimit) -> Layout {
  Layout { block_size: @block_size, inline_limit, mapping: @mapping, placement: @placement }
}

pub fn Shape.of(layout: Layout) -> Shape {
  Shape { block_size: layout.block_size, mapping: layout.mapping, placement: layout.placement }
}

pub type Replica {
  pub readonly shape: Shape,
  volume: Mebibytes,
  blocks: Blocks,
  files: Map<FileName, File> = Map(),
}

type File { size: Int = 0, map: FileMap }

pub fn Replica.new(shape: Shape, volume: Mebibytes) -> Replica {
  claim result.shape == shape

  (size, volume_bytes) = (shape.block_size, volume << 20)
  table_bytes = if shape.mapping is :chain(width) { volume_bytes / size * width } else { 0 }
  reserved = (table_sector * sector_bytes + table_bytes).round_up(size)
  free = FreeList(shape.placement, (volume_bytes - reserved) / size)
  Replica { shape, volume, blocks: Blocks { size, first_sector: reserved / sector_bytes, free } }
}

// A refused call isn't undone, so only `format` may follow it.
pub fn Replica.predict(edit self, call: Call, inline_limit: InlineLimit) -> Outcome {
  claim @shape == old @shape

  @blocks.touched.clear()
  match call {
    :format => {
      self = Replica(@shape, @volume)
      Outcome { traffic: Traffic() }
    }
    :append(name, bytes) => @append(name, bytes, inline_limit) catch reason {
      @refuse(name, reason)
    }
    :read(name, offset, bytes) => @read(name, offset, bytes) catch reason { @refuse(name, reason) }
    :remove(name) => @remove(name) catch reason { @refuse(name, reason) }
  }
}

// Returns whether the limit agrees with what a call shows of it, whatever the other settings are.
// Bytes that stay in the record go straight to it. Any others are written before it, or refused.
pub fn Replica.allows_limit(self, seen: Observation, inline_limit: InlineLimit) -> Bool {
  :append(name, bytes) = seen.call else return true
  size = (@files.get(name)?.size else 0) + bytes
  stayed = seen.outcome.traffic.first_written() == record_sector(name)
  bytes == 0 or stayed == (size <= inline_limit)
}

fn Replica.append(edit self, name: FileName, bytes: Size, inline_limit: InlineLimit) -> Outcome {
  edit file = @files.get_or_insert(name, File { map: FileMap(@shape.mapping) })

  // A file that outgrows its record moves out whole.
  from = if file.map.block_count == 0 { 0 } else { file.size }
  file.size += bytes
  needed = if file.size <= inline_limit { 0 } else { file.size.ceil_div(@blocks.size) }
  while file.map.block_count < needed {
    span = @blocks.free.allocate(needed - file.map.block_count)
    file.map.add(edit @blocks, span)
  }

  var traffic = file.transfer(edit @blocks, name, :writing, from, file.size)
  traffic.add(:writing, record_sector(name))
  for sector, is_changed in @blocks.touched {
    if is_changed { traffic.add(:writing, sector) }
  }

  Outcome { traffic }
}

fn Replica.read(edit self, name: FileName, offset: Size, bytes: Size) -> Outcome {
  edit file = @files.get(name) else fail Refusal.no_such_file
  end = min(offset + bytes, file.size)
  Outcome { traffic: file.transfer(edit @blocks, name, :reading, offset, end) }
}

fn Replica.remove(edit self, name: FileName) -> Outcome {
  var file = @files.swap_remove(name) else fail Refusal.no_such_file
  file.map.release(edit @blocks)
  var traffic = reads(@blocks, name)
  traffic.add(:writing, record_sector(name))
  Outcome { traffic }
}

fn Replica.refuse(self, name: FileName, refusal: Refusal) -> Outcome {
  Outcome { traffic: reads(@blocks, name), refusal }
}

// Returns a call's traffic as far as its transfer of the file's bytes `from..to`.
fn File.transfer(
  edit self,
  edit blocks: Blocks,
  name: FileName,
  direction: Direction,
  from: Int,
  to: Int,
) -> Traffic {
  if @map.block_count == 0 or from >= to { return reads(blocks, name) }

  (from_block, to_block) = (from / blocks.size, to.ceil_div(blocks.size))
  @map.look_up(edit blocks, from_block, to_block)
  var traffic = reads(blocks, name)
  for piece in @map.pieces_in(from_block, to_block) {
    start = piece.index * blocks.size
    end = start + piece.span.size() * blocks.size
    first = blocks.sector(piece.span.start, max(from, start) - start)
    last = blocks.sector(piece.span.start, min(to, end) - 1 - start)
    traffic.add(direction, first, last - first + 1)
  }

  traffic
}

// A call reads its file's record, and then all that it needs of the map, before it moves any data.
fn reads(blocks: Blocks, name: FileName) -> Traffic {
  var traffic = Traffic()
  traffic.add(:reading, record_sector(name))
  for sector, _ in blocks.touched { traffic.add(:reading, sector) }
  traffic
}

fn record_sector(name: FileName) -> Int { 1 + Int(name) - Int('a') }
