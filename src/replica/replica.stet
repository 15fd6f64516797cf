// Predicts exactly what a call does with the blocks, for a shape that might be the hidden one.
//
// This follows the simulator's rules, and group.tests compares the two. The simulator itself is
// sealed, and is too slow to run for thousands of layouts, since it stores every pointer.
import /src/calls { FileName, Outcome, Refusal }
import /src/layout { BlockSize, InlineLimit, Layout, Mapping, Mebibytes, Placement, sector_bytes }
import /src/traffic { Direction, Traffic }
import ./file_map { Blocks, FileMap, table_sector }
import ./free_list { FreeList }
import ./records { BlockWork, record_sector }

// A layout without its inline limit.
pub data Shape { block_size: BlockSize, mapping: Mapping, placement: Placement }

pub fn Shape.with_limit(self, inline_limit: InlineLimit) -> Layout {
  Layout { block_size: @block_size, inline_limit, mapping: @mapping, placement: @placement }
}

pub fn Shape.of(layout: Layout) -> Shape {
  Shape { block_size: layout.block_size, mapping: layout.mapping, placement: layout.placement }
}

// The blocks of a volume. Its records are kept by its group.
pub type Replica {
  pub readonly shape: Shape,
  volume: Mebibytes,
  blocks: Blocks,
  maps: Map<FileName, FileMap> = Map(),  // A file that's in its record has none.
}

pub fn Replica.new(shape: Shape, volume: Mebibytes) -> Replica {
  claim result.shape == shape

  (size, volume_bytes) = (shape.block_size, volume << 20)
  table_bytes = if shape.mapping is :chain(width) { volume_bytes / size * width } else { 0 }
  reserved = (table_sector * sector_bytes + table_bytes).round_up(size)
  free = FreeList(shape.placement, (volume_bytes - reserved) / size)
  Replica { shape, volume, blocks: Blocks { size, first_sector: reserved / sector_bytes, free } }
}

// Does the rest of a call that the records have begun, and returns the outcome of all of it.
internal fn Replica.finish(edit self, work: BlockWork) -> Outcome {
  claim @shape == old @shape

  @blocks.touched.clear()
  match work {
    :wipe => {
      self = Replica(@shape, @volume)
      Outcome { traffic: Traffic() }
    }
    :write(name, from, to) => @write(name, from, to) catch reason { @refuse(name, reason) }
    :read(name, from, to) => @read(name, from, to) catch reason { @refuse(name, reason) }
    :release(name) => @release(name) catch reason { @refuse(name, reason) }
  }
}

fn Replica.write(edit self, name: FileName, from: Int, to: Int) -> Outcome {
  edit map = @maps.get_or_insert(name, FileMap(@shape.mapping))
  needed = to.ceil_div(@blocks.size)
  while map.block_count < needed {
    span = @blocks.free.allocate(needed - map.block_count)
    map.add(edit @blocks, span)
  }

  var traffic = transfer(edit map, edit @blocks, name, :writing, from, to)
  traffic.add(:writing, record_sector(name))
  for sector, is_changed in @blocks.touched {
    if is_changed { traffic.add(:writing, sector) }
  }

  Outcome { traffic }
}

fn Replica.read(edit self, name: FileName, from: Int, to: Int) -> Outcome {
  edit map = @maps.get(name) else panic("a file that has left its record has a map")
  Outcome { traffic: transfer(edit map, edit @blocks, name, :reading, from, to) }
}

fn Replica.release(edit self, name: FileName) -> Outcome {
  var map = @maps.swap_remove(name) else panic("a file that has left its record has a map")
  map.release(edit @blocks)
  var traffic = reads(@blocks, name)
  traffic.add(:writing, record_sector(name))
  Outcome { traffic }
}

fn Replica.refuse(self, name: FileName, refusal: Refusal) -> Outcome {
  Outcome { traffic: reads(@blocks, name), refusal }
}

// Returns a call's traffic as far as its transfer of the file's bytes `from..to`.
fn transfer(
  edit map: FileMap,
  edit blocks: Blocks,
  name: FileName,
  direction: Direction,
  from: Int,
  to: Int,
) -> Traffic {
  map.look_up(edit blocks, from / blocks.size, to.ceil_div(blocks.size))
  var traffic = reads(blocks, name)
  for piece in map.pieces_from(from / blocks.size) {
    start = piece.index * blocks.size
    if start >= to { break }
    end = start + piece.span.size() * blocks.size
    first = blocks.sector(piece.span.start, max(from, start) - start)
    last = blocks.sector(piece.span.start, min(to, end) - 1 - start)
    traffic.add(direction, first, last - first + 1)
  }

  traffic
}

// A call reads its file's record, and then all that it needs of the map, before it moves any data.
fn reads(blocks: Blocks, name: FileName) -> Traffic {
  var traffic = Traffic()
  traffic.add(:reading, record_sector(name))
  for sector, _ in blocks.touched { traffic.add(:reading, sector) }
  traffic
}
