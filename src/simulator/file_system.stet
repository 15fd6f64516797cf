// The sealed file system. It behaves as if it were mounted with no cache: each call reads what it
// needs from the disk, and writes file contents and then its own structures before it returns.
import /src/calls { Call, FileName, Outcome, Refusal, Volume }
import /src/layout { Layout, sector_bytes }
import /src/traffic { Direction }
import ./block_map { BlockMap }
import ./medium { Medium, records_address }

// A record has these fields. The last fills the sector, with either the file's bytes or its map.
const in_use_field = 0
const size_field = 8
const body_field = 16

pub type FileSystem { layout: Layout, volume_bytes: Int, medium: Medium }

pub fn FileSystem.new(layout: Layout, volume: layout.Mebibytes) -> FileSystem {
  claim result.medium.disk.is_idle()

  volume_bytes = volume << 20
  FileSystem { layout, volume_bytes, medium: Medium(layout, volume_bytes) }
}

pub FileSystem is Volume {
  fn perform(edit self, call: Call) -> Outcome {
    // The lab relies on these when it reuses calls. A read leaves no trace, nor does a refused
    // call, and nothing from before a `format` lasts beyond it.
    claim if (old @medium.disk).is_idle() {
      if result.refusal is not none or call is :read(_, _, _) { identical(self, old self) }
    }

    claim if call is :format { identical(@medium, Medium(@layout, @volume_bytes)) }
    claim @layout == old @layout and @volume_bytes == old @volume_bytes
    claim @medium.disk.is_idle()

    space_before = copy @medium.space
    @apply(call) catch refusal {
      @medium.space = space_before
      return Outcome { traffic: @medium.disk.abandon(), refusal }
    }

    Outcome { traffic: @medium.disk.commit() }
  }
}

fn FileSystem.apply(edit self, call: Call) {
  match call {
    :format => @medium = Medium(@layout, @volume_bytes)
    :append(file, bytes) => @append(record_address(file), bytes)
    :read(file, offset, bytes) => @read(record_address(file), offset, bytes)
    :remove(file) => @remove(record_address(file))
  }
}

fn record_address(file: FileName) -> Int { records_address + (Int(file) - Int('a')) * sector_bytes }

fn FileSystem.append(edit self, record: Int, bytes: Size) {
  old_size = @size(record) else 0
  new_size = old_size + bytes
  old_blocks = @block_count(old_size)
  new_blocks = @block_count(new_size)

  // A file that outgrows its record moves out whole, and leaves the space to its map.
  leaves_record = old_blocks == 0 and new_blocks > 0
  if leaves_record { @medium.disk.store(record + body_field, 8, 0) }

  map = @block_map(record)
  var blocks = old_blocks
  while blocks < new_blocks {
    run = @medium.allocate(new_blocks - blocks)
    map.add(edit @medium, blocks, run)
    blocks += run.count
  }

  if new_blocks > 0 {
    @transfer(:writing, record, if leaves_record { 0 } else { old_size }, new_size)
  }

  @medium.disk.store(record + in_use_field, 4, 1)
  @medium.disk.store(record + size_field, 8, new_size)
}

fn FileSystem.read(edit self, record: Int, offset: Size, bytes: Size) {
  claim if (old @medium.disk).is_clean() { @medium.disk.is_clean() }
  claim identical(@medium.disk.at_rest(), (old @medium.disk).at_rest())
  claim identical(@medium, Medium { ..old @medium, disk: @medium.disk })

  size = @size(record) else fail Refusal.no_such_file
  if @block_count(size) > 0 {
    @transfer(:reading, record, offset, min(offset + bytes, size))
  }
}

fn FileSystem.remove(edit self, record: Int) {
  size = @size(record) else fail Refusal.no_such_file
  blocks = @block_count(size)
  if blocks > 0 { @block_map(record).release(edit @medium, blocks) }
  @medium.disk.store(record + in_use_field, 4, 0)
}

// Reads or writes the bytes `from..to` of a file that has blocks.
fn FileSystem.transfer(edit self, direction: Direction, record: Int, from: Int, to: Int) {
  claim if (old @medium.disk).is_clean() { @medium.disk.is_clean() }

  if from >= to { return }
  block_size = @layout.block_size
  var offset = from
  for run in @block_map(record).runs(edit @medium, from / block_size, to.ceil_div(block_size)) {
    skipped = offset % block_size
    bytes = min(run.count * block_size - skipped, to - offset)
    address = @medium.address(run.start) + skipped
    @medium.disk.transfer(direction, address, bytes)
    offset += bytes
  }
}

// Returns none if the record isn't in use.
fn FileSystem.size(edit self, record: Int) -> Int? {
  if @medium.disk.load(record + in_use_field, 4) == 0 { return none }
  @medium.disk.load(record + size_field, 8)
}

fn FileSystem.block_count(self, size: Int) -> Int {
  if size <= @layout.inline_limit { 0 } else { size.ceil_div(@layout.block_size) }
}

fn FileSystem.block_map(self, record: Int) -> BlockMap {
  BlockMap(@layout.mapping, record + body_field)
}
