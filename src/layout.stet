// The family of layouts that a sealed file system may have. The simulator builds one of them, and
// the detective tells them apart.
import random

pub const sector_bytes = 512

// These two are as much as the simulator's records have room for.
pub const max_inline_limit = 496
pub const max_in_record = 32

pub const min_block_size = sector_bytes
pub const max_block_size = 65_536

pub type BlockSize = Int
  where min_block_size <= it <= max_block_size and it.is_power_of_two(),
    "must be a power of two from 512 to 65536"

// The size of the largest file whose bytes are kept in its record.
pub type InlineLimit = Int where 0 <= it <= max_inline_limit

// How many bytes a block number takes on the disk.
pub type Width = Int where it == 4 or it == 8
pub type PointerCount = Int where 0 <= it <= max_in_record
pub type ExtentCount = Int where 1 <= it <= max_in_record

// How a file's record leads to its blocks.
pub type Mapping =
  | pointers(direct: PointerCount, width: Width)  // then single, double and triple indirect blocks
  | extents(in_record: ExtentCount)  // runs of blocks, with the rest in overflow blocks
  | chain(width: Width)  // one table for the volume, which gives each block's successor

// Which run of free blocks a write goes to.
pub table Placement | label: Str {
  first_fit         | "first-fit"
  next_fit          | "next-fit"
  best_fit          | "best-fit"
  worst_fit         | "worst-fit"
}

pub data Layout {
  block_size: BlockSize,
  inline_limit: InlineLimit,
  mapping: Mapping,
  placement: Placement,
}

// A volume's size. The smallest has room for the detective's fixed experiments, even with the
// largest blocks. The largest is enough to tell all layouts apart, and keeps a chain table within
// 64 MiB.
pub type Mebibytes = Int where 1 <= it <= 4096

pub const block_sizes: List<BlockSize> = [512, 1024, 2048, 4096, 8192, 16_384, 32_768, 65_536]
pub const widths: List<Width> = [4, 8]

// In the order that a report lists them.
pub fn all_mappings() -> List<Mapping> {
  claim every mapping: Mapping { result.has(mapping) }

  narrow = List.filled_by(max_in_record + 1, direct => Mapping.pointers(direct, 4))
  wide = List.filled_by(max_in_record + 1, direct => Mapping.pointers(direct, 8))
  extents = List.filled_by(max_in_record, at => Mapping.extents(at + 1))
  prove every direct: PointerCount {
    narrow[direct] == :pointers(direct, 4) and wide[direct] == :pointers(direct, 8)
  }

  prove every in_record: ExtentCount { extents[in_record - 1] == :extents(in_record) }
  narrow + wide + extents + [:chain(4), :chain(8)]
}

// Each scheme is as likely as the others, however many variations it has.
pub fn Layout.from_seed(seed: Int) -> Layout {
  var rng = random.new(seed)
  block_size = block_sizes[rng.below(block_sizes.size)]
  inline_limit = rng.between(0, max_inline_limit)
  width = widths[rng.below(widths.size)]
  mapping: Mapping = match rng.below(3) {
    0 => :pointers(rng.between(0, max_in_record), width)
    1 => :extents(rng.between(1, max_in_record))
    else => :chain(width)
  }

  placement = Placement.all[rng.below(Placement.all.size)]
  Layout { block_size, inline_limit, mapping, placement }
}

pub Mapping is Shown {
  fn text(self) -> Text {
    match self {
      :pointers(direct, width) => "pointers:{direct}:{width}"
      :extents(in_record) => "extents:{in_record}"
      :chain(width) => "chain:{width}"
    }
  }
}

pub Mapping is FromText {
  misfit = "must be pointers:N:W (N is 0 to 32), extents:N (1 to 32) or chain:W (W is 4 or 8)"

  fn read(text: Str) -> Mapping? {
    match text.split(':').list() {
      ["pointers", direct, width] =>
        :pointers(try PointerCount.of(try direct.to_int()), try Width.of(try width.to_int()))
      ["extents", in_record] => :extents(try ExtentCount.of(try in_record.to_int()))
      ["chain", width] => :chain(try Width.of(try width.to_int()))
      else => none
    }
  }
}
