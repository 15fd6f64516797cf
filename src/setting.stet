// One value of one of a layout's four hidden settings.
import ./layout {
  BlockSize, ExtentCount, InlineLimit, Layout, Mapping, Placement, PointerCount, max_in_record,
  max_inline_limit,
}

pub table Topic | title: Str {
  block_size    | "Block size"
  inline_limit  | "Inline limit"
  mapping       | "Mapping"
  placement     | "Placement"
}

pub type Setting =
  | block_size(BlockSize)
  | inline_limit(InlineLimit)
  | mapping(Mapping)
  | placement(Placement)

pub fn Setting.topic(self) -> Topic {
  match self {
    :block_size(_) => :block_size
    :inline_limit(_) => :inline_limit
    :mapping(_) => :mapping
    :placement(_) => :placement
  }
}

pub fn setting_of(layout: Layout, topic: Topic) -> Setting {
  claim result.topic() == topic

  match topic {
    :block_size => :block_size(layout.block_size)
    :inline_limit => :inline_limit(layout.inline_limit)
    :mapping => :mapping(layout.mapping)
    :placement => :placement(layout.placement)
  }
}

// Returns the block size, if it's the only one that's open.
pub fn exact_block_size(open: [Setting]) -> BlockSize? {
  if open is [:block_size(size)] { size } else { none }
}

// The topic's settings, in the order that a report lists them.
pub fn Topic.settings(self) -> List<Setting> {
  claim every setting: Setting { result.has(setting) == (setting.topic() == self) }
  claim every setting in result { result.count(other => other == setting) == 1 }

  match self {
    :block_size => all_block_sizes()
    :inline_limit => all_inline_limits()
    :mapping => all_mappings()
    :placement => all_placements()
  }
}

fn all_block_sizes() -> List<Setting> {
  claim every size: BlockSize { result.has(:block_size(size)) }

  layout.block_sizes.map(size => Setting.block_size(size))
}

fn all_inline_limits() -> List<Setting> {
  claim every limit: InlineLimit { result.has(:inline_limit(limit)) }

  List.filled_by(max_inline_limit + 1, limit => Setting.inline_limit(limit))
}

fn all_mappings() -> List<Setting> {
  claim every mapping: Mapping { result.has(:mapping(mapping)) }

  narrow = List.filled_by(max_in_record + 1, direct => Setting.mapping(:pointers(direct, 4)))
  wide = List.filled_by(max_in_record + 1, direct => Setting.mapping(:pointers(direct, 8)))
  extents = List.filled_by(max_in_record, at => Setting.mapping(:extents(at + 1)))
  prove every direct: PointerCount {
    narrow[direct] == :mapping(:pointers(direct, 4))
      and wide[direct] == :mapping(:pointers(direct, 8))
  }

  prove every in_record: ExtentCount { extents[in_record - 1] == :mapping(:extents(in_record)) }
  narrow + wide + extents + [:mapping(:chain(4)), :mapping(:chain(8))]
}

fn all_placements() -> List<Setting> {
  claim every placement: Placement { result.has(:placement(placement)) }

  Placement.all.map(placement => Setting.placement(placement))
}

test "no setting is listed twice" {
  expect Topic.all.map(topic => topic.settings().size) == [8, 497, 2 * 33 + 32 + 2, 4]
}
