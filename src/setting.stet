// One value of one of a layout's four hidden settings.
import ./layout { BlockSize, InlineLimit, Layout, Mapping, Placement, max_inline_limit }

pub table Topic | title: Str {
  block_size    | "Block size"
  inline_limit  | "Inline limit"
  mapping       | "Mapping"
  placement     | "Placement"
}

pub type Setting =
  | block_size(BlockSize)
  | inline_limit(InlineLimit)
  | mapping(Mapping)
  | placement(Placement)

pub fn Setting.topic(self) -> Topic {
  match self {
    :block_size(_) => :block_size
    :inline_limit(_) => :inline_limit
    :mapping(_) => :mapping
    :placement(_) => :placement
  }
}

pub fn setting_of(layout: Layout, topic: Topic) -> Setting {
  claim result.topic() == topic

  match topic {
    :block_size => :block_size(layout.block_size)
    :inline_limit => :inline_limit(layout.inline_limit)
    :mapping => :mapping(layout.mapping)
    :placement => :placement(layout.placement)
  }
}

// Returns the block size, if it's the only one that's open.
pub fn exact_block_size(open: [Setting]) -> BlockSize? {
  if open is [:block_size(size)] { size } else { none }
}

// The topic's settings, in the order that a report lists them.
pub fn Topic.settings(self) -> List<Setting> {
  claim every setting: Setting { result.has(setting) == (setting.topic() == self) }
  claim every setting in result { result.count(other => other == setting) == 1 }

  match self {
    :block_size => all_block_sizes()
    :inline_limit => all_inline_limits()
    :mapping => all_mappings()
    :placement => all_placements()
  }
}

fn all_block_sizes() -> List<Setting> {
  claim every size: BlockSize { result.has(:block_size(size)) }

  layout.block_sizes.map(size => Setting.block_size(size))
}

fn all_inline_limits() -> List<Setting> {
  claim every limit: InlineLimit { result.has(:inline_limit(limit)) }

  List.filled_by(max_inline_limit + 1, limit => Setting.inline_limit(limit))
}

fn all_mappings() -> List<Setting> {
  claim every mapping: Mapping { result.has(:mapping(mapping)) }

  layout.all_mappings().map(mapping => Setting.mapping(mapping))
}

fn all_placements() -> List<Setting> {
  claim every placement: Placement { result.has(:placement(placement)) }

  Placement.all.map(placement => Setting.placement(placement))
}

test "each topic has as many settings as README.md gives, and none is listed twice" {
  counts = [8, 497, 2 * 33 + 32 + 2, 4]
  expect Topic.all.map(topic => topic.settings().size) == counts
  expect Topic.all.map(topic => Set.of(topic.settings()).size) == counts
}
