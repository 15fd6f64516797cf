// The layouts that fit a trace so far.
//
// An inline limit only decides whether a file stays in its record, and an append's traffic shows
// that whatever the other settings are. So the layouts that fit are every pairing of some shapes
// with some limits, and those limits all lead to the same state. Each shape needs just one replica,
// in which the lowest limit stands for them all.
import ./calls { Observation }
import ./layout {
  BlockSize, InlineLimit, Layout, Mebibytes, Placement, all_mappings, block_sizes, max_inline_limit,
}
import ./replica/group { ReplicaGroup }
import ./replica/replica { Shape }
import ./setting { Setting, Topic, setting_of }

pub type Candidates {
  pub readonly volume: Mebibytes,
  pub readonly limits: List<InlineLimit>,
  group: ReplicaGroup,
}
  claim @limits.is_empty() == @group.replicas.is_empty()

pub spec fn Candidates.has(self, layout: Layout) -> Bool {
  @limits.has(layout.inline_limit)
    and any replica in @group.replicas { replica.shape == Shape.of(layout) }
}

pub fn Candidates.new(volume: Mebibytes) -> Candidates {
  claim result.volume == volume and result.count() > 0
  claim every layout: Layout { result.has(layout) }

  shapes = all_shapes()
  prove every layout: Layout { shapes.has(Shape.of(layout)) }
  prove shapes.has(Shape { block_size: 512, mapping: :chain(4), placement: :first_fit })
  limits = List.filled_by(max_inline_limit + 1, limit => InlineLimit(limit))
  prove every limit: InlineLimit { limits[limit] == limit }
  Candidates { volume, limits, group: ReplicaGroup(shapes, volume) }
}

fn all_shapes() -> List<Shape> {
  claim every shape: Shape { result.has(shape) }

  mappings = all_mappings()
  var shapes = List<Shape>()
  for sizes_done, block_size in block_sizes {
    for done, mapping in mappings {
      invariant every shape: Shape {
        if block_sizes[..sizes_done].has(shape.block_size)
            or (shape.block_size == block_size and mappings[..done].has(shape.mapping)) {
          shapes.has(shape)
        }
      }

      shapes.append(Placement.all.map(placement => Shape { block_size, mapping, placement }))
    }
  }

  shapes
}

// Keeps the layouts that would give this outcome next. Only `format` may follow a refused call.
pub fn Candidates.narrow(edit self, seen: Observation) {
  claim @volume == old @volume
  claim every layout: Layout {
    if @has(layout) { (old self).has(layout) }
  }

  (least, greatest) = @group.records.limits_allowed(seen)
  @limits.retain(limit => least <= limit <= greatest)
  if @limits.first() is some(limit) {
    @group.perform(seen.call, limit, outcome => outcome == seen.outcome)
  } else {
    @group.clear()
  }

  if @group.replicas.is_empty() { @limits.clear() }
}

pub fn Candidates.shapes(self) -> List<Shape> { @group.replicas.map(replica => replica.shape) }

pub fn Candidates.count(self) -> Int { @limits.size * @group.replicas.size }

// The topic's values that some candidate has, in the order that a report lists them.
pub fn Candidates.values(self, topic: Topic) -> List<Setting> {
  // No candidate's value is left out, and no value is listed without a candidate.
  claim every layout: Layout {
    if @has(layout) { result.has(setting_of(layout, topic)) }
  }

  claim every setting in result {
    any layout: Layout { @has(layout) and setting_of(layout, topic) == setting }
  }

  claim every setting in result { result.count(other => other == setting) == 1 }

  topic.settings().filter(setting => @includes(setting))
}

fn Candidates.includes(self, setting: Setting) -> Bool {
  claim every layout: Layout {
    if @has(layout) and setting_of(layout, setting.topic()) == setting { result }
  }

  claim if result {
    any layout: Layout {
      @has(layout) and setting_of(layout, setting.topic()) == setting
    }
  }

  prove every replica in @group.replicas {
    every limit in @limits { @has(replica.shape.with_limit(limit)) }
  }

  prove every replica in @group.replicas { @has(replica.shape.with_limit(@limits[0])) }
  match setting {
    :block_size(size) => @group.replicas.any(replica => replica.shape.block_size == size)
    :inline_limit(limit) => @limits.has(limit)
    :mapping(mapping) => @group.replicas.any(replica => replica.shape.mapping == mapping)
    :placement(placement) => @group.replicas.any(replica => replica.shape.placement == placement)
  }
}
