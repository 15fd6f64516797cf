// The layouts that fit a trace so far.
//
// An inline limit only decides whether a file stays in its record, and an append's traffic shows
// that whatever the other settings are. So the layouts that fit are every pairing of some shapes
// with some limits, and those limits all lead to the same state. One replica stands for them all.
import ./calls { Observation }
import ./layout { InlineLimit, Layout, Mebibytes, Placement, block_sizes, max_inline_limit }
import ./replica/replica { Replica, Shape }
import ./setting { Setting, Topic }

pub type Candidates {
  pub readonly volume: Mebibytes,
  pub readonly limits: List<InlineLimit>,
  replicas: List<Replica>,
}
  claim @limits.is_empty() == @replicas.is_empty()

pub fn Candidates.new(volume: Mebibytes) -> Candidates {
  var replicas = List<Replica>()
  for block_size in block_sizes {
    for setting in Topic.mapping.settings() {
      :mapping(mapping) = setting else panic("that's not a mapping")
      for placement in Placement.all {
        replicas.push(Replica(Shape { block_size, mapping, placement }, volume))
      }
    }
  }

  limits = List.filled_by(max_inline_limit + 1, limit => InlineLimit(limit))
  Candidates { volume, limits, replicas }
}

// Keeps the layouts that would give this outcome next. Only `format` may follow a refused call.
pub fn Candidates.narrow(edit self, seen: Observation) {
  // Every replica has files of the same sizes, so any can speak for the limits.
  first = @replicas.first() else return
  @limits.retain(limit => first.allows_limit(seen, limit))

  var kept = 0
  if @limits.first() is some(limit) {
    for at in 0..@replicas.size {
      if @replicas[at].predict(seen.call, limit) != seen.outcome { continue }
      @replicas.swap(kept, at)
      kept += 1
    }
  }

  @replicas.truncate(kept)
  if kept == 0 { @limits.clear() }
}

pub fn Candidates.shapes(self) -> List<Shape> { @replicas.map(replica => replica.shape) }

pub fn Candidates.count(self) -> Int { @limits.size * @replicas.size }

// The topic's values that some candidate has, in the order that a report lists them.
pub fn Candidates.values(self, topic: Topic) -> List<Setting> {
  topic.settings().filter(setting => match setting {
    :block_size(size) => @replicas.any(replica => replica.shape.block_size == size)
    :inline_limit(limit) => @limits.has(limit)
    :mapping(mapping) => @replicas.any(replica => replica.shape.mapping == mapping)
    :placement(placement) => @replicas.any(replica => replica.shape.placement == placement)
  })
}
