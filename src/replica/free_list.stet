// Predicts where a placement policy puts new blocks. A trace is tried on thousands of layouts, and
// for the few holes that most traces leave, a plain list is quicker than the simulator's trees.
// It's slower with very many holes, since taking or freeing blocks may go through them all.
import /src/calls { Refusal }
import /src/layout { Placement }

// The blocks `start..end`.
pub data Span { start: Int, end: Int }

pub fn Span.size(self) -> Int { @end - @start }

pub type FreeList {
  placement: Placement,
  holes: List<Span>,  // These are in order, and no two of them touch.
  cursor: Int = 0,    // The end of the latest allocation, where next fit resumes.
}

pub fn FreeList.new(placement: Placement, blocks: Int) -> FreeList {
  FreeList { placement, holes: [Span { start: 0, end: blocks }] }
}

// If no hole is as long as `wanted`, this returns the longest, and the caller asks for the rest.
pub fn FreeList.allocate(edit self, wanted: Int) -> Span {
  (at, start) = @choose(wanted) else fail Refusal.volume_full
  hole = @holes[at]
  end = min(start + wanted, hole.end)
  if end < hole.end { @holes[at].start = end } else { _ = @holes.remove(at) }
  if start > hole.start { @holes.insert(at, Span { start: hole.start, end: start }) }
  @cursor = end
  Span { start, end }
}

// Returns the position of the hole to use, and the block in it to start from.
fn FreeList.choose(self, wanted: Int) -> (Int, Int)? {
  if @placement == :next_fit
      and @holes.find_where(hole => hole.end - max(hole.start, @cursor) >= wanted) is some(ahead) {
    return (ahead, max(@holes[ahead].start, @cursor))
  }

  preferred = match @placement {
    :first_fit | :next_fit => @holes.find_where(hole => hole.size() >= wanted)
    :best_fit => @smallest_fitting(wanted)
    :worst_fit => none
  }

  at = try (preferred else @holes.find_max_by(hole => hole.size()))
  (at, @holes[at].start)
}

fn FreeList.smallest_fitting(self, wanted: Int) -> Int? {
  at = try @holes.find_min_by(hole => (hole.size() < wanted, hole.size()))
  if @holes[at].size() >= wanted { at } else { none }
}

pub fn FreeList.release(edit self, freed: Span) {
  at = @holes.partition_point(hole => hole.start < freed.start)
  var joined = freed
  if @holes.get(at)?.start == freed.end { joined.end = @holes.remove(at).end }
  if at > 0 and @holes[at - 1].end == freed.start {
    @holes[at - 1].end = joined.end
  } else {
    @holes.insert(at, joined)
  }
}
