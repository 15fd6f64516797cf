// The volume's free blocks, and the policies that hand them out. The list is kept in memory, as if
// it had been rebuilt at mount, so using it causes no traffic.
import /src/layout { Placement }

pub data Run { start: Int, count: Int }

pub fn Run.end(self) -> Int { @start + @count }

pub type Space {
  placement: Placement,
  free: List<Run>,  // These are in order, and no two touch.
  cursor: Int = 0,  // The end of the latest allocation, where next fit resumes.
}

pub fn Space.new(placement: Placement, blocks: Int) -> Space {
  require blocks > 0

  Space { placement, free: [Run { start: 0, count: blocks }] }
}

// Allocates one run of blocks, or returns none if the volume is full. If no free run is as long as
// `wanted`, this returns the longest one, and the caller asks again for the rest.
pub fn Space.allocate(edit self, wanted: Int) -> Run? {
  require wanted > 0

  chosen = try (@fitting_run(wanted) else @free.min_by(run => -run.count))
  taken = Run { start: chosen.start, count: min(chosen.count, wanted) }
  @carve(taken)
  @cursor = taken.end()
  taken
}

fn Space.fitting_run(self, wanted: Int) -> Run? {
  fitting = @free.filter(run => run.count >= wanted)
  match @placement {
    :first_fit => fitting.first()
    :best_fit => fitting.min_by(run => run.count)
    :worst_fit => fitting.min_by(run => -run.count)
    :next_fit => {
      ahead = fitting.first_where(run => run.end() - @cursor >= wanted) else return fitting.first()
      start = max(ahead.start, @cursor)
      Run { start, count: ahead.end() - start }
    }
  }
}

// Takes blocks out of the free run that holds them.
fn Space.carve(edit self, taken: Run) {
  at = @free.partition_point(run => run.end() <= taken.start)
  around = @free.remove(at)
  after = Run { start: taken.end(), count: around.end() - taken.end() }
  before = Run { start: around.start, count: taken.start - around.start }
  if after.count > 0 { @free.insert(at, after) }
  if before.count > 0 { @free.insert(at, before) }
}

pub fn Space.release(edit self, released: Run) {
  at = @free.partition_point(run => run.start < released.start)
  @free.insert(at, released)
  @join_with_next(at)
  if at > 0 { @join_with_next(at - 1) }
}

fn Space.join_with_next(edit self, at: Int) {
  next = @free.get(at + 1) else return
  if @free[at].end() > next.start { panic("a block was released twice") }
  if @free[at].end() == next.start {
    @free[at].count += next.count
    _ = @free.remove(at + 1)
  }
}

// Adds a block to a list of runs, by making the last one longer if it can.
pub fn push_block(edit runs: List<Run>, block: Int) {
  if edit runs.last() is some(last) and last.end() == block {
    last.count += 1
  } else {
    runs.push(Run { start: block, count: 1 })
  }
}
