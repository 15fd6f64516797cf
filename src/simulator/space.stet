// The volume's free blocks, and the policies that hand them out. They're kept in memory, as if
// they had been found at mount, so using them causes no traffic.
import /src/layout { Placement }
import ./run_set { RunSet }

pub data Run { start: Int, count: Int }

pub fn Run.end(self) -> Int { @start + @count }

// The file system copies this before each call, in case that's refused, so a copy has to be cheap.
pub type Space {
  placement: Placement,
  // Both of these hold all the free runs, and no two of those touch.
  by_start: RunSet = RunSet(:by_start),
  by_length: RunSet = RunSet(:by_length),
  cursor: Int = 0,  // The end of the latest allocation, where next fit resumes.
}

pub fn Space.new(placement: Placement, blocks: Int) -> Space {
  require blocks > 0

  var space = Space { placement }
  space.add(Run { start: 0, count: blocks })
  space
}

// Allocates one run of blocks, or returns none if the volume is full. If no free run is as long as
// `wanted`, this returns the longest one, and the caller asks again for the rest.
pub fn Space.allocate(edit self, wanted: Int) -> Run? {
  require wanted > 0

  chosen = try (@preferred_run(wanted) else @by_start.first_longest())
  taken = Run { start: chosen.start, count: min(chosen.count, wanted) }
  @carve(taken)
  @cursor = taken.end()
  taken
}

fn Space.preferred_run(self, wanted: Int) -> Run? {
  match @placement {
    :first_fit => @by_start.first_fitting(wanted)
    :best_fit => @by_length.first_fitting(wanted)
    :worst_fit => @by_start.first_longest()
    :next_fit => {
      if @by_start.last_up_to(@cursor) is some(around) and around.end() - @cursor >= wanted {
        return Run { start: @cursor, count: around.end() - @cursor }
      }

      @by_start.next_fitting(wanted, @cursor) else @by_start.first_fitting(wanted)
    }
  }
}

// Takes blocks out of the free run that holds them.
fn Space.carve(edit self, taken: Run) {
  around = @by_start.last_up_to(taken.start) else panic("only free blocks are taken")
  @remove(around)
  before = Run { start: around.start, count: taken.start - around.start }
  after = Run { start: taken.end(), count: around.end() - taken.end() }
  if before.count > 0 { @add(before) }
  if after.count > 0 { @add(after) }
}

// Frees the blocks, and joins them to any free runs that they touch.
pub fn Space.release(edit self, released: Run) {
  var start = released.start, end = released.end()
  if @by_start.last_up_to(end - 1) is some(before) and before.end() >= start {
    if before.end() > start { panic("a block was released twice") }
    @remove(before)
    start = before.start
  }

  if @by_start.last_up_to(end) is some(after) and after.start == end {
    @remove(after)
    end = after.end()
  }

  @add(Run { start, count: end - start })
}

fn Space.add(edit self, run: Run) {
  @by_start.add(run)
  @by_length.add(run)
}

fn Space.remove(edit self, run: Run) {
  @by_start.remove(run)
  @by_length.remove(run)
}

// Adds a block to a list of runs, by making the last one longer if it can.
pub fn push_block(edit runs: List<Run>, block: Int) {
  if edit runs.last() is some(last) and last.end() == block {
    last.count += 1
  } else {
    runs.push(Run { start: block, count: 1 })
  }
}
