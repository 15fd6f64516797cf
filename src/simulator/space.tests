const blocks = 24

type Wanted = Int where 1 <= it <= 8
type Action = allocate(Wanted) | release(u8)

// A plain version, which keeps a flag for each block.
type Bitmap { is_used: List<Bool>, cursor: Int = 0 }

fn Bitmap.holes(self, from: Int) -> List<Run> {
  var holes = List<Run>()
  for block in from..blocks {
    if @is_used[block] { continue }
    if block == from or @is_used[block - 1] { holes.push(Run { start: block, count: 0 }) }
    holes[holes.size - 1].count += 1
  }

  holes
}

fn Bitmap.choose(self, placement: Placement, wanted: Int) -> Run? {
  var best: Run? = none
  for hole in if placement == :next_fit { @holes(@cursor) + @holes(0) } else { @holes(0) } {
    if hole.count < wanted { continue }
    is_better = if best is some(other) {
      (placement == :best_fit and hole.count < other.count)
        or (placement == :worst_fit and hole.count > other.count)
    } else {
      true
    }

    if is_better { best = hole }
  }

  if best is some(hole) { return Run { start: hole.start, count: wanted } }
  for hole in @holes(0) {
    if hole.count > (best?.count else 0) { best = hole }
  }

  best
}

// Lists a set's runs in its order, by emptying a copy.
fn free_runs(take set: RunSet) -> List<Run> {
  var runs = List<Run>()
  while set.first_fitting(1) is some(run) {
    runs.push(run)
    set.remove(run)
  }

  runs
}

test "free space agrees with a plain bitmap" (placement: Placement, actions: List<Action>) {
  var space = Space.new(placement, blocks), held = List<Run>()
  var bitmap = Bitmap { is_used: List.filled(blocks, false) }
  for action in actions {
    match action {
      :allocate(wanted) => {
        allocated = space.allocate(wanted)
        expect allocated == bitmap.choose(placement, wanted)
        if allocated is some(run) {
          bitmap.is_used[run.start..run.end()].fill(true)
          bitmap.cursor = run.end()
          held.push(run)
        }
      }
      :release(choice) => if not held.is_empty() {
        run = held.remove(Int(choice) % held.size)
        space.release(run)
        bitmap.is_used[run.start..run.end()].fill(false)
      }
    }

    expect free_runs(space.by_start) == bitmap.holes(0)
    expect free_runs(space.by_length) == bitmap.holes(0).sorted_by(hole => hole.count)
  }
}

// Leaves holes of 2, 1 and 3 blocks, with the cursor at the end of the last, and allocates a block.
fn start_among_holes(placement: Placement) -> Int? {
  var space = Space.new(placement, 10), runs = List<Run>()
  for wanted in [2, 1, 1, 1, 3] { runs.push(try space.allocate(wanted)) }
  for at in [0, 2, 4] { space.release(runs[at]) }
  space.allocate(1)?.start
}

test start_among_holes {
  :first_fit => 0
  :best_fit  => 3
  :worst_fit => 5
  :next_fit  => 8
}
