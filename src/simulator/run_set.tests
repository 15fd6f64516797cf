const slots = 40
const slot_blocks = 8

type Slot = Int where 0 <= it < slots
type Length = Int where 1 <= it <= slot_blocks
type Block = Int where 0 <= it <= slots * slot_blocks

// It removes the run that's in its slot, or else adds one there. Then it searches.
data Step { slot: Slot, length: Length, wanted: Length, block: Block }

test "a set agrees with a plain list" (order: Order, steps: List<Step>) {
  var set = RunSet(order), runs = List<Run>()
  for step in steps {
    start = step.slot * slot_blocks
    if runs.find_where(run => run.start == start) is some(at) {
      set.remove(runs.remove(at))
    } else {
      set.add(Run { start, count: step.length })
      runs.push(Run { start, count: step.length })
    }

    runs.sort_by(run => run.start)
    if order == :by_length { runs.sort_by(run => run.count) }
    fitting = runs.filter(run => run.count >= step.wanted)
    expect set.first_fitting(step.wanted) == fitting.first()
    expect set.first_longest() == runs.min_by(run => -run.count)
    if order == :by_start {
      expect set.next_fitting(step.wanted, step.block)
        == fitting.first_where(run => run.start >= step.block)

      expect set.last_up_to(step.block) == runs.last_where(run => run.start <= step.block)
    }
  }
}

fn depth(tree: Tree) -> Int {
  node = tree else return 0
  1 + max(depth(node.left), depth(node.right))
}

test "runs that are added in order leave the tree shallow" {
  var set = RunSet(each(Order.all))
  for at in 0..4096 { set.add(Run { start: 2 * at, count: 1 }) }
  expect depth(set.root) <= 40
}
