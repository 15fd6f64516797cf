// An ordered set of runs that don't overlap. A search or a change takes time in the logarithm of
// its size, and a copy takes none to speak of, since it shares its nodes with the original.
//
// It's a treap: a search tree that's also a heap by a hash of each run, which keeps it shallow.
import splitmix
import ./space { Run }

// Runs of the same length go by their starts.
pub type Order = by_start | by_length

pub type RunSet { order: Order, root: Tree = none }

type Tree = Frozen<Node>?

// `longest` is the length of the longest run here or below.
type Node { left: Tree, run: Run, right: Tree, longest: Int }

pub fn RunSet.new(order: Order) -> RunSet { RunSet { order } }

pub fn RunSet.add(edit self, run: Run) { @root = with_run(@root, @order, run) }

pub fn RunSet.remove(edit self, run: Run) { @root = without_run(@root, @order, run) }

// Returns the first run that has at least `wanted` blocks.
pub fn RunSet.first_fitting(self, wanted: Int) -> Run? { find_fitting(@root, wanted, 0) }

// The same, of the runs that start at `block` or later.
pub fn RunSet.next_fitting(self, wanted: Int, block: Int) -> Run? {
  require @order == :by_start

  find_fitting(@root, wanted, block)
}

pub fn RunSet.first_longest(self) -> Run? { @first_fitting(longest(@root)) }

// Returns the last run that starts at `block` or earlier.
pub fn RunSet.last_up_to(self, block: Int) -> Run? {
  require @order == :by_start

  find_up_to(@root, block)
}

fn find_fitting(tree: Tree, wanted: Int, from: Int) -> Run? {
  node = try tree
  if node.longest < wanted { return none }
  if node.run.start >= from {
    if find_fitting(node.left, wanted, from) is some(run) { return run }
    if node.run.count >= wanted { return node.run }
  }

  find_fitting(node.right, wanted, from)
}

fn find_up_to(tree: Tree, block: Int) -> Run? {
  node = try tree
  if node.run.start > block { return find_up_to(node.left, block) }
  find_up_to(node.right, block) else node.run
}

fn with_run(tree: Tree, order: Order, run: Run) -> Tree {
  if tree is some(node) and priority(node.run) > priority(run) {
    return if order.is_before(run, node.run) {
      branch(with_run(node.left, order, run), node.run, node.right)
    } else {
      branch(node.left, node.run, with_run(node.right, order, run))
    }
  }

  (left, right) = split(tree, order, run)
  branch(left, run, right)
}

fn without_run(tree: Tree, order: Order, run: Run) -> Tree {
  node = tree else panic("only a run that's in the set is removed")
  if run == node.run { return join(node.left, node.right) }
  if order.is_before(run, node.run) {
    branch(without_run(node.left, order, run), node.run, node.right)
  } else {
    branch(node.left, node.run, without_run(node.right, order, run))
  }
}

// Returns the runs that come before `run`, and the rest.
fn split(tree: Tree, order: Order, run: Run) -> (Tree, Tree) {
  node = tree else return (none, none)
  if order.is_before(node.run, run) {
    (before, after) = split(node.right, order, run)
    (branch(node.left, node.run, before), after)
  } else {
    (before, after) = split(node.left, order, run)
    (before, branch(after, node.run, node.right))
  }
}

// All the runs of `before` come before those of `after`.
fn join(before: Tree, after: Tree) -> Tree {
  first = before else return after
  second = after else return before
  if priority(first.run) > priority(second.run) {
    branch(first.left, first.run, join(first.right, after))
  } else {
    branch(join(before, second.left), second.run, second.right)
  }
}

fn branch(take left: Tree, run: Run, take right: Tree) -> Tree {
  most = max(run.count, max(longest(left), longest(right)))
  Frozen.of(Node { left, run, right, longest: most })
}

fn longest(tree: Tree) -> Int { tree?.longest else 0 }

fn priority(run: Run) -> u64 { splitmix.mix(u64(run.start)) }

fn Order.is_before(self, first: Run, second: Run) -> Bool {
  match self {
    :by_start => first.start < second.start
    :by_length => (first.count, first.start) < (second.count, second.start)
  }
}
