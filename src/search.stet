// Finds where a behavior changes, by doubling and then bisection.

// Returns the first number in `0..limit` at which the behavior has changed, or `limit` if there's
// none. It doubles from `first`, so that small numbers, whose experiments are cheap, come first.
pub fn find_change(limit: Size, first: Size, has_changed: fn(Size) -> Bool) -> Size {
  claim result <= limit

  // The change comes after `low`, and no later than `high`.
  var low = -1, high = limit
  while high - low > 1 {
    doubled = if low < first { first } else { max(2 * low, 1) }
    probe = if doubled < high { doubled } else { (low + high) / 2 }
    if has_changed(probe) { high = probe } else { low = probe }
  }

  high
}
