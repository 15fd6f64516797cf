// Finds where a behavior changes, by doubling and then bisection.

// Returns the first number in `0..limit` at which the behavior has changed, or `limit` if there's
// none. It doubles from `first`, so that small numbers, whose experiments are cheap, come first.
pub fn find_change(limit: Size, first: Size, has_changed: fn(Size) -> Bool) -> Size {
  claim result <= limit

  // It saw the behavior on both sides of the change, unless that's at an end of the range.
  claim result == 0 or try_at(result - 1) returned false
  claim result == limit or try_at(result) returned true

  // Nothing that it saw puts the change anywhere else.
  claim every try_at(number) returned is_changed { is_changed == (number >= result) }

  // It tries only numbers in the range, and none of them twice.
  claim before try_at(number) {
    number < limit and every try_at(earlier) returned _ { earlier != number }
  }

  // The change comes after `low`, and no later than `high`.
  var low = -1, high = limit
  while high - low > 1 {
    // Each end is either outside the range, or a number that was tried.
    invariant (low == -1 or try_at(low) returned false)
      and (high == limit or try_at(high) returned true)

    invariant every try_at(number) returned is_changed {
      if is_changed { number >= high } else { number <= low }
    }

    doubled = if low < first { first } else { max(2 * low, 1) }
    probe = if doubled < high { doubled } else { (low + high) / 2 }

    // Every number that was tried is at an end or beyond it, so this one is new.
    prove low < probe < high
    if try_at(probe, has_changed) { high = probe } else { low = probe }
  }

  high
}

// A claim can't name the calls of a closure, so they all go through this.
fn try_at(number: Size, has_changed: fn(Size) -> Bool) -> Bool { has_changed(number) }
