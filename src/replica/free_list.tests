import random
import /src/simulator/space { Run, Space }

test "a free list places blocks where the simulator does" (placement: Placement, seed: Int) {
  var rng = random.new(seed), held = List<Run>()
  var list = FreeList(placement, 40), space = Space(placement, 40)
  for _ in 0..100 {
    if not held.is_empty() and rng.below(5) < 2 {
      freed = held.remove(rng.below(held.size))
      space.release(freed)
      list.release(Span { start: freed.start, end: freed.end() })
      continue
    }

    wanted = rng.between(1, 6)
    if space.allocate(wanted) is some(run) {
      expect list.allocate(wanted) == Span { start: run.start, end: run.end() }
      held.push(run)
    } else {
      expect list.allocate(wanted) fails :volume_full
    }
  }
}
