// These tests ask the simulator which layouts fit.
import random
import ./calls { Call }
import ./samples {
  FewCalls, TinyVolume, candidates_after, expect_kept, fitting_calls, random_trace, record,
}

// Tries every shape with each of `limits`, and every limit with the hidden shape, after each call.
fn expect_as_simulated(
  hidden: Layout,
  volume: Mebibytes,
  trace: [Observation],
  limits: [InlineLimit],
) {
  var candidates = Candidates(volume)
  rivals = candidates.shapes().flat_map(shape => limits.map(limit => shape.with_limit(limit)))
    + candidates.limits.map(inline_limit => Layout { ..hidden, inline_limit })

  lasted = rivals.map(rival => fitting_calls(rival, volume, trace))
  for done, seen in trace {
    candidates.narrow(seen)
    shapes = Set.of(candidates.shapes())
    for at, rival in rivals {
      is_kept = shapes.has(Shape.of(rival)) and candidates.limits.has(rival.inline_limit)
      expect (rival, is_kept) == (rival, lasted[at] > done)
    }
  }
}

test "at first, every layout is a candidate, once" {
  candidates = Candidates(1)
  expect candidates.count() == 1_590_400 and Set.of(candidates.shapes()).size == 3200
  for topic in Topic.all { expect candidates.values(topic) == topic.settings() }
}

test "the candidates are the layouts that give a true trace" (
  seed: Int,
  volume: TinyVolume,
  calls: FewCalls,
  other_limit: InlineLimit,
) {
  set_time_limit(120s)
  var rng = random.new(seed)
  hidden = Layout.from_seed(seed)
  trace = random_trace(edit rng, hidden, volume, calls)
  expect_as_simulated(hidden, volume, trace, [hidden.inline_limit, other_limit])
}

test "they're the layouts that give a trace that's spliced from two systems" (
  seed: Int,
  other: Layout,
) {
  set_time_limit(120s)
  var rng = random.new(seed)
  hidden = Layout.from_seed(seed)
  trace = random_trace(edit rng, hidden, 1, 2) + random_trace(edit rng, other, 1, 3)
  expect_as_simulated(hidden, 1, trace, [hidden.inline_limit, other.inline_limit])
}

test "a small file that a full volume refuses has left its record, and an empty append shows nothing" {
  hidden = Layout {
    block_size: 65_536,
    inline_limit: 60,
    mapping: :extents(1),
    placement: :best_fit,
  }

  calls: List<Call> = [
    :append('a', 15 << 16),
    :append('a', 0),
    :append('b', 0),
    :append('b', 60),
    :append('b', 1),
  ]

  trace = record(hidden, 1, calls)
  expect trace.last()?.outcome.refusal == :volume_full
  expect_as_simulated(hidden, 1, trace, [0, 59, 60, 61])
}

test "a long trace keeps the hidden layout" (seed: Int, volume: TinyVolume) {
  var rng = random.new(seed)
  hidden = Layout.from_seed(seed)
  expect_kept(candidates_after(volume, random_trace(edit rng, hidden, volume, 60)), hidden)
}
