// What the tests share: ranges to draw from, generated calls, and runs on the simulator.
import random { Rng }
import ./calls { Call, FileName, Observation, Volume }
import ./candidates { Candidates }
import ./layout { BlockSize, Layout, Mebibytes, max_inline_limit }
import ./replica/replica { Shape }
import ./simulator/file_system { FileSystem }

// Generated calls soon fill a tiny volume, and a small one refuses the longer experiments.
pub type TinyVolume = Int where 1 <= it <= 3
pub type SmallVolume = Int where 1 <= it <= 8

pub type FewCalls = Int where 0 <= it <= 8
pub type ProbeBudget = Int where 0 <= it <= 120

const names: List<FileName> = ['a', 'b', 'c', 'z']

// Sizes lean toward the places where behavior changes: a record's room, and a block's end.
fn random_size(edit rng: Rng, block_size: BlockSize) -> Size {
  match rng.below(10) {
    0 => rng.below(3)
    1 | 2 => rng.below(max_inline_limit + 2)
    3 | 4 => rng.below(3 * block_size)
    5..=8 => rng.between(1, 4) * block_size
    else => rng.below(min(300 * block_size, 600_000))
  }
}

pub fn random_call(edit rng: Rng, block_size: BlockSize) -> Call {
  name = names[rng.below(names.size)]
  size = random_size(edit rng, block_size)
  match rng.below(12) {
    0 => :remove(name)
    1 | 2 => :read(name, random_size(edit rng, block_size), size)
    else => :append(name, size)
  }
}

// Makes just these calls on the simulator, as far as the first that's refused.
pub fn on_new_volume(hidden: Layout, volume: Mebibytes, calls: [Call]) -> List<Observation> {
  var seen = List<Observation>()
  with Volume = FileSystem(hidden, volume) {
    for call in calls {
      seen.push(Observation { call, outcome: Volume.perform(call) })
      if seen[seen.size - 1].outcome.refusal is not none { break }
    }
  }

  seen
}

// Makes the calls on the simulator after a `format`, with another `format` after each refusal.
pub fn record(hidden: Layout, volume: Mebibytes, calls: [Call]) -> List<Observation> {
  var trace = List<Observation>()
  with Volume = FileSystem(hidden, volume) {
    for call in calls {
      if trace.is_empty() or trace[trace.size - 1].outcome.refusal is not none {
        if call is not :format {
          trace.push(Observation { call: :format, outcome: Volume.perform(:format) })
        }
      }

      trace.push(Observation { call, outcome: Volume.perform(call) })
    }
  }

  trace
}

pub fn random_trace(
  edit rng: Rng,
  hidden: Layout,
  volume: Mebibytes,
  calls: Size,
) -> List<Observation> {
  record(hidden, volume, List.filled_by(calls, _ => random_call(edit rng, hidden.block_size)))
}

// Returns how many of the trace's calls the simulator gives the same outcome, before it differs.
pub fn fitting_calls(layout: Layout, volume: Mebibytes, trace: [Observation]) -> Size {
  with Volume = FileSystem(layout, volume) {
    trace.find_where(seen => Volume.perform(seen.call) != seen.outcome) else trace.size
  }
}

pub fn candidates_after(volume: Mebibytes, trace: [Observation]) -> Candidates {
  var candidates = Candidates(volume)
  for seen in trace { candidates.narrow(seen) }
  candidates
}

pub fn expect_kept(candidates: Candidates, hidden: Layout) {
  expect candidates.shapes().has(Shape.of(hidden)) and candidates.limits.has(hidden.inline_limit)
}
