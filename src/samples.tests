// Generated calls and traces, for the tests that compare predictions with the simulator.
import random { Rng }
import ./calls { Call, FileName, Observation, Volume }
import ./layout { BlockSize, Layout, Mebibytes, max_inline_limit }
import ./simulator/file_system { FileSystem }

const names: List<FileName> = ['a', 'b', 'c', 'z']

// Sizes lean toward the places where behavior changes: a record's room, and a block's end.
fn random_size(edit rng: Rng, block_size: BlockSize) -> Size {
  match rng.below(10) {
    0 => rng.below(3)
    1 | 2 => rng.below(max_inline_limit + 2)
    3 | 4 => rng.below(3 * block_size)
    5..=8 => rng.between(1, 4) * block_size
    else => rng.below(min(300 * block_size, 600_000))
  }
}

pub fn random_call(edit rng: Rng, block_size: BlockSize) -> Call {
  name = names[rng.below(names.size)]
  size = random_size(edit rng, block_size)
  match rng.below(12) {
    0 => :remove(name)
    1 | 2 => :read(name, random_size(edit rng, block_size), size)
    else => :append(name, size)
  }
}

// Makes the calls on the simulator after a `format`, with another `format` after each refusal.
pub fn record(hidden: Layout, volume: Mebibytes, calls: [Call]) -> List<Observation> {
  var trace = List<Observation>()
  with Volume = FileSystem(hidden, volume) {
    for call in calls {
      if trace.is_empty() or trace[trace.size - 1].outcome.refusal is not none {
        if call is not :format {
          trace.push(Observation { call: :format, outcome: Volume.perform(:format) })
        }
      }

      trace.push(Observation { call, outcome: Volume.perform(call) })
    }
  }

  trace
}

pub fn random_trace(
  edit rng: Rng,
  hidden: Layout,
  volume: Mebibytes,
  calls: Size,
) -> List<Observation> {
  record(hidden, volume, List.filled_by(calls, _ => random_call(edit rng, hidden.block_size)))
}

// Returns how many of the trace's calls the simulator gives the same outcome, before it differs.
pub fn fitting_calls(layout: Layout, volume: Mebibytes, trace: [Observation]) -> Size {
  with Volume = FileSystem(layout, volume) {
    trace.find_where(seen => Volume.perform(seen.call) != seen.outcome) else trace.size
  }
}
