// Generated calls, for the tests that compare predictions with the simulator.
import random { Rng }
import ./calls { Call, FileName }
import ./layout { BlockSize, max_inline_limit }

const names: List<FileName> = ['a', 'b', 'c', 'z']

// Sizes lean toward the places where behavior changes: a record's room, and a block's end.
fn random_size(edit rng: Rng, block_size: BlockSize) -> Size {
  match rng.below(10) {
    0 => rng.below(3)
    1 | 2 => rng.below(max_inline_limit + 2)
    3 | 4 => rng.below(3 * block_size)
    5..=8 => rng.between(1, 4) * block_size
    else => rng.below(min(300 * block_size, 600_000))
  }
}

pub fn random_call(edit rng: Rng, block_size: BlockSize) -> Call {
  name = names[rng.below(names.size)]
  size = random_size(edit rng, block_size)
  match rng.below(12) {
    0 => :remove(name)
    1 | 2 => :read(name, random_size(edit rng, block_size), size)
    else => :append(name, size)
  }
}
