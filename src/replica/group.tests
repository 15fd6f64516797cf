import random
import /src/calls { Observation, Refusal }
import /src/layout { BlockSize, Mapping }
import /src/samples { TinyVolume, random_call, record }
import /src/script { Script }

// Makes each call on both, with a `format` after any that's refused, and returns the refusals.
fn compare(layout: Layout, volume: Mebibytes, calls: [Call]) -> List<Refusal> {
  trace = record(layout, volume, calls + [:format])
  predicted = predict(layout, volume, trace.map(seen => seen.call))
  expect predicted.size == trace.size
  for at, seen in trace {
    expect "{Observation { call: seen.call, outcome: predicted[at] }}" == "{seen}"
  }

  trace.filter_map(seen => seen.outcome.refusal)
}

fn refusals_of(
  block_size: BlockSize,
  mapping: Mapping,
  volume: Mebibytes,
  text: Str,
) -> List<Refusal> {
  script = Script.read(text) else panic("that's not a script")
  layout = Layout { block_size, inline_limit: 60, mapping, placement: :first_fit }
  compare(layout, volume, script.calls())
}

test "a replica gives the simulator's outcome for any call" (
  layout: Layout,
  volume: TinyVolume,
  calls: List<Call>,
) {
  _ = compare(layout, volume, calls)
}

test "it does so as a volume ages and fills" (seed: Int, volume: TinyVolume) {
  var rng = random.new(seed)
  layout = Layout.from_seed(seed)
  _ = compare(layout, volume, List.filled_by(150, _ => random_call(edit rng, layout.block_size)))
}

test "it does so for a file in hundreds of pieces" {
  mapping: Mapping = each(:pointers(0, 8), :pointers(5, 4), :extents(1), :extents(32), :chain(8))
  size = each(512, 1024)
  text = """
    300 times append a {size}, append b {size}; 3 times append a 700; read a 100000 50000;
    remove b; append c {200 * size}; 150 times append c {size}; read c 1 999999; remove a; remove c
    """

  expect refusals_of(size, mapping, 2, text).is_empty()
}

test "it does so wherever the volume fills, even between two blocks of map" {
  mapping: Mapping = each(:pointers(0, 8), :extents(1), :chain(8))
  refused = [0, 1, 2, 3, 4, 5, 6, 7].flat_map(slack => {
    // File a's next block needs a new block of map, or for pointers two.
    setup = "64 times append a 512, append b 512"
    room = match mapping {
      :pointers(_, _) => 1851
      :extents(_) => 1880
      else => 1850
    }

    refusals_of(512, mapping, 1, "{setup}; append c {(room + slack) * 512}; append a 512")
  })

  expect 2 <= refused.size < 8 and refused.all(refusal => refusal == :volume_full)
}

test "it does so through the third level of pointers, until the file is too large" {
  set_time_limit(120s)
  text = """
    append a 2000000; 9 times append a 20000; read a 2100000 99999; remove a;
    append b {(3 + 64 + 64 * 64 + 64 * 64 * 64) * 512 - 9000}; read b 99999999 9999; append b 9001
    """

  expect refusals_of(512, :pointers(3, 8), 256, text) == [:file_too_large]
}

test "a prediction ends with a refused call, unless format follows" (layout: Layout) {
  outcomes = predict(layout, 1, [:remove('a'), :format, :remove('a'), :append('a', 1), :format])
  expect outcomes.map(outcome => outcome.refusal is not none) == [true, false, true]
}
