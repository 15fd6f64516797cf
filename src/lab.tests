import ./layout { Layout }
import ./samples { on_new_volume }
import ./simulator/file_system { FileSystem }

// There are few of these, so that experiments often begin alike.
table Move | call: Call {
  grow_a   | :append('a', 3000)
  grow_b   | :append('b', 70_000)
  overfill | :append('a', 1 << 20)
  look     | :read('a', 2000, 1)
  drop_b   | :remove('b')
  wipe     | :format
}

type Moves = List<Move> where it.size <= 4

test "an experiment sees what it would on a new volume, whatever ran before" (
  layout: Layout,
  experiments: List<Moves>,
) with Volume = FileSystem(layout, 1) {
  var lab = Lab(none)
  for moves in experiments {
    var calls: List<Call> = [:format]
    calls += moves.map(move => move.call)
    expect lab.run(calls) == on_new_volume(layout, 1, calls)
  }
}

test "only the calls that are made count against the budget"
    with Volume = FileSystem(Layout.from_seed(1), 1) {
  var lab = Lab(5)
  expect lab.run([:format, :append('a', 9), :read('a', 0, 1)]) is not none
  expect lab.run([:format, :append('a', 9), :read('a', 1, 1)]) is not none
  expect lab.calls_made == 4

  expect lab.run([:format, :append('a', 8)]) is none
  expect lab.run([:format, :append('a', 9), :remove('a')]) is not none
  expect lab.calls_made == 5 and Volume.perform.calls.size == 5
}
