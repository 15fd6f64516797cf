// Predicts the outcome of a call for several layouts at once, or for just one. Every prediction is
// made here, so the tests that compare one layout with the simulator cover `explain` too.
import /src/calls { Call, Outcome }
import /src/layout { InlineLimit, Layout, Mebibytes }
import ./records { Records }
import ./replica { Replica, Shape }

// Replicas that get the same calls with the same inline limit, and so can share their records.
pub type ReplicaGroup { pub readonly records: Records, pub readonly replicas: List<Replica> }

pub fn ReplicaGroup.new(shapes: [Shape], volume: Mebibytes) -> ReplicaGroup {
  ReplicaGroup { records: Records(), replicas: shapes.map(shape => Replica(shape, volume)) }
}

// Makes the call, and keeps the replicas whose outcome `is_kept` accepts. It's asked just once if
// the call gets no further than the records. A refused call isn't undone, so only `format` may
// follow it.
pub fn ReplicaGroup.perform(
  edit self,
  call: Call,
  inline_limit: InlineLimit,
  is_kept: fn(take Outcome) -> Bool,
) {
  claim every replica in @replicas {
    any was in old @replicas { was.shape == replica.shape }
  }

  var kept = 0
  match @records.begin(call, inline_limit) {
    :done(outcome) => if is_kept(outcome) { kept = @replicas.size }
    :needs(work) => for at in 0..@replicas.size {
      if not is_kept(@replicas[at].finish(work)) { continue }
      @replicas.swap(kept, at)
      kept += 1
    }
  }

  @replicas.truncate(kept)
}

pub fn ReplicaGroup.clear(edit self) { @replicas.clear() }

// Returns the outcomes of the calls on a blank volume. It stops after a refused call, unless the
// next is `format`.
pub fn predict(layout: Layout, volume: Mebibytes, calls: [Call]) -> List<Outcome> {
  var group = ReplicaGroup([Shape.of(layout)], volume), outcomes = List<Outcome>()
  for call in calls {
    if outcomes.last()?.refusal is not none and call is not :format { break }
    group.perform(call, layout.inline_limit, outcome => {
      outcomes.push(outcome)
      true
    })
  }

  outcomes
}
