// What it means for evidence to be real. A transcript lists every call that a volume was given, in
// order, with what came of it. Only proofs keep one.
import ./calls { Call, Observation, Outcome, Volume }
import ./traffic { Traffic }

pub spec fn transcript_of(made: [CallOf<Volume.perform>]) -> [Observation] {
  made.map(call => Observation {
    call: call.args.call,
    outcome: call.result else Outcome { traffic: Traffic() },
  })
}

// The calls that made the volume what it is: the last `format` and the changes since. A read
// changes nothing, and nor does a call that's refused.
pub spec fn setup(transcript: [Observation]) -> [Call] {
  last = transcript.last() else return []
  earlier = setup(transcript[..transcript.size - 1])
  if last.outcome.refusal is not none or last.call is :read(_, _, _) { return earlier }
  if last.call is :format { [last.call] } else { earlier + [last.call] }
}

// The volume gave this outcome to this call, at a time when it had this setup. A `format` doesn't
// depend on what was there.
pub spec fn was_observed(transcript: [Observation], wanted: [Call], seen: Observation) -> Bool {
  any at in 0..transcript.size {
    transcript[at] == seen and (seen.call is :format or setup(transcript[..at]) == wanted)
  }
}

// Each call of `seen` really had that outcome, on a volume that was set up just as the calls before
// it in `seen` would leave it.
pub spec fn is_backed_by(seen: [Observation], transcript: [Observation]) -> Bool {
  every at in 0..seen.size { was_observed(transcript, setup(seen[..at]), seen[at]) }
}

// `seen` has these calls, as far as the first that was refused.
pub spec fn follows(seen: [Observation], calls: [Call]) -> Bool {
  0 < seen.size <= calls.size
    and every at in 0..seen.size { seen[at].call == calls[at] }
    and every at in 0..seen.size - 1 { seen[at].outcome.refusal is none }
    and (seen.size == calls.size or seen[seen.size - 1].outcome.refusal is not none)
}

pub proof fn stays_backed(seen: [Observation], transcript: [Observation], more: [Observation]) {
  require is_backed_by(seen, transcript)
  claim is_backed_by(seen, transcript + more)
}

pub proof fn one_more_is_backed(seen: [Observation], transcript: [Observation], next: Observation) {
  require is_backed_by(seen, transcript)
  require next.call is :format or setup(seen) == setup(transcript)
  claim is_backed_by(seen + [next], transcript + [next])
}
