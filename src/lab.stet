// Runs experiments on the sealed system, within a budget of calls.
import ./calls { Call, Observation, Volume }
import ./transcript {
  follows, is_backed_by, one_more_is_backed, setup, stays_backed, transcript_of,
}

pub type Lab {
  pub readonly budget: Size?,
  pub readonly calls_made: Int = 0,
  pub readonly sectors_seen: Int = 0,
  history: List<Observation> = [],  // The calls that made the volume what it is now.
  pub readonly transcript: ProofOnly<List<Observation>> = proof_only([]),
}
  claim if @budget is some(limit) { @calls_made <= limit }

  // What's kept for reuse really happened, and the volume hasn't changed since.
  claim is_backed_by(@history, @transcript)
  claim @history.is_empty() or setup(@history) == setup(@transcript)
  claim every past in @history { past.outcome.refusal is none }

pub fn Lab.new(budget: Size?) -> Lab { Lab { budget } }

// Returns what each call does, as far as the first that's refused. If the budget can't cover all of
// the calls, it makes none of them, and returns none.
//
// An experiment begins with `format`, so it doesn't depend on the ones before. But if those have
// left the volume just as its first calls would, this reuses what they saw, and makes only the
// rest.
pub fn Lab.run(edit self, calls: [Call]) -> List<Observation>? {
  require calls.first() == :format
  claim @budget == old @budget
  claim @calls_made == old @calls_made + Volume.perform.calls.size
  claim if old @budget is some(limit) { Volume.perform.calls.size <= limit - old @calls_made }
  claim if result is none { @budget is not none and Volume.perform never called }
  claim @transcript == old @transcript + transcript_of(Volume.perform.calls)

  // Reused or not, all that it returns is what the volume answered to these calls.
  claim if result is some(seen) { follows(seen, calls) and is_backed_by(seen, @transcript) }

  reused = if @leads_to(calls) { @history.size } else { 0 }
  if @budget is some(limit) and calls.size - reused > limit - @calls_made { return none }

  @history.truncate(reused)
  var observations = copy @history
  for done, call in calls[reused..] {
    invariant @transcript == old @transcript + transcript_of(Volume.perform.calls)
    invariant observations.size == reused + done
    invariant every at in 0..observations.size { observations[at].call == calls[at] }
    invariant every past in observations { past.outcome.refusal is none }
    invariant every past in @history { past.outcome.refusal is none }
    invariant is_backed_by(observations, @transcript) and is_backed_by(@history, @transcript)
    invariant if observations.is_empty() {
      @history.is_empty()
    } else {
      setup(observations) == setup(@transcript) and setup(@history) == setup(@transcript)
    }

    observation = Observation { call, outcome: Volume.perform(call) }
    proof {
      one_more_is_backed(observations, @transcript, observation)
      one_more_is_backed(@history, @transcript, observation)
      stays_backed(@history, @transcript, [observation])
    }

    @transcript = proof_only(@transcript + [observation])
    @calls_made += 1
    @sectors_seen += observation.outcome.traffic.sector_count()
    observations.push(observation)
    if observation.outcome.refusal is not none { break }
    if call is not :read(_, _, _) { @history.push(observation) }
  }

  observations
}

fn Lab.leads_to(self, calls: [Call]) -> Bool {
  @history.size <= calls.size and @history.map(past => past.call) == calls[..@history.size]
}
