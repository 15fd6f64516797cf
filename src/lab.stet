// Runs experiments on the sealed system, within a budget of calls.
import ./calls { Call, Observation, Volume }

pub type Lab {
  pub readonly budget: Size?,
  pub readonly calls_made: Int = 0,
  pub readonly sectors_seen: Int = 0,
  history: List<Observation> = [],  // The calls that made the volume what it is now.
}
  claim if @budget is some(limit) { @calls_made <= limit }

pub fn Lab.new(budget: Size?) -> Lab { Lab { budget } }

// Returns what each call does, as far as the first that's refused. If the budget can't cover all of
// the calls, it makes none of them, and returns none.
//
// An experiment begins with `format`, so it doesn't depend on the ones before. But if those have
// left the volume just as its first calls would, this reuses what they saw, and makes only the
// rest.
pub fn Lab.run(edit self, calls: [Call]) -> List<Observation>? {
  require calls.first() == :format
  claim @budget == old @budget
  claim @calls_made == old @calls_made + Volume.perform.calls.size
  claim if result is none { @budget is not none and Volume.perform never called }

  reused = if @leads_to(calls) { @history.size } else { 0 }
  if @budget is some(limit) and calls.size - reused > limit - @calls_made { return none }

  @history.truncate(reused)
  var observations = copy @history
  for call in calls[reused..] {
    observation = Observation { call, outcome: Volume.perform(call) }
    @calls_made += 1
    @sectors_seen += observation.outcome.traffic.sector_count()
    observations.push(observation)
    if observation.outcome.refusal is not none { break }
    if call is not :read(_, _, _) { @history.push(observation) }
  }

  observations
}

fn Lab.leads_to(self, calls: [Call]) -> Bool {
  @history.size <= calls.size and @history.map(past => past.call) == calls[..@history.size]
}
