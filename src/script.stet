// A series of file calls, in the form that a report cites and `deduce repeat` reads:
//
//   format; append a 512; 3 times append b 512, append a 512; read a 1536 1
import ./calls { Call, parse_size }

pub type Calls = List<Call> where it.size > 0
pub data Step { calls: Calls, times: Size = 1 }
pub data Script { steps: List<Step> }

// A group counts each of its calls at every turn.
pub spec fn call_count(steps: [Step]) -> Int { steps.sum(step => step.times * step.calls.size) }

pub fn Script.of(calls: [Call]) -> Script {
  claim call_count(result.steps) == calls.size

  Script { steps: calls.map(call => Step { calls: [call] }) }
}

pub fn Script.each_call<E>(self, visit: fn(Call) fails E) {
  for step in @steps {
    for _ in 0..step.times {
      for call in step.calls { visit(call) }
    }
  }
}

pub fn Script.first_call(self) -> Call? {
  step = try @steps.first_where(step => step.times > 0)
  step.calls[0]
}

pub fn Script.calls(self) -> List<Call> {
  var calls = List<Call>()
  @each_call(call => calls.push(call))
  calls
}

// Keeps the first `limit` calls. A group that's cut keeps its whole turns, and the calls that fit
// from its next turn become steps of their own.
pub fn Script.cut_to(self, limit: Int) -> Script {
  require limit >= 0
  claim call_count(result.steps) == min(call_count(@steps), limit)
  claim if call_count(@steps) <= limit { result == self }

  var steps = List<Step>(), left = limit
  for done, step in @steps {
    invariant steps == @steps[..done] and 0 <= left == limit - call_count(steps)

    turns = left / step.calls.size
    if turns < step.times {
      if turns > 0 { steps.push(Step { ..step, times: turns }) }
      steps.append(Script.of(step.calls[..left % step.calls.size]).steps)
      break
    }

    steps.push(step)
    left -= step.times * step.calls.size
  }

  Script { steps }
}

pub Script is Shown {
  fn text(self) -> Text { @steps.map(step => step_text(step)).join("; ") }
}

fn step_text(step: Step) -> Text {
  calls = step.calls.map(call => "{call}").join(", ")
  if step.times == 1 { calls } else { "{step.times} times {calls}" }
}

pub Script is FromText {
  misfit = "must be calls with ; between them: format, append F BYTES, read F OFFSET BYTES or remove F, where F is a to z"

  fn read(text: Str) -> Script? {
    var steps = List<Step>()
    for part in text.split(';') {
      if not part.is_blank() { steps.push(try parse_step(part)) }
    }

    Script { steps }
  }
}

fn parse_step(text: Str) -> Step? {
  (before, after) = text.cut_text(" times ")
  times = if after is none { 1 } else { try parse_size(before.trim()) }
  var calls = List<Call>()
  for part in (after else before).split(',') { calls.push(try Call.parse(part.words().list())) }
  Step { calls, times }
}
