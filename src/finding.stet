// What the evidence says about one hidden setting. This alone decides what a report leaves open, so
// a poor choice of experiments can make a finding vague, but can't make it wrong.
import ./calls { Observation }
import ./question { Answer, Question }
import ./setting { Setting, Topic }
import ./transcript { follows }

pub type Experiment {
  pub readonly number: Int,
  pub readonly question: Question,
  pub readonly witnesses: List<Observation>,
  // This is none if a call was refused, which is then the only witness.
  pub readonly answer: Answer?,
  // What the calls of the question's experiment did, as far as the first that was refused.
  pub readonly seen: ProofOnly<List<Observation>>,
}
  claim follows(@seen, @question.experiment().calls())

  // The answer is read from the witnesses alone, and they're among the calls that were seen.
  claim every witness in @witnesses { @seen.has(witness) }
  claim (@answer is none) == @witnesses.any(witness => witness.outcome.refusal is not none)
  claim if @answer is some(answer) { answer == @question.answer(@witnesses) }

pub fn Experiment.new(number: Int, question: Question, seen: [Observation]) -> Experiment {
  proved require follows(seen, question.experiment().calls())
  claim result.number == number and result.question == question and result.seen == seen

  last = seen[seen.size - 1]
  if last.outcome.refusal is not none {
    return Experiment { number, question, witnesses: [last], answer: none, seen: proof_only(seen) }
  }

  witnesses = question.witnesses(seen)
  answer = question.answer(witnesses)
  Experiment { number, question, witnesses, answer, seen: proof_only(seen) }
}

pub fn Experiment.rules_out(self, setting: Setting) -> Bool {
  // The claims below use this, so a slip here would change them too.
  claim if @answer is none or setting.topic() != @question.topic() {
    not result
  } else {
    result == (@question.predict(setting) != @answer)
  }

  @answer is some(answer) and @question.predict(setting) is some(predicted) and predicted != answer
}

pub type Finding {
  pub readonly topic: Topic,
  pub readonly evidence: List<Experiment> = [],
  pub readonly open: List<Setting>,
}
  // A setting is open unless a cited experiment rules it out.
  claim every setting: Setting {
    @open.has(setting)
      == (setting.topic() == @topic and not @evidence.any(cited => cited.rules_out(setting)))
  }

  // No setting is listed twice, which would keep it from being exact.
  claim every setting in @open { @open.count(other => other == setting) == 1 }

  // No experiment is cited twice.
  claim every later in 0..@evidence.size {
    every earlier in 0..later { @evidence[earlier].question != @evidence[later].question }
  }

pub fn Finding.new(topic: Topic) -> Finding { Finding { topic, open: topic.settings() } }

pub fn Finding.add(edit self, take experiment: Experiment) {
  proved require every cited in @evidence { cited.question != experiment.question }
  claim @topic == old @topic and @evidence == old @evidence + [old experiment]

  @open.retain(setting => not experiment.rules_out(setting))
  @evidence.push(experiment)
}

// Returns the setting, if only one is open.
pub fn Finding.exact(self) -> Setting? {
  claim (result is not none) == (@open.size == 1)
  claim if result is some(found) { @open == [found] }

  // No rival of an exact setting fits the evidence.
  claim every rival: Setting {
    if result is some(found) and rival != found and rival.topic() == @topic {
      @evidence.any(cited => cited.rules_out(rival))
    }
  }

  [only] = @open else return none
  only
}

// Returns the answer that every open setting gives, if they agree. There's then no need to ask.
pub fn Finding.foregone_answer(self, question: Question) -> Answer? {
  claim every cited in @evidence {
    if cited.question == question and question.topic() == @topic and cited.answer is not none {
      @open.is_empty() or result is not none
    }
  }

  answer = try question.predict(try @open.first())
  if @open.all(setting => question.predict(setting) == answer) { answer } else { none }
}

// Returns whether the volume has already refused an experiment that needs no more room.
pub fn Finding.has_no_room_for(self, question: Question) -> Bool {
  claim every cited in @evidence {
    if cited.question == question and cited.answer is none { result }
  }

  @evidence.any(cited => cited.answer is none and question.needs_the_room_of(cited.question))
}

// If a system answers as its setting predicts, that setting stays open, and no other is called
// exact.
pub proof fn the_truth_is_kept(finding: Finding, hidden: Setting) {
  require hidden.topic() == finding.topic
  require every cited in finding.evidence {
    cited.answer is none or cited.answer == cited.question.predict(hidden)
  }

  claim finding.open.has(hidden)
  claim finding.exact() is none or finding.exact() == hidden
}
