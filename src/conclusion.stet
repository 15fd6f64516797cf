// What an investigation ends with, and what's true of every such conclusion.
part of detective

// Only `investigate` can make one.
pub type Conclusion {
  pub readonly findings: List<Finding>,
  // Each of these had an experiment that the budget couldn't cover.
  pub readonly over_budget: List<Topic>,
  pub readonly calls_made: Int,
  pub readonly sectors_seen: Int,
}
  claim has_each_topic(@findings)
  claim has_fitting_questions(@findings)

// There's one finding for each topic, in order.
spec fn has_each_topic(findings: [Finding]) -> Bool {
  findings.size == Topic.all.size and every topic: Topic { findings[Int(topic)].topic == topic }
}

// Each finding cites only its own topic's experiments, and none that guessed at the block size.
spec fn has_fitting_questions(findings: [Finding]) -> Bool {
  every finding in findings {
    every cited in finding.evidence {
      cited.question.topic() == finding.topic and has_known_unit(cited.question, findings)
    }
  }
}

// If the question is measured in blocks, their size is the only one that's still open.
spec fn has_known_unit(question: Question, findings: [Finding]) -> Bool {
  size = question.unit() else return true
  findings.get(Int(Topic.block_size)) is some(known) and known.open == [:block_size(size)]
}

// Every call of every cited experiment is in the transcript, with the same outcome and setup.
pub spec fn has_real_evidence(findings: [Finding], transcript: [Observation]) -> Bool {
  every finding in findings {
    every cited in finding.evidence { is_backed_by(cited.seen, transcript) }
  }
}

// Suppose that the system answers as its settings predict, except perhaps to a question that has
// the wrong block size. Then each of its four settings stays open, and no other is called exact.
pub proof fn the_layout_is_kept(conclusion: Conclusion, hidden: Layout) {
  require every finding in conclusion.findings {
    every cited in finding.evidence {
      if cited.answer is not none
          and (cited.question.unit() else hidden.block_size) == hidden.block_size {
        cited.answer == cited.question.predict(setting_of(hidden, cited.question.topic()))
      }
    }
  }

  claim every topic: Topic {
    finding = conclusion.findings[Int(topic)]
    truth = setting_of(hidden, topic)
    finding.open.has(truth) and (finding.exact() is none or finding.exact() == truth)
  }
}

pub fn Conclusion.block_size(self) -> BlockSize? {
  exact_block_size(@findings[Int(Topic.block_size)].open)
}
