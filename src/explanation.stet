// What a recorded trace shows: the layouts that fit it, and which of its lines ruled the rest out.
import ./calls { Call, Observation }
import ./candidates { Candidates }
import ./layout { BlockSize, Mebibytes }
import ./recording { Recording }
import ./setting { Setting, Topic }

// A setting's values that still fit, and the numbers of the experiments that shortened that list.
pub data Shortlist { topic: Topic, open: List<Setting>, cited: List<Int> }

// An experiment as far as its last telling line, which is one that ruled out a layout.
pub data Excerpt {
  number: Int,
  first_line: Int,
  calls: List<Call> = [],
  telling: List<Observation> = [],
}

pub type Explanation {
  pub readonly candidates: Candidates,
  pub readonly shortlists: List<Shortlist>,
  pub readonly excerpts: List<Excerpt>,
}
  claim @candidates.count() > 0

  // Each topic has one list, of just the values that the candidates have.
  claim @shortlists.size == Topic.all.size
  claim every topic: Topic {
    @shortlists[Int(topic)].topic == topic
      and @shortlists[Int(topic)].open == @candidates.values(topic)
  }

// No layout gives the trace as far as this line.
pub data NoFit { line: Int }

pub fn Explanation.new(recording: Recording, volume: Mebibytes) -> Explanation uses nothing {
  var candidates = Candidates(volume), experiments = List<Excerpt>(), untold = List<Call>()
  var lengths = Topic.all.map(topic => topic.settings().size)
  var cited = Topic.all.map(_ => List<Int>())
  for line in recording.lines {
    if line.seen.call is :format {
      experiments.push(Excerpt { number: experiments.size + 1, first_line: line.number })
      untold.clear()
    }

    untold.push(line.seen.call)
    count_before = candidates.count()
    candidates.narrow(line.seen)
    if candidates.count() == 0 { fail NoFit { line: line.number } }
    if candidates.count() == count_before { continue }

    edit experiment = experiments.last() else panic("a trace begins with format")
    experiment.calls.append(replace(edit untold, []))
    experiment.telling.push(line.seen)
    for at, topic in Topic.all {
      length = candidates.values(topic).size
      if length < lengths[at] { _ = cited[at].push_unique(experiment.number) }
      lengths[at] = length
    }
  }

  shortlists = Topic.all.map(topic => {
    Shortlist { topic, open: candidates.values(topic), cited: cited[Int(topic)] }
  })

  experiments.retain(experiment => not experiment.telling.is_empty())
  Explanation { candidates, shortlists, excerpts: experiments }
}

pub fn Explanation.block_size(self) -> BlockSize? {
  if @shortlists[Int(Topic.block_size)].open is [:block_size(size)] { size } else { none }
}
