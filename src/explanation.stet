// What a recorded trace shows: the layouts that fit it, and which of its lines ruled the rest out.
import ./calls { Call, Observation }
import ./candidates { Candidates }
import ./layout { BlockSize, Mebibytes }
import ./recording { Line, Recording }
import ./setting { Setting, Topic, exact_block_size }

// A setting's values that still fit, and the numbers of the experiments that shortened that list.
pub data Shortlist { topic: Topic, open: List<Setting>, cited: List<Int> }

// An experiment as far as its last telling line, which is one that ruled out a layout.
pub data Excerpt {
  number: Int,
  first_line: Int,
  calls: List<Call> = [],
  telling: List<Observation> = [],
}

pub type Explanation {
  pub readonly candidates: Candidates,
  pub readonly shortlists: List<Shortlist>,
  pub readonly excerpts: List<Excerpt>,
}
  claim @candidates.count() > 0

  // Each topic has one list, of just the values that the candidates have.
  claim @shortlists.size == Topic.all.size
  claim every topic: Topic {
    @shortlists[Int(topic)].topic == topic
      and @shortlists[Int(topic)].open == @candidates.values(topic)
  }

// No layout gives the trace as far as this line.
pub data NoFit { line: Int }

// A line that ruled out a layout. The excerpts and the citations are both made from these.
data Clue {
  experiment: Int,
  lines: [Line],           // Its experiment, from the `format` to the telling line.
  values_left: List<Int>,  // How many values each topic still had after it.
}

pub fn Explanation.new(recording: Recording, volume: Mebibytes) -> Explanation uses nothing {
  var candidates = Candidates(volume)
  clues = narrow_by_lines(edit candidates, recording.lines)
  shortlists = Topic.all.map(topic => {
    Shortlist { topic, open: candidates.values(topic), cited: citations(clues, topic) }
  })

  excerpts = clues.chunks_by(clue => clue.experiment).map(together => excerpt_of(together))
  Explanation { candidates, shortlists, excerpts }
}

// Returns a clue for each line that rules out a layout, and fails at one that leaves none.
fn narrow_by_lines(edit candidates: Candidates, lines: [Line]) -> List<Clue> {
  var clues = List<Clue>(), experiment = 0, start = 0
  for at, line in lines {
    if line.seen.call is :format {
      experiment += 1
      start = at
    }

    count_before = candidates.count()
    candidates.narrow(line.seen)
    if candidates.count() == 0 { fail NoFit { line: line.number } }
    if candidates.count() == count_before { continue }

    values_left = Topic.all.map(topic => candidates.values(topic).size)
    clues.push(Clue { experiment, lines: lines[start..=at], values_left })
  }

  clues
}

// Returns the numbers of the experiments that shortened the topic's list.
fn citations(clues: [Clue], topic: Topic) -> List<Int> {
  var cited = List<Int>(), before = topic.settings().size
  for clue in clues {
    after = clue.values_left[Int(topic)]
    if after < before { _ = cited.push_unique(clue.experiment) }
    before = after
  }

  cited
}

// The clues are those of one experiment.
fn excerpt_of(clues: [Clue]) -> Excerpt {
  last = clues[clues.size - 1]
  Excerpt {
    number: last.experiment,
    first_line: last.lines[0].number,
    calls: last.lines.map(line => line.seen.call),
    telling: clues.map(clue => clue.lines[clue.lines.size - 1].seen),
  }
}

pub fn Explanation.block_size(self) -> BlockSize? {
  exact_block_size(@shortlists[Int(Topic.block_size)].open)
}
