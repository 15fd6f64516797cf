// Chooses experiments, each in the light of those before, until nothing more can be learned.
part conclusion

import ./calls { Observation, Volume }
import ./finding { Experiment, Finding }
import ./lab { Lab }
import ./layout { BlockSize, Layout, block_sizes, max_block_size, max_in_record, max_inline_limit }
import ./question { Answer, Question, Sample }
import ./search { find_change }
import ./setting { Topic, exact_block_size, setting_of }
import ./transcript { is_backed_by, transcript_of }

// Doubling the file's size from here takes fewer experiments than starting from one byte.
const first_inline_size = 64

// The fewest and the most block numbers that a sector or a block of map can hold, with wide ones.
const min_fan_out = 64
const max_fan_out = max_block_size / 8

type Detective {
  lab: Lab,
  findings: List<Finding> = Topic.all.map(topic => Finding(topic)),
  over_budget: List<Topic> = [],
}
  claim has_each_topic(@findings)
  claim has_fitting_questions(@findings)
  claim every finding in @findings { not finding.open.is_empty() }
  claim @lab.budget is not none or @over_budget.is_empty()
  claim has_real_evidence(@findings, @lab.transcript)
  claim every method {
    @lab.transcript == old @lab.transcript + transcript_of(Volume.perform.calls)
      and @lab.calls_made == old @lab.calls_made + Volume.perform.calls.size
      and @lab.budget == old @lab.budget
  }
  claim every method {
    if old @lab.budget is some(limit) { Volume.perform.calls.size <= limit - old @lab.calls_made }
  }

// This is given nothing but a budget, and can reach nothing but the volume's file calls.
pub fn investigate(budget: Size?) -> Conclusion uses Volume {
  claim result.calls_made == Volume.perform.calls.size
  claim if budget is some(limit) { result.calls_made <= limit }

  // The budget holds even if this goes on to panic.
  claim if budget is some(limit) { Volume.perform.calls.size <= limit }

  claim if budget is none { result.over_budget.is_empty() }
  claim has_real_evidence(result.findings, transcript_of(Volume.perform.calls))

  var detective = Detective { lab: Lab(budget) }
  detective.find_block_size()
  detective.find_inline_limit()

  // The other experiments are measured in blocks.
  if detective.block_size() is some(block_size) {
    detective.find_mapping(block_size)
    _ = detective.ask(:lands(block_size))
  }

  Detective { lab, findings, over_budget } = take detective
  Conclusion { findings, over_budget, calls_made: lab.calls_made, sectors_seen: lab.sectors_seen }
}

fn Detective.finding(self, topic: Topic) -> read Finding { @findings[Int(topic)] }

fn Detective.block_size(self) -> BlockSize? { exact_block_size(@finding(:block_size).open) }

// Runs the question's experiment, unless its outcome is already known. Returns none if the budget
// or the volume is too small for it.
fn Detective.ask(edit self, question: Question) -> Answer? {
  require question.unit() is none or question.unit() == @block_size()

  topic = question.topic()
  if @finding(topic).foregone_answer(question) is some(answer) { return answer }
  if @finding(topic).has_no_room_for(question) { return none }

  seen = @lab.run(question.experiment().calls()) else {
    _ = @over_budget.push_unique(topic)
    return none
  }

  experiment = Experiment(@findings.sum(finding => finding.evidence.size) + 1, question, seen)
  edit finding = @findings[Int(topic)]
  spec was_open = finding.open
  finding.add(experiment)
  if finding.open.is_empty() { panic("the traffic fits no layout of the family") }

  // An exact finding stays as it is, so other experiments can go on relying on the block size.
  prove was_open.size != 1 or finding.open == was_open
  experiment.answer
}

fn Detective.find_block_size(edit self) {
  for distance in block_sizes {
    if @ask(:block_reaches(distance)) != :same_block(true) { break }
  }
}

fn Detective.find_inline_limit(edit self) {
  _ = find_change(max_inline_limit + 1, first_inline_size, size => {
    @ask(:fits_record(size)) != :in_record(true)
  })
}

fn Detective.find_mapping(edit self, block_size: BlockSize) {
  // Only extents can map a file this long from its record. Other schemes have a first block that
  // needs a map, and the search for it can look into the same file.
  _ = @map_cost(block_size, max_in_record, is_scattered: false)
  first_mapped = @find_first_mapped(block_size, is_scattered: false)

  // Extents run out when a file is in many pieces.
  _ = @find_first_mapped(block_size, is_scattered: true)

  // Where the cost rises again shows how wide a block number is, and tells a chain from pointers.
  var reach = min_fan_out
  while reach <= max_fan_out {
    if @map_cost(block_size, first_mapped + reach, is_scattered: false) is none { break }
    reach *= 2
  }
}

// An experiment that can't be run counts as a change, so that the search tries smaller files.
fn Detective.find_first_mapped(edit self, block_size: BlockSize, is_scattered: Bool) -> Size {
  find_change(max_in_record + 1, 1, index => {
    @map_cost(block_size, index, is_scattered) != :map_sectors(0)
  })
}

// If the last experiment's file has this block, looking into it again takes just one call.
fn Detective.map_cost(
  edit self,
  block_size: BlockSize,
  index: Size,
  is_scattered: Bool,
) -> Answer? {
  var file = Sample { block_size, blocks: index + 1, is_scattered }
  if @finding(:mapping).evidence.last() is some(last)
      and last.answer is not none
      and last.question is :map_cost(on_volume, _)
      and on_volume.is_scattered == is_scattered {
    file.blocks = max(file.blocks, on_volume.blocks)
  }

  @ask(:map_cost(file, index))
}
