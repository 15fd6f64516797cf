import ./calls { Call, Observation, Volume }
import ./detective { investigate }
import ./layout { Layout, Mebibytes, Placement }
import ./samples { ProbeBudget, SmallVolume, on_new_volume }
import ./script { Script }
import ./simulator/file_system { FileSystem }

// Writes out an item such as extents:2..4 as extents:2, extents:3 and extents:4.
fn expand(item: Str) -> List<Text> {
  range = item.split(':').first_where(part => part.contains("..")) else return [item]
  (first, some(last)) = range.cut_text("..") else panic("that's not a range")
  from = first.to_int() else panic("that's not a number")
  to = last.to_int() else panic("that's not a number")
  List.filled_by(to - from + 1, offset => item.replace(range, "{from + offset}"))
}

fn as_option(setting: Setting) -> Text {
  match setting {
    :block_size(size) => "{size}"
    :inline_limit(limit) => "{limit}"
    :mapping(mapping) => "{mapping}"
    :placement(placement) => placement.label
  }
}

test "the report lists just the open settings, and says why there are several" (
  hidden: Layout,
  volume: SmallVolume,
  budget: ProbeBudget?,
) with Volume = FileSystem(hidden, volume) {
  conclusion = investigate(budget)
  text = report(conclusion)
  for finding in conclusion.findings {
    start = "{finding.topic.title}: {if finding.open.size == 1 { "exactly" } else { "one of" }} "
    line = text.lines().first_where(line => line.starts_with(start)) else panic("it's missing")
    listed =
      line[start.size..].cut_text(" (").0.split(',').list().flat_map(item => expand(item.trim()))
    expect listed == finding.open.map(setting => as_option(setting))
    expect not remarks(finding, conclusion).is_empty()
    expect finding.evidence.all(cited => text.contains("\nExperiment {cited.number}: "))
  }
}

test mapping_meaning {
  :pointers(0, 8), 512 => [
    "A record has 0 direct pointers, and a pointer is 8 bytes.",
    "A map block appears as soon as a file leaves its record, and a second level past 32768 bytes.",
  ]
  :extents(1), 512     => ["A record holds 1 extent.", "A map block appears when a file is in 2 pieces."]
  :chain(4), 512       => ["One table chains every file's blocks, with 4 bytes for each block."]
}

// The tests below read the printed text as a user would. They hold each sentence against the hidden
// layout and a new volume's traffic, and use nothing of the findings or the questions.

data PrintedExperiment { number: Int, summary: Text, calls: List<Call>, saw: List<Text> }

fn report_on(hidden: Layout, volume: Mebibytes, budget: Size?) -> Text {
  with Volume = FileSystem(hidden, volume) { report(investigate(budget)) }
}

fn after(line: Str, prefix: Str) -> Text {
  line.strip_prefix(prefix) else panic("{line} doesn't begin with {prefix}")
}

// All that follows the findings and the totals has to be experiments.
fn read_experiments(text: Str) -> List<PrintedExperiment> {
  text.split_text("\n\n").list()[2..].map(paragraph => {
    lines = paragraph.lines()
    heading = after(lines[0], "Experiment ")
    (number, some(summary)) = heading.cut_text(": ") else panic("there's no summary")
    script = Script.read(after(lines[1], "  calls: ")) else panic("those aren't calls")
    PrintedExperiment {
      number: number.to_int() else panic("that's not a number"),
      summary,
      calls: script.calls(),
      saw: lines[2..].map(line => after(line, "  saw:   ")),
    }
  })
}

table true_landing(placement: Placement) -> Str {
  :first_fit => "A new file lands in the first hole."
  :next_fit  => "A new file lands past all that had been used."
  :best_fit  => "A new file lands in the smallest hole."
  :worst_fit => "A new file lands in the largest hole."
}

// The sizes of a's appends, which are its pieces if b's come between them.
fn appends_to_a(seen: [Observation]) -> List<Int> {
  seen.filter_map(made => if made.call is :append('a', bytes) { Int(bytes) } else { none })
}

fn true_map_summary(seen: [Observation], offset: Int) -> Text {
  pieces = appends_to_a(seen)
  var piece = 0, end = 0
  while end <= offset {
    end += pieces[piece]
    piece += 1
  }

  place = if seen.any(made => made.call is :append('b', _)) {
    "Piece {piece} of a scattered file"
  } else if pieces.size == 1 {
    "Offset {offset} of a file in one piece"
  } else {
    panic("that's not a file to look into")
  }

  // The record and the data take one sector each.
  count = seen[seen.size - 1].outcome.traffic.sector_count() - 2
  "{place} is reached through {count} {if count == 1 { "sector" } else { "sectors" }} of map."
}

// Tells the kind of experiment from its calls.
fn true_summary(hidden: Layout, seen: [Observation]) -> Text {
  last = seen[seen.size - 1]
  if last.outcome.refusal is not none { return "A call was refused, so this rules nothing out." }

  match last.call {
    :append('f', _) => true_landing(hidden.placement)
    :append('a', size) if size <= hidden.inline_limit => "A {size}-byte file stays in its record."
    :append('a', size) => "A {size}-byte file leaves its record."
    :read('a', offset, 1) if seen[1].call == :append('a', 65_537) => {
      distance = offset - 65_536
      verb = if hidden.block_size > distance { "goes on past" } else { "ends within" }
      "A block {verb} {distance} bytes."
    }
    :read('a', offset, 1) => true_map_summary(seen, offset)
    else => panic("no experiment ends with {last.call}")
  }
}

fn expect_true_experiments(hidden: Layout, volume: Mebibytes, budget: Size?) {
  for at, experiment in read_experiments(report_on(hidden, volume, budget)) {
    seen = on_new_volume(hidden, volume, experiment.calls)
    expect experiment.number == at + 1
    expect experiment.summary == true_summary(hidden, seen)

    // The report shows the call that settles it, and no traffic that the calls don't cause.
    lines = seen.map(observation => "{observation}")
    expect experiment.saw.last() == lines.last()
    expect lines.filter(line => experiment.saw.has(line)) == experiment.saw
  }
}

test "what the report says of each experiment is true" (
  hidden: Layout,
  volume: SmallVolume,
  budget: ProbeBudget?,
) {
  expect_true_experiments(hidden, volume, budget)
}

test "each policy, scheme and refusal is described truly" {
  placement = each(Placement.all)
  mapping: Mapping = each(:pointers(3, 4), :extents(5), :chain(8))
  (block_size, volume) = each((512, 8), (65_536, 1))
  expect_true_experiments(Layout { block_size, inline_limit: 99, mapping, placement }, volume, none)
}

// `cited` has the experiments whose numbers are in the headline.
data PrintedFinding { is_exact: Bool, cited: List<PrintedExperiment>, remarks: List<Text> = [] }

fn read_headline(line: Str, experiments: [PrintedExperiment]) -> PrintedFinding {
  (verdict, some(citation)) = line.trim_suffix(")").cut_text(" (") else panic("it cites nothing")
  numbers: List<Text> = match citation.words().list() {
    ["no", "experiments"] => []
    ["experiment", number] => [number]
    ["experiments", range] if range.contains("..") => expand(range)
    else => panic("{citation} isn't a citation")
  }

  cited = experiments.filter(experiment => numbers.has("{experiment.number}"))
  expect cited.size == numbers.size
  PrintedFinding { is_exact: verdict.contains(": exactly "), cited }
}

fn read_findings(text: Str) -> List<PrintedFinding> {
  experiments = read_experiments(text)
  var findings = List<PrintedFinding>()
  for line in text.cut_text("\n\n").0.lines() {
    if line.strip_prefix("  ") is some(remark) {
      findings[findings.size - 1].remarks.push(remark)
    } else {
      findings.push(read_headline(line, experiments))
    }
  }

  findings
}

test "each headline cites its finding's experiments, which are printed in full" (
  hidden: Layout,
  volume: SmallVolume,
  budget: ProbeBudget?,
) with Volume = FileSystem(hidden, volume) {
  conclusion = investigate(budget)
  text = report(conclusion)
  printed = read_findings(text)
  expect printed.size == 4
  expect printed.flat_map(finding => finding.cited) == read_experiments(text)
  for at, finding in conclusion.findings {
    expect printed[at].cited.map(cited => (cited.calls, cited.saw))
      == finding.evidence.map(cited => {
        (cited.question.experiment().calls(), cited.witnesses.map(witness => "{witness}"))
      })
  }
}

fn counted(count: Int, noun: Str) -> Text {
  "{count.with_commas()} {noun}{if count == 1 { "" } else { "s" }}"
}

test "the totals are those of the calls that reached the volume" (
  hidden: Layout,
  volume: SmallVolume,
  budget: ProbeBudget?,
) with Volume = FileSystem(hidden, volume) {
  text = report(investigate(budget))
  sectors = Volume.perform.calls.sum(call => {
    (call.result else panic("a call didn't return")).traffic.sector_count()
  })

  experiments = counted(read_experiments(text).size, "experiment")
  calls = counted(Volume.perform.calls.size, "call")
  expect text.lines()
    .has("It took {experiments} and {calls}, which moved {counted(sectors, "sector")}.")
}

// Returns how many sectors of map lead to the last byte of a file that's written in these pieces.
fn map_sectors_at_end(hidden: Layout, pieces: [Int]) -> Int {
  var calls = pieces.flat_map(bytes => [Call.append('b', hidden.block_size), :append('a', bytes)])
  calls.push(:read('a', pieces.sum() - 1, 1))
  last = on_new_volume(hidden, 2048, calls).last() else panic("there were calls")
  expect last.outcome.refusal is none
  last.outcome.traffic.sector_count() - 2
}

// Each threshold is also tried on a volume, from both sides.
fn true_mapping_meaning(hidden: Layout) -> List<Text> {
  match hidden.mapping {
    :pointers(direct, width) => {
      first = if direct == 0 { hidden.inline_limit } else { direct * hidden.block_size }
      second = direct * hidden.block_size + hidden.block_size / width * hidden.block_size
      expect direct == 0 or map_sectors_at_end(hidden, [first]) == 0
      expect map_sectors_at_end(hidden, [first + 1]) == 1
      expect map_sectors_at_end(hidden, [second]) == 1
      expect map_sectors_at_end(hidden, [second + 1]) == 2
      when = if direct == 0 { "as soon as a file leaves its record" } else { "past {first} bytes" }
      [
        "A record has {counted(direct, "direct pointer")}, and a pointer is {width} bytes.",
        "A map block appears {when}, and a second level past {second} bytes.",
      ]
    }
    :extents(in_record) => {
      pieces = List.filled(in_record + 1, Int(hidden.block_size))
      expect map_sectors_at_end(hidden, pieces[1..]) == 0
      expect map_sectors_at_end(hidden, pieces) == 1
      [
        "A record holds {counted(in_record, "extent")}.",
        "A map block appears when a file is in {pieces.size} pieces.",
      ]
    }
    :chain(width) => ["One table chains every file's blocks, with {width} bytes for each block."]
  }
}

table true_placement_meaning(placement: Placement) -> Text {
  :first_fit => "New blocks go in the first hole that's large enough."
  :next_fit  => "New blocks go after the latest ones, passing over earlier holes."
  :best_fit  => "New blocks go in the smallest hole that's large enough."
  :worst_fit => "New blocks go in the largest hole."
}

fn expect_true_meanings(hidden: Layout) {
  expect read_findings(report_on(hidden, 1024, none)).map(finding => finding.remarks) == [
    ["Files are given space {hidden.block_size} bytes at a time."],
    ["A file leaves its record at {counted(hidden.inline_limit + 1, "byte")}."],
    true_mapping_meaning(hidden),
    [true_placement_meaning(hidden.placement)],
  ]
}

test "what the report says an exact finding means is true" (hidden: Layout) {
  expect_true_meanings(hidden)
}

test "each policy and scheme is explained truly" {
  placement = each(Placement.all)
  mapping: Mapping = each(:pointers(0, 8), :pointers(1, 4), :extents(1), :extents(32), :chain(8))
  expect_true_meanings(Layout { block_size: 1024, inline_limit: 0, mapping, placement })
}

const budget_reason = "The budget didn't cover the experiments that might narrow this."
const block_size_reason = "Its experiments need the exact block size."
const volume_reason = "The volume was too small for some of the experiments."

// The budget is to blame just if a run without one makes other experiments.
fn expect_true_reasons(hidden: Layout, volume: Mebibytes, budget: Size?) {
  findings = read_findings(report_on(hidden, volume, budget))
  unlimited = read_findings(report_on(hidden, volume, none))
  for at, finding in findings {
    if finding.is_exact { continue }
    var reasons = List<Text>()
    if at >= 2 and not findings[0].is_exact {
      expect finding.cited.is_empty()
      reasons.push(block_size_reason)
    } else if finding.cited.map(one => one.calls) != unlimited[at].cited.map(one => one.calls) {
      reasons.push(budget_reason)
    }

    if finding.cited.any(one => one.saw.any(line => line.ends_with("the volume is full"))) {
      reasons.push(volume_reason)
    }

    expect finding.remarks == reasons and not reasons.is_empty()
  }
}

test "an open finding is blamed on what really kept it open" (
  hidden: Layout,
  volume: SmallVolume,
  budget: ProbeBudget?,
) {
  expect_true_reasons(hidden, volume, budget)
}

const too_large_for_one_mebibyte = Layout {
  block_size: 65_536,
  inline_limit: 258,
  mapping: :pointers(20, 4),
  placement: :first_fit,
}

test "a small volume and a small budget are told apart, wherever the budget runs out" {
  for budget in 0..=110 { expect_true_reasons(too_large_for_one_mebibyte, 1, budget) }
}

test "the report doesn't promise that more calls would help, since the volume may refuse them" {
  limited = report_on(too_large_for_one_mebibyte, 1, 75)
  unlimited = report_on(too_large_for_one_mebibyte, 1, none)
  open = "Mapping: one of pointers:15..32:4, pointers:15..32:8, extents:8..32 ("
  expect limited.contains(open) and unlimited.contains(open)
  expect read_findings(limited)[2].remarks == [budget_reason, volume_reason]
  expect read_findings(unlimited)[2].remarks == [volume_reason]
}
