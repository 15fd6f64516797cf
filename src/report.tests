import ./calls { Call, Observation, Volume }
import ./detective { investigate }
import ./layout { Layout, Placement }
import ./script { Script }
import ./simulator/file_system { FileSystem, Mebibytes }

type Budget = Int where 0 <= it <= 120
type SmallVolume = Int where 1 <= it <= 8

// Writes out an item such as extents:2..4 as extents:2, extents:3 and extents:4.
fn expand(item: Str) -> List<Text> {
  range = item.split(':').first_where(part => part.contains("..")) else return [item]
  (first, some(last)) = range.cut_text("..") else panic("that's not a range")
  from = first.to_int() else panic("that's not a number")
  to = last.to_int() else panic("that's not a number")
  List.filled_by(to - from + 1, offset => item.replace(range, "{from + offset}"))
}

fn as_option(setting: Setting) -> Text {
  match setting {
    :block_size(size) => "{size}"
    :inline_limit(limit) => "{limit}"
    :mapping(mapping) => "{mapping}"
    :placement(placement) => placement.label
  }
}

test "the report lists just the open settings, and says why there are several" (
  hidden: Layout,
  volume: SmallVolume,
  budget: Budget?,
) with Volume = FileSystem(hidden, volume) {
  conclusion = investigate(budget)
  text = report(conclusion)
  for finding in conclusion.findings {
    start = "{finding.topic.title}: {if finding.open.size == 1 { "exactly" } else { "one of" }} "
    line = text.lines().first_where(line => line.starts_with(start)) else panic("it's missing")
    listed =
      line[start.size..].cut_text(" (").0.split(',').list().flat_map(item => expand(item.trim()))
    expect listed == finding.open.map(setting => as_option(setting))
    expect not remarks(finding, conclusion).is_empty()
    expect finding.evidence.all(cited => text.contains("\nExperiment {cited.number}: "))
  }
}

test mapping_meaning {
  :pointers(0, 8), 512 => [
    "A record has 0 direct pointers, and a pointer is 8 bytes.",
    "A map block appears as soon as a file leaves its record, and a second level past 32768 bytes.",
  ]
  :extents(1), 512     => ["A record holds 1 extent.", "A map block appears when a file is in 2 pieces."]
  :chain(4), 512       => ["One table chains every file's blocks, with 4 bytes for each block."]
}

// The tests below read the printed text as a user would. They hold each sentence against the hidden
// layout and a new volume's traffic, and use nothing of the findings or the questions.

data PrintedExperiment { number: Int, summary: Text, calls: List<Call>, saw: List<Text> }

fn report_on(hidden: Layout, volume: Mebibytes, budget: Size?) -> Text {
  with Volume = FileSystem(hidden, volume) { report(investigate(budget)) }
}

fn after(line: Str, prefix: Str) -> Text {
  line.strip_prefix(prefix) else panic("{line} doesn't begin with {prefix}")
}

// All that follows the findings and the totals has to be experiments.
fn read_experiments(text: Str) -> List<PrintedExperiment> {
  text.split_text("\n\n").list()[2..].map(paragraph => {
    lines = paragraph.lines()
    heading = after(lines[0], "Experiment ")
    (number, some(summary)) = heading.cut_text(": ") else panic("there's no summary")
    script = Script.read(after(lines[1], "  calls: ")) else panic("those aren't calls")
    PrintedExperiment {
      number: number.to_int() else panic("that's not a number"),
      summary,
      calls: script.calls(),
      saw: lines[2..].map(line => after(line, "  saw:   ")),
    }
  })
}

fn on_new_volume(hidden: Layout, volume: Mebibytes, calls: [Call]) -> List<Observation> {
  var seen = List<Observation>()
  with Volume = FileSystem(hidden, volume) {
    for call in calls {
      seen.push(Observation { call, outcome: Volume.perform(call) })
      if seen[seen.size - 1].outcome.refusal is not none { break }
    }
  }

  seen
}

table true_landing(placement: Placement) -> Str {
  :first_fit => "A new file lands in the first hole."
  :next_fit  => "A new file lands past all that had been used."
  :best_fit  => "A new file lands in the smallest hole."
  :worst_fit => "A new file lands in the largest hole."
}

// The sizes of a's appends, which are its pieces if b's come between them.
fn appends_to_a(seen: [Observation]) -> List<Int> {
  seen.filter_map(made => if made.call is :append('a', bytes) { Int(bytes) } else { none })
}

fn true_map_summary(seen: [Observation], offset: Int) -> Text {
  pieces = appends_to_a(seen)
  var piece = 0, end = 0
  while end <= offset {
    end += pieces[piece]
    piece += 1
  }

  place = if seen.any(made => made.call is :append('b', _)) {
    "Piece {piece} of a scattered file"
  } else if pieces.size == 1 {
    "Offset {offset} of a file in one piece"
  } else {
    panic("that's not a file to look into")
  }

  // The record and the data take one sector each.
  count = seen[seen.size - 1].outcome.traffic.sector_count() - 2
  "{place} is reached through {count} {if count == 1 { "sector" } else { "sectors" }} of map."
}

// Tells the kind of experiment from its calls.
fn true_summary(hidden: Layout, seen: [Observation]) -> Text {
  last = seen[seen.size - 1]
  if last.outcome.refusal is not none { return "A call was refused, so this rules nothing out." }

  match last.call {
    :append('f', _) => true_landing(hidden.placement)
    :append('a', size) if size <= hidden.inline_limit => "A {size}-byte file stays in its record."
    :append('a', size) => "A {size}-byte file leaves its record."
    :read('a', offset, 1) if seen[1].call == :append('a', 65_537) => {
      distance = offset - 65_536
      verb = if hidden.block_size > distance { "goes on past" } else { "ends within" }
      "A block {verb} {distance} bytes."
    }
    :read('a', offset, 1) => true_map_summary(seen, offset)
    else => panic("no experiment ends with {last.call}")
  }
}

fn expect_true_experiments(hidden: Layout, volume: Mebibytes, budget: Size?) {
  for at, experiment in read_experiments(report_on(hidden, volume, budget)) {
    seen = on_new_volume(hidden, volume, experiment.calls)
    expect experiment.number == at + 1
    expect experiment.summary == true_summary(hidden, seen)

    // The report shows the call that settles it, and no traffic that the calls don't cause.
    lines = seen.map(observation => "{observation}")
    expect experiment.saw.last() == lines.last()
    expect lines.filter(line => experiment.saw.has(line)) == experiment.saw
  }
}

test "what the report says of each experiment is true" (
  hidden: Layout,
  volume: SmallVolume,
  budget: Budget?,
) {
  expect_true_experiments(hidden, volume, budget)
}

test "each policy, scheme and refusal is described truly" {
  placement = each(Placement.all)
  mapping: Mapping = each(:pointers(3, 4), :extents(5), :chain(8))
  (block_size, volume) = each((512, 8), (65_536, 1))
  expect_true_experiments(Layout { block_size, inline_limit: 99, mapping, placement }, volume, none)
}
