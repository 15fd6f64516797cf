// Words a conclusion or an explanation: first the findings, and then the experiments that they
// cite.
import ./detective { Conclusion }
import ./explanation { Explanation }
import ./finding { Experiment, Finding }
import ./layout { BlockSize, Mapping }
import ./question { Answer, Question }
import ./script { Script }
import ./setting { Setting, Topic }

pub fn report(conclusion: Conclusion) -> Text uses nothing {
  var text = ""
  for finding in conclusion.findings {
    numbers = finding.evidence.map(cited => cited.number)
    text.add("{headline(finding.topic, finding.open, numbers)}\n")
    for remark in remarks(finding, conclusion) { text.add("  {remark}\n") }
  }

  experiments = conclusion.findings.flat_map(finding => finding.evidence)
  text.add("\nIt took {experiments.size.with_noun("experiment", "experiments")}")
  text.add(" and {conclusion.calls_made.with_noun("call", "calls")},")
  text.add(" which moved {conclusion.sectors_seen.with_noun("sector", "sectors")}.\n")
  if not experiments.is_empty() {
    text.add("To run one again, pass its calls to `deduce repeat`, with the same system options.\n")
  }

  for experiment in experiments { text.add("\n{citation(experiment)}") }
  text
}

pub fn trace_report(explanation: Explanation) -> Text uses nothing {
  var text = ""
  block_size = explanation.block_size()
  for shortlist in explanation.shortlists {
    text.add("{headline(shortlist.topic, shortlist.open, shortlist.cited)}\n")
    if shortlist.open is [only] {
      for remark in meaning(only, block_size) { text.add("  {remark}\n") }
    }
  }

  var family = 1
  for topic in Topic.all { family *= topic.settings().size }
  fitting = explanation.candidates.count()
  text.add("\nLayouts that fit: {fitting.with_commas()} of {family.with_commas()}\n")

  for excerpt in explanation.excerpts {
    text.add("\nExperiment {excerpt.number}: from line {excerpt.first_line}\n")
    text.add("  calls: {Script.of(excerpt.calls)}\n")
    for seen in excerpt.telling { text.add("  saw:   {seen}\n") }
  }

  text
}

fn headline(topic: Topic, open: [Setting], experiments: [Int]) -> Text {
  verdict = if open.size == 1 { "exactly" } else { "one of" }
  settings = with_ranges(open.map(setting => label(setting)))
  numbers = with_ranges(experiments.map(number => Label { number }))
  cited = match experiments.size {
    0 => "no experiments"
    1 => "experiment {numbers}"
    else => "experiments {numbers}"
  }

  "{topic.title}: {verdict} {settings} ({cited})"
}

// Says what an exact finding means, or why a finding is still open.
fn remarks(finding: Finding, conclusion: Conclusion) -> List<Text> {
  if finding.exact() is some(setting) { return meaning(setting, conclusion.block_size()) }

  var reasons = List<Text>()
  if conclusion.over_budget.has(finding.topic) {
    reasons.push("The budget didn't cover the experiments that might narrow this.")
  } else if finding.evidence.is_empty() {
    reasons.push("Its experiments need the exact block size.")
  }

  if finding.evidence.any(cited => cited.answer is none) {
    reasons.push("The volume was too small for some of the experiments.")
  }

  reasons
}

// A mapping's sentences may count in bytes, so it has none until the block size is exact too.
fn meaning(setting: Setting, block_size: BlockSize?) -> List<Text> {
  match setting {
    :block_size(size) => ["Files are given space {size} bytes at a time."]
    :inline_limit(limit) => [
      "A file leaves its record at {(limit + 1).with_noun("byte", "bytes")}.",
    ]
    :mapping(mapping) => mapping_meaning(mapping, block_size else return [])
    :placement(:first_fit) => ["New blocks go in the first hole that's large enough."]
    :placement(:next_fit) => ["New blocks go after the latest ones, passing over earlier holes."]
    :placement(:best_fit) => ["New blocks go in the smallest hole that's large enough."]
    :placement(:worst_fit) => ["New blocks go in the largest hole."]
  }
}

fn mapping_meaning(mapping: Mapping, block_size: BlockSize) -> List<Text> {
  match mapping {
    :pointers(direct, width) => {
      first = if direct == 0 {
        "as soon as a file leaves its record"
      } else {
        "past {direct * block_size} bytes"
      }

      second = (direct + block_size / width) * block_size
      [
        "A record has {direct.with_noun("direct pointer", "direct pointers")}, and a pointer is {width} bytes.",
        "A map block appears {first}, and a second level past {second} bytes.",
      ]
    }
    :extents(in_record) => [
      "A record holds {in_record.with_noun("extent", "extents")}.",
      "A map block appears when a file is in {in_record + 1} pieces.",
    ]
    :chain(width) => ["One table chains every file's blocks, with {width} bytes for each block."]
  }
}

fn citation(experiment: Experiment) -> Text {
  summary = if experiment.answer is some(answer) {
    describe(experiment.question, answer)
  } else {
    "A call was refused, so this rules nothing out."
  }

  var text = "Experiment {experiment.number}: {summary}\n"
  text.add("  calls: {experiment.question.experiment()}\n")
  for witness in experiment.witnesses { text.add("  saw:   {witness}\n") }
  text
}

fn describe(question: Question, answer: Answer) -> Text {
  match (question, answer) {
    (:block_reaches(distance), :same_block(true)) => "A block goes on past {distance} bytes."
    (:block_reaches(distance), :same_block(false)) => "A block ends within {distance} bytes."
    (:fits_record(size), :in_record(true)) => "A {size}-byte file stays in its record."
    (:fits_record(size), :in_record(false)) => "A {size}-byte file leaves its record."
    (:map_cost(file, index), :map_sectors(count)) => {
      place = if file.is_scattered {
        "Piece {index + 1} of a scattered file"
      } else {
        "Offset {index * file.block_size} of a file in one piece"
      }

      "{place} is reached through {count.with_noun("sector", "sectors")} of map."
    }
    (:lands(_), :landed(spot)) => "A new file lands {spot.description}."
    else => panic("that answers another question")
  }
}

// An item of a list. Neighbors that differ only by counting up are written as one range.
type Label { before: Text = "", number: Int? = none, after: Text = "" }

fn label(setting: Setting) -> Label {
  match setting {
    :block_size(size) => Label { number: size }
    :inline_limit(limit) => Label { number: limit }
    :mapping(:pointers(direct, width)) => Label {
      before: "pointers:",
      number: direct,
      after: ":{width}",
    }
    :mapping(:extents(in_record)) => Label { before: "extents:", number: in_record }
    :mapping(:chain(width)) => Label { before: "chain:", number: width }
    :placement(placement) => Label { before: placement.label }
  }
}

fn Label.is_followed_by(self, next: Label) -> Bool {
  @number is some(number) and next == Label { ..self, number: number + 1 }
}

// A range such as 3..7 includes both of its ends.
fn with_ranges(labels: [Label]) -> Text {
  var parts = List<Text>(), start = 0
  for at, last in labels {
    if labels.get(at + 1) is some(next) and last.is_followed_by(next) { continue }
    var part = copy last.before
    if start < at and labels[start].number is some(from) { part.add("{from}..") }
    if last.number is some(to) { part.add_int(to) }
    parts.push(part + last.after)
    start = at + 1
  }

  parts.join(", ")
}
