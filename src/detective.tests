import ./layout { Layout, Mapping, Mebibytes, Placement, all_mappings }
import ./samples { ProbeBudget, SmallVolume }
import ./setting { Setting, setting_of }
import ./simulator/file_system { FileSystem }

fn conclusion_for(hidden: Layout, volume: Mebibytes, budget: Size?) -> Conclusion {
  with Volume = FileSystem(hidden, volume) { investigate(budget) }
}

fn expect_exact(hidden: Layout) {
  conclusion = conclusion_for(hidden, 1024, none)
  for finding in conclusion.findings { expect finding.exact() == setting_of(hidden, finding.topic) }
  expect conclusion.calls_made <= if hidden.mapping is :extents(_) { 125 } else { 65 }
}

test "with room and no budget, every setting is found exactly, in few calls" (hidden: Layout) {
  expect_exact(hidden)
}

test "mappings that look alike at first are told apart" {
  mapping: Mapping = each(:pointers(1, 4), :pointers(1, 8), :chain(4), :chain(8))
  block_size = each(512, 1024, 2048)
  expect_exact(Layout { block_size, inline_limit: 0, mapping, placement: :next_fit })
}

test "the ends of each range are found" {
  mapping: Mapping = each(:pointers(0, 4), :pointers(32, 8), :extents(1), :extents(32))
  (block_size, inline_limit) = each((512, 496), (65_536, 0))
  expect_exact(Layout { block_size, inline_limit, mapping, placement: :worst_fit })
}

test "however small the volume or the budget, the hidden settings stay open" (
  hidden: Layout,
  volume: SmallVolume,
  budget: ProbeBudget?,
) {
  conclusion = conclusion_for(hidden, volume, budget)
  for finding in conclusion.findings { expect finding.open.has(setting_of(hidden, finding.topic)) }
}

test "a volume of 15 blocks can't show whether a record has 20 pointers, or extents" {
  hidden = Layout {
    block_size: 65_536,
    inline_limit: 9,
    mapping: :pointers(20, 4),
    placement: :best_fit,
  }

  open = conclusion_for(hidden, 1, none).findings[Int(Topic.mapping)].open

  // The longest file has 15 blocks, and the longest scattered one has 8.
  expect open == Topic.mapping.settings().filter(setting => match setting {
    :mapping(:pointers(direct, _)) => direct >= 15
    :mapping(:extents(in_record)) => in_record >= 8
    else => false
  })
}

// Returns whether a system with this layout gives the traffic that the experiment cites.
fn reproduces(layout: Layout, volume: Mebibytes, experiment: Experiment) -> Bool {
  with Volume = FileSystem(layout, volume) {
    var lab = Lab(none)
    seen = lab.run(experiment.question.experiment().calls()) else panic("there's no budget")
    experiment.witnesses.all(witness => seen.has(witness))
  }
}

fn with_setting(layout: Layout, setting: Setting) -> Layout {
  match setting {
    :block_size(block_size) => Layout { ..layout, block_size }
    :inline_limit(inline_limit) => Layout { ..layout, inline_limit }
    :mapping(mapping) => Layout { ..layout, mapping }
    :placement(placement) => Layout { ..layout, placement }
  }
}

// This asks the simulator which rivals fit, and not the predictions. Each rival takes the place of
// one of `base`'s settings. Returns how many fit, apart from the hidden setting.
fn expect_rivals_open(finding: Finding, hidden: Layout, base: Layout, volume: Mebibytes) -> Int {
  var rivals = 0
  for setting in finding.topic.settings() {
    if finding.evidence.all(cited => reproduces(with_setting(base, setting), volume, cited)) {
      expect finding.open.has(setting)
      if setting != setting_of(hidden, finding.topic) { rivals += 1 }
    }
  }

  rivals
}

test "every setting that gives the same traffic is kept open" (
  hidden: Layout,
  volume: SmallVolume,
  budget: ProbeBudget,
) {
  set_time_limit(120s)
  for finding in conclusion_for(hidden, volume, budget).findings {
    expect finding.evidence.all(cited => reproduces(hidden, volume, cited))
    _ = expect_rivals_open(finding, hidden, hidden, volume)
  }
}

// A rival mapping or policy keeps the block size, since that's exact before they're probed.
test "a rival is kept open even if it takes other settings to fit" (
  hidden: Layout,
  other: Layout,
  volume: SmallVolume,
  budget: ProbeBudget,
) {
  set_time_limit(120s)
  for finding in conclusion_for(hidden, volume, budget).findings {
    is_in_blocks = finding.topic is :mapping | :placement
    base = if is_in_blocks { Layout { ..other, block_size: hidden.block_size } } else { other }
    _ = expect_rivals_open(finding, hidden, base, volume)
  }
}

// A generated budget seldom stops a search just one experiment short.
test "wherever the budget runs out, the rivals of each setting are kept open" {
  set_time_limit(120s)
  hidden = each(
    Layout { block_size: 4096, inline_limit: 60, mapping: :pointers(12, 4), placement: :first_fit },
    Layout { block_size: 512, inline_limit: 0, mapping: :chain(8), placement: :next_fit },
    Layout { block_size: 65_536, inline_limit: 496, mapping: :extents(2), placement: :best_fit },
    Layout { block_size: 1024, inline_limit: 255, mapping: :pointers(0, 8), placement: :worst_fit },
  )

  var tried = List<(Topic, List<Question>)>(), rivaled = Set<Topic>()
  for budget in 0..=conclusion_for(hidden, 4, none).calls_made {
    for finding in conclusion_for(hidden, 4, budget).findings {
      asked = (finding.topic, finding.evidence.map(cited => cited.question))
      if tried.has(asked) { continue }
      tried.push(asked)
      if expect_rivals_open(finding, hidden, hidden, 4) > 0 { rivaled.add(finding.topic) }
    }
  }

  expect rivaled.size == 4
}

// Every combination of block size, mapping and policy, with the inline limit going through all of
// its values alongside.
fn sweep() -> List<Layout> {
  var layouts = List<Layout>()
  for mapping in all_mappings() {
    for block_size in block_sizes {
      for placement in Placement.all {
        inline_limit = layouts.size % (max_inline_limit + 1)
        layouts.push(Layout { block_size, inline_limit, mapping, placement })
      }
    }
  }

  layouts
}

test "every layout of the sweep is found exactly" {
  set_time_limit(120s)
  for hidden in sweep() { expect_exact(hidden) }
}

test "on the smallest volume, only the mapping can be left open, and it's never lost" {
  set_time_limit(120s)
  for hidden in sweep() {
    for finding in conclusion_for(hidden, 1, none).findings {
      expect finding.open.has(setting_of(hidden, finding.topic))
      expect finding.topic == :mapping or finding.exact() is not none
    }
  }
}

test "an experiment that the volume refused isn't run again" {
  hidden = Layout { ..Layout.from_seed(1), block_size: 65_536, mapping: :pointers(20, 4) }
  evidence = conclusion_for(hidden, 2, none).findings[Int(Topic.mapping)].evidence
  expect evidence[0].answer is none
  expect evidence.count(cited => cited.question == evidence[0].question) == 1
}

// How many bytes the experiment would add to each file.
fn bytes_appended(experiment: Experiment) -> Map<Char, Int> {
  var bytes = Map<Char, Int>()
  for call in experiment.question.experiment().calls() {
    if call is :append(file, more) { bytes.get_or_insert(file, 0) += more }
  }

  bytes
}

fn expect_refusals_heeded(hidden: Layout, volume: Mebibytes, budget: Size?) {
  experiments = conclusion_for(hidden, volume, budget).findings.flat_map(one => one.evidence)
  for at, refused in experiments {
    if refused.answer is not none { continue }
    for later in experiments[at + 1..] {
      wanted = bytes_appended(later)
      expect bytes_appended(refused).any((file, bytes) => (wanted.get(file) else 0) < bytes)
    }
  }
}

test "once the volume has refused some files, no experiment asks for them or longer ones" (
  hidden: Layout,
  volume: SmallVolume,
  budget: ProbeBudget?,
) {
  expect_refusals_heeded(hidden, volume, budget)
}

// Generated layouts seldom have blocks so large that a search runs out of room.
test "refusals are heeded for every mapping, on volumes of a few dozen blocks" {
  set_time_limit(120s)
  (block_size, volume) = each((32_768, 1), (65_536, 1), (65_536, 2), (65_536, 3), (65_536, 4))
  for hidden in sweep().filter(layout => layout.block_size == block_size) {
    expect_refusals_heeded(hidden, volume, none)
  }
}
