// Probes every layout of the family on the default volume, and checks that each setting is found
// exactly, in few calls. It takes about a minute on four cores, so the gate leaves it out.
//
//   stet build slow/every_layout.stet -o tmp/every_layout && tmp/every_layout
import cores
import /src/calls { Volume }
import /src/detective { investigate }
import /src/layout { Layout, Mapping, Placement, all_mappings, block_sizes, max_inline_limit }
import /src/setting { Topic, setting_of }
import /src/simulator/file_system { FileSystem }

data Tally { probed: Int = 0, missed: Int = 0, most_calls: Int = 0 }

fn probe_each_layout(mapping: Mapping) -> Tally {
  var tally = Tally {}
  for block_size in block_sizes {
    for inline_limit in 0..=max_inline_limit {
      for placement in Placement.all {
        hidden = Layout { block_size, inline_limit, mapping, placement }
        conclusion = with Volume = FileSystem(hidden, 1024) { investigate(none) }
        found = conclusion.findings.filter_map(finding => finding.exact())
        tally.probed += 1
        tally.missed += Int(found != Topic.all.map(topic => setting_of(hidden, topic)))
        tally.most_calls = max(tally.most_calls, conclusion.calls_made)
      }
    }
  }

  tally
}

fn main() -> u8 {
  mappings = all_mappings()
  var is_good = true
  for at, tally in cores.map(mappings, mapping => probe_each_layout(mapping)) {
    Console.print("{mappings[at]}: {tally}")
    allowed = if mappings[at] is :extents(_) { 125 } else { 65 }
    if tally.missed > 0 or tally.most_calls > allowed { is_good = false }
  }

  Console.print(if is_good { "passed" } else { "FAILED" })
  if is_good { 0 } else { 1 }
}
