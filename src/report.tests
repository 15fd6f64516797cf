import ./calls { Volume }
import ./detective { investigate }
import ./layout { Layout }
import ./simulator/file_system { FileSystem }

type Budget = Int where 0 <= it <= 120
type SmallVolume = Int where 1 <= it <= 8

// Writes out an item such as extents:2..4 as extents:2, extents:3 and extents:4.
fn expand(item: Str) -> List<Text> {
  range = item.split(':').first_where(part => part.contains("..")) else return [item]
  (first, some(last)) = range.cut_text("..") else panic("that's not a range")
  from = first.to_int() else panic("that's not a number")
  to = last.to_int() else panic("that's not a number")
  List.filled_by(to - from + 1, offset => item.replace(range, "{from + offset}"))
}

fn as_option(setting: Setting) -> Text {
  match setting {
    :block_size(size) => "{size}"
    :inline_limit(limit) => "{limit}"
    :mapping(mapping) => "{mapping}"
    :placement(placement) => placement.label
  }
}

test "the report lists just the open settings, and says why there are several" (
  hidden: Layout,
  volume: SmallVolume,
  budget: Budget?,
) with Volume = FileSystem(hidden, volume) {
  conclusion = investigate(budget)
  text = report(conclusion)
  for finding in conclusion.findings {
    start = "{finding.topic.title}: {if finding.open.size == 1 { "exactly" } else { "one of" }} "
    line = text.lines().first_where(line => line.starts_with(start)) else panic("it's missing")
    listed =
      line[start.size..].cut_text(" (").0.split(',').list().flat_map(item => expand(item.trim()))
    expect listed == finding.open.map(setting => as_option(setting))
    expect not remarks(finding, conclusion).is_empty()
    expect finding.evidence.all(cited => text.contains("\nExperiment {cited.number}: "))
  }
}

test mapping_meaning {
  :pointers(0, 8), 512 => [
    "A record has 0 direct pointers, and a pointer is 8 bytes.",
    "A map block appears as soon as a file leaves its record, and a second level past 32768 bytes.",
  ]
  :extents(1), 512     => ["A record holds 1 extent.", "A map block appears when a file is in 2 pieces."]
  :chain(4), 512       => ["One table chains every file's blocks, with 4 bytes for each block."]
}
