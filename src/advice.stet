// Chooses the experiment to run next, for someone who is recording a trace.
//
// With enough room and no budget, each proposal settles its question or halves it, so no trace
// needs more than 19 rounds: 1 for the block size, 9 for the inline limit, 1 for the scheme and its
// width, 6 for direct pointers, 1 for extents and 1 for the placement.
import ./calls { Call }
import ./candidates { Candidates }
import ./layout { BlockSize, Layout, sector_bytes }
import ./question { Question, Sample }
import ./replica/group { predict }
import ./script { Script, call_count }
import ./setting { Setting }

// This many wide block numbers fill a sector, and narrow ones only half of it.
const wide_in_sector = sector_bytes / 8

// An experiment needs `format` and one more call.
pub type Budget = Int where it >= 2

pub type Advice =
  | run(Script)
  | settled           // One layout is left.
  | volume_too_small  // No experiment that it knows would help.
  | budget_too_small  // Some would help, but none once it's cut.

// Chooses the first proposal that would rule out a layout, and cuts it to the budget.
pub fn advise(candidates: Candidates, budget: Budget?) -> Advice uses nothing {
  claim if result is :run(script) and budget is some(limit) { call_count(script.steps) <= limit }

  // It blames the budget only if it finds that none of its experiments would help, once it's cut.
  claim if result is :budget_too_small {
    budget is some(limit) and every script in proposals(candidates) {
      not divides(candidates, script.cut_to(limit).calls())
    }
  }

  // The budget changes the choice only if the cut spoils it, and one that fits is left as it is.
  claim if first_helpful(candidates, proposals(candidates)) is some(whole) {
    if budget is some(limit) and call_count(whole.steps) > limit {
      result == :run(whole.cut_to(limit)) or not divides(candidates, whole.cut_to(limit).calls())
    } else {
      result == :run(whole)
    }
  }

  // Cut or not, whichever candidate is the real one, another would have given something else.
  claim every real: Layout {
    if result is :run(script) {
      any rival: Layout {
        candidates.has(rival)
          and predict(rival, candidates.volume, script.calls())
            != predict(real, candidates.volume, script.calls())
      }
    }
  }

  scripts = proposals(candidates)
  choice = first_helpful(candidates, scripts) else {
    return if candidates.count() > 1 { :volume_too_small } else { :settled }
  }

  limit = budget else return :run(choice)
  cut = choice.cut_to(limit)
  if divides(candidates, cut.calls()) { return :run(cut) }

  // The cut lost the calls that tell the candidates apart, so another experiment takes its place.
  others = scripts.filter(script => script != choice).map(script => script.cut_to(limit))
  :run(first_helpful(candidates, others) else return :budget_too_small)
}

fn first_helpful(candidates: Candidates, scripts: [Script]) -> Script? {
  scripts.first_where(script => divides(candidates, script.calls()))
}

// The experiments that it knows, for the block size, the inline limit, the mapping and the
// placement, in that order. The last two count in blocks, so the block size has to come first.
fn proposals(candidates: Candidates) -> List<Script> {
  shape = candidates.shapes().first() else return []

  // File b begins one block after file a, which shows the block size.
  var scripts =
    [Script.of([:format, :append('a', sector_bytes), :append('b', sector_bytes)])].list()

  // This file leaves its record with the lower half of the limits, and stays with the rest.
  middle_limit = candidates.limits[(candidates.limits.size - 1) / 2]
  scripts.push(Question.fits_record(middle_limit + 1).experiment())

  scripts.append(mapping_proposals(candidates.values(:mapping), shape.block_size))
  scripts.push(Question.lands(shape.block_size).experiment())
  scripts
}

// Each of these writes one file, and the map that it gets tells some of the open mappings apart.
fn mapping_proposals(open: [Setting], block_size: BlockSize) -> List<Script> {
  var directs = List<Int>(), most_extents = 0
  for setting in open {
    if setting is :mapping(:pointers(direct, _)) { _ = directs.push_unique(direct) }
    if setting is :mapping(:extents(in_record)) { most_extents = max(most_extents, in_record) }
  }

  directs.sort()
  var files = [file_for_scheme(directs.last() else 0, block_size)].list()
  files.append(files_for_direct_pointers(directs, block_size))
  files.push(file_for_extents(most_extents, block_size))
  files.map(file => Script { steps: file.setup() })
}

// Shows the scheme and its width. Extents map this file from its record. Pointers and a chain keep
// its block numbers in different places, and need a second sector for them only if they're wide.
fn file_for_scheme(most_direct: Int, block_size: BlockSize) -> Sample {
  // A direct block has no number in those sectors, and a chain's last block has no entry.
  unlisted = max(most_direct, 1)
  Sample { block_size, blocks: unlisted + wide_in_sector + 1, is_scattered: false }
}

// Shows how many pointers are direct, where `directs` has the numbers that are still open, in
// order. A file needs a map block just if it has more blocks than that, so the first file, which is
// one block past the middle number, halves them. Shorter ones follow, in case it has no room.
fn files_for_direct_pointers(directs: [Int], block_size: BlockSize) -> List<Sample> {
  lower_half = directs[..directs.size.ceil_div(2)]
  lower_half.reversed()
    .map(direct => Sample { block_size, blocks: direct + 1, is_scattered: false })
}

// Shows how many extents a record holds. Each append adds an extent to this file, and the first
// that doesn't fit in the record makes an overflow block.
fn file_for_extents(most_extents: Int, block_size: BlockSize) -> Sample {
  Sample { block_size, blocks: most_extents + 1, is_scattered: true }
}

// Returns whether it found two candidates that give the calls different outcomes.
//
// It needn't try every pairing of a shape with a limit. Suppose that every shape, at the lowest
// limit, agrees with the first shape at the highest. Then the shapes agree with each other, and the
// first agrees with itself at both limits. An append's traffic shows whether its file stayed in the
// record, so each file stays at both limits or at neither, and those between make no difference.
fn divides(candidates: Candidates, calls: [Call]) -> Bool {
  claim if result {
    any one: Layout, other: Layout {
      candidates.has(one)
        and candidates.has(other)
        and predict(one, candidates.volume, calls) != predict(other, candidates.volume, calls)
    }
  }

  shapes = candidates.shapes()
  (some(shape), some(lowest), some(highest)) =
    (shapes.first(), candidates.limits.first(), candidates.limits.last()) else return false

  volume = candidates.volume
  expected = predict(shape.with_limit(highest), volume, calls)
  shapes.any(rival => predict(rival.with_limit(lowest), volume, calls) != expected)
}
