// Chooses the experiment to run next, for someone who is recording a trace.
//
// With enough room and no budget, each proposal settles its question or halves it, so no trace
// needs more than 19 rounds: 1 for the block size, 9 for the inline limit, 1 for the scheme and its
// width, 6 for direct pointers, 1 for extents and 1 for the placement.
import ./calls { Call, Outcome }
import ./candidates { Candidates }
import ./layout { BlockSize, Layout, Mebibytes, sector_bytes }
import ./question { Question, Sample }
import ./replica/records { Records }
import ./replica/replica { Replica, Shape }
import ./script { Script, call_count }
import ./setting { Setting }

// This many wide block numbers fill a sector, and narrow ones only half of it.
const wide_in_sector = sector_bytes / 8

// An experiment needs `format` and one more call.
pub type Budget = Int where it >= 2

pub type Advice =
  | run(Script)
  | settled           // One layout is left.
  | volume_too_small  // No experiment that it knows would help.
  | budget_too_small  // Some would help, but none once it's cut.

// Cuts the next experiment to the budget. That may lose the calls that tell the candidates apart,
// so what's left has to be checked again, and then another experiment may have to take its place.
pub fn advise(candidates: Candidates, budget: Budget?) -> Advice uses nothing {
  claim if result is :run(script) and budget is some(limit) { call_count(script.steps) <= limit }

  // It blames the budget only if it finds that none of its experiments would help, once it's cut.
  claim if result is :budget_too_small {
    budget is some(limit) and every script in proposals(candidates) {
      not divides(candidates, script.cut_to(limit).calls())
    }
  }

  // The budget changes the choice only if the cut spoils it, and one that fits is left as it is.
  claim if next_experiment(candidates) is some(whole) {
    if budget is some(limit) and call_count(whole.steps) > limit {
      result == :run(whole.cut_to(limit)) or not divides(candidates, whole.cut_to(limit).calls())
    } else {
      result == :run(whole)
    }
  }

  // Cut or not, whichever candidate is the real one, another would have given something else.
  claim every real: Layout {
    if result is :run(script) {
      any rival: Layout {
        candidates.has(rival)
          and outcomes(rival, candidates.volume, script.calls())
            != outcomes(real, candidates.volume, script.calls())
      }
    }
  }

  whole = next_experiment(candidates) else {
    return if candidates.count() > 1 { :volume_too_small } else { :settled }
  }

  limit = budget else return :run(whole)
  for choice in [whole].list() + proposals(candidates) {
    script = choice.cut_to(limit)
    if divides(candidates, script.calls()) { return :run(script) }
  }

  :budget_too_small
}

// Returns none if no experiment that it knows would tell any two candidates apart.
pub fn next_experiment(candidates: Candidates) -> Script? uses nothing {
  // Whichever candidate is the real one, another would have given something else.
  claim every real: Layout {
    if result is some(script) {
      any rival: Layout {
        candidates.has(rival)
          and outcomes(rival, candidates.volume, script.calls())
            != outcomes(real, candidates.volume, script.calls())
      }
    }
  }

  proposals(candidates).first_where(script => divides(candidates, script.calls()))
}

fn proposals(candidates: Candidates) -> List<Script> {
  shape = candidates.shapes().first() else return []

  // The second file begins a block after the first. The later proposals can then count in blocks.
  var scripts =
    [Script.of([:format, :append('a', sector_bytes), :append('b', sector_bytes)])].list()
  middle_limit = candidates.limits[(candidates.limits.size - 1) / 2]
  scripts.push(Question.fits_record(middle_limit + 1).experiment())
  scripts.append(mapping_proposals(candidates.values(:mapping), shape.block_size))
  scripts.push(Question.lands(shape.block_size).experiment())
  scripts
}

fn mapping_proposals(open: [Setting], block_size: BlockSize) -> List<Script> {
  var directs = List<Int>(), most_extents = 0
  for setting in open {
    if setting is :mapping(:pointers(direct, _)) { _ = directs.push_unique(direct) }
    if setting is :mapping(:extents(in_record)) { most_extents = max(most_extents, in_record) }
  }

  // The first file's map is in the record, in one sector or in two, by its scheme and its width. A
  // chain needs a longer file than pointers do, since its last block has no entry.
  var lengths: List<Int> = [max(directs.max() else 0, 1) + wide_in_sector + 1]

  // The next needs a map block with half of the counts. Shorter ones follow, in case it has no
  // room.
  directs.sort()
  for direct in reverse directs[..directs.size.ceil_div(2)] { lengths.push(direct + 1) }

  var files = lengths.map(blocks => Sample { block_size, blocks, is_scattered: false })

  // As a scattered file grows, one of its appends makes the first overflow block.
  files.push(Sample { block_size, blocks: most_extents + 1, is_scattered: true })
  files.map(file => Script { steps: file.setup() })
}

// Returns whether it found two candidates that give the calls different outcomes.
fn divides(candidates: Candidates, calls: [Call]) -> Bool {
  claim if result {
    any one: Layout, other: Layout {
      candidates.has(one)
        and candidates.has(other)
        and outcomes(one, candidates.volume, calls) != outcomes(other, candidates.volume, calls)
    }
  }

  shapes = candidates.shapes()
  (some(shape), some(lowest), some(highest)) =
    (shapes.first(), candidates.limits.first(), candidates.limits.last()) else return false

  volume = candidates.volume
  expected = outcomes(shape.with_limit(highest), volume, calls)
  shapes.any(rival => outcomes(rival.with_limit(lowest), volume, calls) != expected)
}

// Stops at the first call that's refused, as `repeat` does.
fn outcomes(layout: Layout, volume: Mebibytes, calls: [Call]) -> List<Outcome> {
  var replica = Replica(Shape.of(layout), volume), records = Records()
  var predicted = List<Outcome>()
  for call in calls {
    outcome = replica.predict(edit records, call, layout.inline_limit)
    predicted.push(outcome)
    if outcome.refusal is not none { break }
  }

  predicted
}
