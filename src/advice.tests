// These tests run the suggestions on the simulator.
import random
import ./calls { Observation }
import ./layout { Mebibytes }
import ./samples { SmallVolume, candidates_after, expect_kept, on_new_volume, random_trace, record }

const most_rounds = 19

type LargeVolume = Int where 1024 <= it <= 4096
type TightBudget = Int where 2 <= it <= 12

// How many calls the trace has before the first suggestion.
type EarlierCalls = Int where 0 <= it <= 6

// Runs a suggestion, which has to be one experiment.
fn run(hidden: Layout, volume: Mebibytes, script: Script) -> List<Observation> {
  calls = script.calls()
  expect calls.first() == :format and calls.count(call => call == :format) == 1
  on_new_volume(hidden, volume, calls)
}

// Returns the candidates after a random trace of the layout that the seed hides.
fn starting_candidates(seed: Int, volume: Mebibytes, calls: EarlierCalls) -> Candidates {
  var rng = random.new(seed)
  candidates_after(volume, random_trace(edit rng, Layout.from_seed(seed), volume, calls))
}

// Follows the suggestions from a random trace until there's none, and returns what's left.
fn follow(seed: Int, volume: Mebibytes, calls: EarlierCalls) -> Candidates {
  var candidates = starting_candidates(seed, volume, calls), rounds = 0
  hidden = Layout.from_seed(seed)
  while advise(candidates, none) is :run(script) {
    before = candidates.count()
    for seen in run(hidden, volume, script) { candidates.narrow(seen) }
    expect 0 < candidates.count() < before
    rounds += 1
  }

  expect volume < 1024 or rounds <= most_rounds
  expect_kept(candidates, hidden)
  candidates
}

test "with room, the suggestions leave one layout, from any trace" (
  seed: Int,
  volume: LargeVolume,
  calls: EarlierCalls,
) {
  expect follow(seed, volume, calls).count() == 1
}

test "on a small volume, each one helps, and only the mapping may stay open" (
  seed: Int,
  volume: SmallVolume,
  calls: EarlierCalls,
) {
  left = follow(seed, volume, calls)
  expect left.count() == left.values(:mapping).size
}

fn would_narrow(candidates: Candidates, hidden: Layout, calls: [Call]) -> Bool {
  var left = copy candidates
  for seen in run(hidden, candidates.volume, Script.of(calls)) { left.narrow(seen) }
  left.count() < candidates.count()
}

// Where the budget is too small, it runs the whole experiment, so as to reach the later ones.
test "the suggestion is the first experiment that rules out a layout once it's cut" (
  seed: Int,
  is_small: Bool,
  calls: EarlierCalls,
  budget: TightBudget,
) {
  set_time_limit(120s)
  hidden = Layout.from_seed(seed)
  volume = if is_small { 1 } else { 1024 }
  var candidates = starting_candidates(seed, volume, calls)
  loop {
    advice = advise(candidates, budget)
    cuts = proposals(candidates).map(script => copy script.calls().first_items(budget))
    helpful = cuts.first_where(cut => would_narrow(candidates, hidden, cut))
    whole = first_helpful(candidates, proposals(candidates)) else {
      expect helpful is none
      expect advice == if candidates.count() == 1 { :settled } else { :volume_too_small }
      break
    }

    expect advise(candidates, none) == :run(whole)
    if helpful is some(first_calls) {
      expect advice is :run(script) and script.calls() == first_calls
    } else {
      expect advice == :budget_too_small
    }

    next = if advice is :run(script) { script } else { whole }
    for seen in run(hidden, volume, next) { candidates.narrow(seen) }
  }
}

test "with room, any budget finds the inline limit, 3 the block size and 10 the placement" (
  seed: Int,
  volume: LargeVolume,
  calls: EarlierCalls,
  budget: TightBudget,
) {
  var candidates = starting_candidates(seed, volume, calls)
  hidden = Layout.from_seed(seed)
  while advise(candidates, budget) is :run(script) {
    for seen in run(hidden, volume, script) { candidates.narrow(seen) }
  }

  expect candidates.limits == [hidden.inline_limit]
  expect budget < 3 or candidates.values(:block_size) == [:block_size(hidden.block_size)]
  expect budget < 10 or candidates.values(:placement) == [:placement(hidden.placement)]
}

// Takes each of `layouts` as the real one, and returns the most rounds that any of them needs.
fn rounds_to_settle(candidates: Candidates, layouts: [Layout]) -> Int {
  expect candidates.count() == layouts.size
  :run(script) = advise(candidates, none) else {
    expect layouts.size == 1
    return 0
  }

  var most = 0
  volume = candidates.volume
  for _, alike in layouts.group_by(
    layout => "{run(layout, volume, script).map(seen => "{seen}")}"
  ) {
    expect alike.size < layouts.size
    var next = copy candidates
    for seen in run(alike[0], volume, script) { next.narrow(seen) }
    most = max(most, rounds_to_settle(next, alike))
  }

  most + 1
}

test "every block size, mapping and placement is settled, whichever is the real one" {
  set_time_limit(120s)
  volume = each(1024, 4096)
  hidden = Layout { ..Layout.from_seed(1), inline_limit: 496 }
  candidates = candidates_after(volume, record(hidden, volume, [:append('a', 496)]))
  layouts = candidates.shapes().map(shape => shape.with_limit(496))
  expect layouts.size == 3200 and rounds_to_settle(candidates, layouts) <= most_rounds - 9
}

test "every inline limit is settled in 9 rounds, whichever is the real one" {
  hidden = Layout { block_size: 512, inline_limit: 0, mapping: :chain(8), placement: :best_fit }
  candidates = candidates_after(1024, run(hidden, 1024, Question.lands(512).experiment()))
  layouts = candidates.limits.map(inline_limit => Layout { ..hidden, inline_limit })
  expect layouts.size == 497 and rounds_to_settle(candidates, layouts) == 9
}
