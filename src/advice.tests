// These tests run the suggestions on the simulator.
import random
import ./calls { Observation }
import ./layout { Mapping }
import ./samples { random_trace, record }

const most_rounds = 19

type LargeVolume = Int where 1024 <= it <= 4096
type SmallVolume = Int where 1 <= it <= 8
type FewCalls = Int where 0 <= it <= 6

// Returns what `repeat` would print.
fn run(hidden: Layout, volume: Mebibytes, script: Script) -> List<Observation> {
  calls = script.calls()
  expect calls.first() == :format and calls.count(call => call == :format) == 1
  trace = record(hidden, volume, calls)
  refused = trace.find_where(seen => seen.outcome.refusal is not none) else return trace
  trace[..=refused]
}

// Follows the suggestions from a random trace until there's none, and returns what's left.
fn follow(seed: Int, volume: Mebibytes, calls: FewCalls) -> Candidates {
  var rng = random.new(seed), candidates = Candidates(volume), rounds = 0
  hidden = Layout.from_seed(seed)
  for seen in random_trace(edit rng, hidden, volume, calls) { candidates.narrow(seen) }
  while advise(candidates, none) is :run(script) {
    before = candidates.count()
    for seen in run(hidden, volume, script) { candidates.narrow(seen) }
    expect 0 < candidates.count() < before
    rounds += 1
  }

  expect volume < 1024 or rounds <= most_rounds
  expect candidates.shapes().has(Shape.of(hidden)) and candidates.limits.has(hidden.inline_limit)
  candidates
}

test "with room, the suggestions leave one layout, from any trace" (
  seed: Int,
  volume: LargeVolume,
  calls: FewCalls,
) {
  expect follow(seed, volume, calls).count() == 1
}

test "on a small volume, each one helps, and only the mapping may stay open" (
  seed: Int,
  volume: SmallVolume,
  calls: FewCalls,
) {
  left = follow(seed, volume, calls)
  expect left.count() == left.values(:mapping).size
}

type TightBudget = Int where 2 <= it <= 12

fn would_narrow(candidates: Candidates, hidden: Layout, calls: [Call]) -> Bool {
  var left = copy candidates
  for seen in run(hidden, candidates.volume, Script.of(calls)) { left.narrow(seen) }
  left.count() < candidates.count()
}

// Where the budget is too small, it runs the whole experiment, so as to reach the later ones.
test "the suggestion is the first experiment that rules out a layout once it's cut" (
  seed: Int,
  is_small: Bool,
  calls: FewCalls,
  budget: TightBudget,
) {
  set_time_limit(120s)
  hidden = Layout.from_seed(seed)
  volume = if is_small { 1 } else { 1024 }
  var rng = random.new(seed), candidates = Candidates(volume)
  for seen in random_trace(edit rng, hidden, volume, calls) { candidates.narrow(seen) }
  loop {
    advice = advise(candidates, budget)
    cuts = proposals(candidates).map(script => copy script.calls().first_items(budget))
    helpful = cuts.first_where(cut => would_narrow(candidates, hidden, cut))
    whole = first_helpful(candidates, proposals(candidates)) else {
      expect helpful is none
      expect advice == if candidates.count() == 1 { :settled } else { :volume_too_small }
      break
    }

    expect advise(candidates, none) == :run(whole)
    if helpful is some(first_calls) {
      expect advice is :run(script) and script.calls() == first_calls
    } else {
      expect advice == :budget_too_small
    }

    next = if advice is :run(script) { script } else { whole }
    for seen in run(hidden, volume, next) { candidates.narrow(seen) }
  }
}

test "with room, any budget finds the inline limit, 3 the block size and 10 the placement" (
  seed: Int,
  volume: LargeVolume,
  calls: FewCalls,
  budget: TightBudget,
) {
  var rng = random.new(seed), candidates = Candidates(volume)
  hidden = Layout.from_seed(seed)
  for seen in random_trace(edit rng, hidden, volume, calls) { candidates.narrow(seen) }
  while advise(candidates, budget) is :run(script) {
    for seen in run(hidden, volume, script) { candidates.narrow(seen) }
  }

  expect candidates.limits == [hidden.inline_limit]
  expect budget < 3 or candidates.values(:block_size) == [:block_size(hidden.block_size)]
  expect budget < 10 or candidates.values(:placement) == [:placement(hidden.placement)]
}

// Takes each of `layouts` as the real one, and returns the most rounds that any of them needs.
fn rounds_to_settle(candidates: Candidates, layouts: [Layout]) -> Int {
  expect candidates.count() == layouts.size
  :run(script) = advise(candidates, none) else {
    expect layouts.size == 1
    return 0
  }

  var most = 0
  volume = candidates.volume
  for _, alike in layouts.group_by(
    layout => "{run(layout, volume, script).map(seen => "{seen}")}"
  ) {
    expect alike.size < layouts.size
    var next = copy candidates
    for seen in run(alike[0], volume, script) { next.narrow(seen) }
    most = max(most, rounds_to_settle(next, alike))
  }

  most + 1
}

fn candidates_after(hidden: Layout, volume: Mebibytes, calls: [Call]) -> Candidates {
  var candidates = Candidates(volume)
  for seen in record(hidden, volume, calls) { candidates.narrow(seen) }
  candidates
}

test "every block size, mapping and placement is settled, whichever is the real one" {
  set_time_limit(120s)
  volume = each(1024, 4096)
  hidden = Layout { ..Layout.from_seed(1), inline_limit: 496 }
  candidates = candidates_after(hidden, volume, [:append('a', 496)])
  layouts = candidates.shapes().map(shape => shape.with_limit(496))
  expect layouts.size == 3200 and rounds_to_settle(candidates, layouts) <= most_rounds - 9
}

test "every inline limit is settled in 9 rounds, whichever is the real one" {
  hidden = Layout { block_size: 512, inline_limit: 0, mapping: :chain(8), placement: :best_fit }
  candidates = candidates_after(hidden, 1024, Question.lands(512).experiment().calls())
  layouts = candidates.limits.map(inline_limit => Layout { ..hidden, inline_limit })
  expect layouts.size == 497 and rounds_to_settle(candidates, layouts) == 9
}
