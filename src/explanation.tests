// A plain version of an explanation, which runs each layout on the simulator.
import random
import ./layout { InlineLimit, Layout, max_inline_limit }
import ./samples { fitting_calls, random_trace }
import ./setting { setting_of }

// A layout, and how many of the trace's calls it fits.
data Rival { layout: Layout, lasted: Int }

// The least limit that keeps the same files in their records as this one does.
fn least_like(limit: InlineLimit, trace: [Observation]) -> InlineLimit {
  var sizes = Map<Char, Int>(), least = 0
  for seen in trace {
    if seen.call is :format { sizes.clear() }
    if seen.call is :remove(file) { _ = sizes.swap_remove(file) }
    if seen.call is :append(file, bytes) {
      sizes.get_or_insert(file, 0) += bytes
      if sizes[file] <= limit { least = max(least, sizes[file]) }
    }
  }

  least
}

// What's open after so many calls, with each limit standing for those that are like it.
fn open_after(rivals: [Rival], calls: Int, topic: Topic) -> Set<Setting> {
  Set.of(
    rivals.filter(rival => rival.lasted >= calls).map(rival => setting_of(rival.layout, topic))
  )
}

test "an explanation agrees with a plain one" (seed: Int) {
  set_time_limit(120s)
  var rng = random.new(seed)
  hidden = Layout.from_seed(seed)
  trace = [3, 1, 2].flat_map(calls => random_trace(edit rng, hidden, 2, calls))
  alike = List.filled_by(max_inline_limit + 1, limit => least_like(limit, trace))
  limits = Set.of(alike).keys()
  layouts = Candidates(2).shapes().flat_map(shape => limits.map(limit => shape.with_limit(limit)))
  rivals = layouts.map(layout => Rival { layout, lasted: fitting_calls(layout, 2, trace) })

  var bounds = List<Int>(), excerpts = List<Excerpt>()
  for at, seen in trace {
    if seen.call is :format { bounds.push(at) }
    if not rivals.any(rival => rival.lasted == at) { continue }
    start = bounds[bounds.size - 1]
    if excerpts.last()?.number != bounds.size {
      excerpts.push(Excerpt { number: bounds.size, first_line: start + 1 })
    }

    excerpts[excerpts.size - 1].calls = trace[start..=at].map(made => made.call)
    excerpts[excerpts.size - 1].telling.push(seen)
  }

  bounds.push(trace.size)
  explanation = Explanation(Recording.parse(trace.map(seen => "{seen}\n").join("")), 2)
  expect explanation.excerpts == excerpts

  fitting = rivals.filter(rival => rival.lasted == trace.size)
  expect explanation.candidates.count()
    == fitting.sum(rival => alike.count(least => least == rival.layout.inline_limit))

  for topic in Topic.all {
    opens = bounds.map(calls => open_after(rivals, calls, topic))
    cited = List.filled_by(bounds.size - 1, at => at + 1).filter(at => opens[at] != opens[at - 1])
    open = topic.settings().filter(setting => {
      like = if setting is :inline_limit(limit) {
        Setting.inline_limit(alike[limit])
      } else {
        setting
      }

      opens[opens.size - 1].has(like)
    })

    expect explanation.shortlists[Int(topic)] == Shortlist { topic, open, cited }
  }
}
