// Finds the slow costs that several plug-ins share.
//
// A shared cost is first taken for the own cost of whichever plug-in the search meets first, which
// hides the rest. They show once that one is left out, and each is then charged in full. The cost
// has now been counted too often, and watches of pairs tell between whom.
part of tracing

// Looks for what's still gained without the plug-ins that have been charged.
fn Tracer.find_sharers(edit self, metrics: [Metric]) {
  charges = metrics.flat_map(metric => @charges(metric))
  if charges.is_empty() { return }

  // Leaving them all out at once takes the fewest watches. But what's left may need one of them, or
  // may fail.
  left_out = @plugins_of(charges).union(@baffling)
  rest = @study.rules.with_needs(@study.in_use.difference(left_out))
  has_lasted = @trace_rest(rest, metrics)
  for cost in charges {
    if not has_lasted or cost.cause.applies_to(rest) {
      _ = @trace_rest(@study.rules.without(@study.in_use, Set.of(cost.cause.plugins())), metrics)
    }
  }
}

// Returns false if the combination keeps failing.
fn Tracer.trace_rest(edit self, loaded: Combination, metrics: [Metric]) -> Bool {
  rest = Gap { low: Set(), high: loaded }
  for metric in metrics {
    least = @least_to_share(metric) else continue
    @trace_gap(rest, metric, least, least) catch Avoided(_) { return false }
  }

  true
}

// The own and shared costs that have been found in this metric. A small figure beside a large one,
// such as the work of loading the memory, is too noisy to follow by itself.
fn Tracer.charges(self, metric: Metric) -> List<SlowCost> {
  @found.filter(cost => {
    least = if cost.gain.over_threshold().is_empty() { metric.faintest } else { metric.threshold }
    cost.cause is not :clash(_) and cost.gain.of(metric) >= least
  })
}

// The plug-ins that have these costs, with the rest of their combined groups.
fn Tracer.plugins_of(self, costs: [SlowCost]) -> Combination {
  named = costs.flat_map(cost => cost.cause.plugins())
  @study.in_use.filter(name => named.any(plugin => @study.rules.are_inseparable(plugin, name)))
}

fn Tracer.least_to_share(self, metric: Metric) -> F64? {
  worth_following(try @charges(metric).map(cost => cost.gain.of(metric)).min(), metric)
}

// Returns true if it has found a cost that was counted twice, and has made it a shared one.
fn Tracer.find_overlap(edit self, metric: Metric) -> Bool {
  suspects = @suspects(metric)
  if suspects.is_empty() { return false }
  least = @least_to_share(metric) else panic("the suspects have been charged")
  if not @is_overcharged(metric, least) { return false }

  for suspect in suspects {
    overlap = Gain {}.minus(@interaction(suspect.square) catch Avoided(_) { continue })
    if overlap.of(metric) >= least
        and @is_clear(overlap.of(metric), suspect.square.corners(), metric) {
      @share(suspect, overlap)
      return true
    }
  }

  false
}

// In the set in use, a cost that's untraced can make up for one that's counted twice. So the
// charged plug-ins are watched by themselves too.
fn Tracer.is_overcharged(self, metric: Metric, least: F64) -> Bool {
  if @rise(Gap { low: Set(), high: @study.in_use }).of(metric) <= -least { return true }
  charged = Gap { low: Set(), high: @study.rules.with_needs(@plugins_of(@charges(metric))) }
  (@rise(charged) catch Avoided(_) { return false }).of(metric) <= -least
}

// Two costs that may be partly the same one, and the watches that would tell.
data Suspect { first: SlowCost, second: SlowCost, square: Square }

fn Suspect.as_shared(self) -> Cause {
  :shared((@first.cause.plugins() + @second.cause.plugins()).sorted())
}

// The likeliest come first: those that haven't been seen to add up, and are the nearest in size.
// Adding to a shared cost comes before starting another.
fn Tracer.suspects(self, metric: Metric) -> List<Suspect> {
  charges = @charges(metric)
  var suspects = List<Suspect>()
  for at, second in charges {
    for first in charges[..at] {
      (one, other) = (@plainest_of(first, metric), @plainest_of(second, metric))
      suspect = Suspect { first, second, square: Square(@study.rules, one, other) }
      if not first.cause.plugins().any(plugin => second.cause.plugins().has(plugin))
          and not @study.rules.with_needs(only(one)).has(other)
          and not @study.rules.with_needs(only(other)).has(one)
          and not @found.any(cost => cost.cause == suspect.as_shared()) {
        suspects.push(suspect)
      }
    }
  }

  suspects.sorted_by(suspect => {
    (one, other) = (suspect.first.gain.of(metric), suspect.second.gain.of(metric))
    (
      @have_added_up(suspect, metric),
      max((one - other).abs() - metric.tolerance(max(one, other)), 0.0),
      -suspect.as_shared().plugins().size,
    )
  })
}

// The plug-in that can best stand for a cost, since it has the least besides.
fn Tracer.plainest_of(self, cost: SlowCost, metric: Metric) -> Text {
  plugins = cost.cause.plugins()
  plugins.min_by(plugin => evidence.total(@found, only(plugin)).of(metric))
    else panic("a cost that's found has plug-ins")
}

// Whether a watch that paid both costs has gained as much as was expected.
fn Tracer.have_added_up(self, suspect: Suspect, metric: Metric) -> Bool {
  @made.any(
    watch => suspect.first.cause.applies_to(watch.loaded)
      and suspect.second.cause.applies_to(watch.loaded)
      and watch.gain() is some(gain)
      and gain.minus(@expected(watch.loaded)).of(metric) > -metric.threshold
  )
}

// Moves as much of the overlap as both costs have into one that all their plug-ins share.
fn Tracer.share(edit self, suspect: Suspect, overlap: Gain) {
  (first, second) = (suspect.first, suspect.second)
  moved = Gain.by(
    metric => max(min(overlap.of(metric), min(first.gain.of(metric), second.gain.of(metric))), 0.0)
  )

  // What's left of a cost may be only the noise in what was taken from it.
  left = [first, second].map(cost => SlowCost {
    cause: cost.cause,
    gain: @without_noise(cost.gain.minus(moved), moved, suspect.square),
  })

  @found.retain(cost => cost.cause != first.cause and cost.cause != second.cause)
  @found.append(left + [SlowCost { cause: suspect.as_shared(), gain: moved }])
}

fn Tracer.without_noise(self, left: Gain, taken: Gain, square: Square) -> Gain {
  kept = Metric.all.filter(
    metric => taken.of(metric) < metric.faintest
      or (left.of(metric) >= metric.threshold
        and @is_clear(left.of(metric), square.corners(), metric))
  )
  Gain.by(metric => if kept.has(metric) { left.of(metric) } else { 0.0 })
}
