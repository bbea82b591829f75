// Traces what the set in use gains over a watch to its causes.
//
// The search is written as if it could watch any combination at will. When it asks for a watch that
// hasn't been made, it stops, and that's the next one to make. It's then run again from the start,
// so it depends only on the study and the watches so far.
part sharing

import ./costs { Cause }
import ./evidence { Evidence, SlowCost, is_earned }
import ./gain { Gain }
import ./gaps { Gap, Square, step_to }
import ./metrics { Metric }
import ./rules { Combination, only }
import ./study { Study }
import ./tallies { Tallies }
import ./trials { repeats }
import ./watches { Watch, as_trials, are_conclusive, gains_of, spread, typical_gain }

// The costs that have been found so far. Tracing is done if nothing is wanted.
pub data Trace { costs: List<SlowCost>, wanted: Combination? }

// The study has the needs that were found.
pub fn trace(study: Study, made: [Watch]) -> Trace {
  claim every cost in result.costs { is_earned(study.rules, made, cost) }

  var tracer = Tracer { study, made, tallies: Tallies(as_trials(made)) }
  var wanted: Combination? = none
  tracer.run() catch e {
    Wanted(next) = e else panic("the set in use and no plug-ins are never avoided")
    wanted = next.loaded
  }

  Trace { costs: Evidence { rules: study.rules, made, proposed: tracer.found }.earned(), wanted }
}

type Tracer {
  study: read Study,
  made: [Watch],
  tallies: Tallies,
  found: List<SlowCost> = [],
  baffling: Combination = Set(),  // Each has added a cost for which no cause could be found.
}

type Wanted { loaded: Combination }

// The search has asked for a combination that keeps failing, and has to do without.
type Avoided {}

fn Tracer.run(edit self) {
  whole = Gap { low: Set(), high: @study.in_use }

  // With nothing to trace, four watches are enough, even if one of them is odd.
  @want(whole.low, 1)
  @make_sure(whole.high)
  if gains_of(@made, whole.high).size < 3 { @want(whole.low, 2) }
  traced = @rise(whole).over_threshold()
  if traced.is_empty() { return }
  @make_sure(whole.low)

  // Each cost that's found can uncover others.
  loop {
    count = @found.size

    // Causes that are small by themselves are looked for only if too much is left without them.
    for metric in Metric.all {
      @trace_gap(whole, metric, metric.threshold, metric.threshold)
    }

    for metric in Metric.all { @trace_gap(whole, metric, metric.threshold, metric.faintest) }
    @find_sharers(traced)
    if @found.size > count { continue }

    for metric in traced {
      while @find_overlap(metric) {}
    }

    if @found.size == count { break }
  }

  @double_check(@rise(whole))
}

// Repeats the watches that a figure rests on, wherever one odd watch could have spoiled it.
fn Tracer.double_check(self, untraced: Gain) {
  shown = Evidence { rules: @study.rules, made: @made, proposed: @found }
  for cost in @found {
    is_own = cost.cause is :own(_) and not cost.gain.over_threshold().is_empty()
    if is_own or Metric.all.any(metric => shown.is_lacking(cost, metric)) {
      for loaded in @measures_of(cost.cause) { @make_sure(loaded) }
    }
  }

  // A watch of named plug-ins alone can't look odd, since their costs were measured by it.
  adds_up = Metric.all.all(metric => untraced.of(metric).abs() < metric.threshold)
  named = @study.rules.with_needs(@plugins_of(@found))
  for watch in @made {
    gain = watch.gain() else continue
    if not @study.in_use.has_all(watch.loaded) or not @study.rules.allows(watch.loaded) { continue }

    // Any part of the set in use may be what a removal leaves, and then gives its figures.
    if @is_odd(watch.loaded, gain, untraced) or (not adds_up and named.has_all(watch.loaded)) {
      @make_sure(watch.loaded)
    }
  }
}

// The smallest combinations with and without each of the cause's plug-ins.
fn Tracer.measures_of(self, cause: Cause) -> List<Combination> {
  cause.plugins().flat_map(plugin => {
    wanted = if cause is :clash(plugins) { Set.of(plugins) } else { only(plugin) }
    step = step_to(@study.rules, @study.rules.with_needs(wanted), plugin)
    List<Combination>() + [step.high, step.low]
  })
}

// Whether the gain is off by more than noise, and more than what's untraced could account for.
fn Tracer.is_odd(self, loaded: Combination, gain: Gain, untraced: Gain) -> Bool {
  off = gain.minus(@expected(loaded))
  Metric.all.any(metric => {
    (left, noise) = (untraced.of(metric), metric.tolerance(gain.of(metric)))
    not (min(left, 0.0) - noise <= off.of(metric) <= max(left, 0.0) + noise)
  })
}

// What the application and the costs that have been found come to.
fn Tracer.expected(self, loaded: Combination) -> Gain {
  application = typical_gain(@made, Set()) else panic("that's watched first")
  application.plus(evidence.total(@found, loaded))
}

// Looks for causes of at least `least`, until less than `goal` is left in the gap.
fn Tracer.trace_gap(edit self, gap: Gap, metric: Metric, goal: F64, least: F64) {
  var dead_ends = List<Gap>()
  while @rise(gap).of(metric) >= goal
      and @rises_clearly(gap, metric)
      and @first_step(gap, metric, least, dead_ends) is some(step) {
    if not @explain(step, metric) { dead_ends.push(step) }
  }
}

// Halves the gap, down to the lowest step in it that rises by `least` and can't be halved.
fn Tracer.first_step(self, gap: Gap, metric: Metric, least: F64, dead_ends: [Gap]) -> Gap? {
  if @rise(gap).of(metric) < least or dead_ends.has(gap) { return none }
  if gap.middle(@study) is none { return gap }
  middle = try @lasting_middle(gap)
  @first_step(Gap { low: copy gap.low, high: middle }, metric, least, dead_ends)
    else @first_step(Gap { low: middle, high: copy gap.high }, metric, least, dead_ends)
}

// Splits the gap in the first way that lasts a watch. Each way is tried before any is repeated.
fn Tracer.lasting_middle(self, gap: Gap) -> Combination? {
  var failed = List<Combination>()
  for way in 0..gaps.ways {
    middle = try gap.middle(@study, way)
    tally = @tallies.of(middle)
    if tally.has_settled() { return middle }
    if tally.tries() == 0 { fail Wanted { loaded: middle } }
    failed.push(middle)
  }

  for middle in failed { @want(middle, 1) }
  none
}

// Returns true if it has found a cause for some of the step's rise.
fn Tracer.explain(edit self, step: Gap, metric: Metric) -> Bool {
  plugin = step.only_plugin(@study) else return false
  alone = @study.rules.with_needs(only(plugin))
  is_own = @try_own(plugin, alone, metric) catch Avoided(_) {
    return @try_own(plugin, step.high, metric) catch Avoided(_) { false }
  }

  if is_own { return true }
  if not @rises_clearly(step, metric) { return false }

  // It takes something else that was loaded, so the rest are halved while the plug-in stays.
  with_rest = Gap { low: alone, high: step.high }
  least = worth_following(@rise(step).of(metric), metric)
  var dead_ends = List<Gap>(), doubted: List<Combination> = [step.low, step.high, alone]
  while @first_step(with_rest, metric, least, dead_ends) is some(other_step) {
    doubted.append([other_step.low, other_step.high])
    if other_step.only_plugin(@study) is some(other) {
      square = Square(@study.rules, plugin, other)
      if (@try_clash(square, metric) catch Avoided(_) { false }) { return true }
      doubted.append(square.corners())
    }

    dead_ends.push(other_step)
  }

  // If one of these was an odd watch, the search takes another way next time.
  for loaded in doubted { @make_sure(loaded) }
  @baffling.add(plugin)
  false
}

// The least rise to follow, in a search for the other side of a cost of this size.
fn worth_following(amount: F64, metric: Metric) -> F64 {
  (0.75 * amount).clamp(metric.faintest, metric.threshold)
}

// Measures the plug-in by leaving it out of `loaded`.
fn Tracer.try_own(edit self, plugin: Text, loaded: Combination, metric: Metric) -> Bool {
  gap = step_to(@study.rules, loaded, plugin)
  @accept(SlowCost { cause: :own(plugin), gain: @rise(gap) }, [gap.high, gap.low], metric)
}

fn Tracer.try_clash(edit self, square: Square, metric: Metric) -> Bool {
  together = @interaction(square)

  // The two may also share something.
  gain = Gain.by(any_metric => max(together.of(any_metric), 0.0))
  @accept(SlowCost { cause: :clash(square.plugins), gain }, square.corners(), metric)
}

// How much more two plug-ins gain together than apart.
fn Tracer.interaction(self, square: Square) -> Gain {
  @rise(square.with_other).minus(@rise(square.without_other))
}

// Adds a cost if it's shown twice. The combinations that measured it are watched again, unless the
// search has already shown it a second time.
fn Tracer.accept(edit self, more: SlowCost, measured: [Combination], metric: Metric) -> Bool {
  had = @found.first_where(cost => cost.cause == more.cause)?.gain else Gain {}
  if more.gain.of(metric) < metric.faintest or had.of(metric) != 0.0 { return false }

  cost = SlowCost { cause: more.cause, gain: had.plus(more.gain) }
  shown = Evidence { rules: @study.rules, made: @made, proposed: @found }
  if Metric.all.any(other => shown.is_lacking(cost, other)) {
    for loaded in measured { @make_sure(loaded) }
  }

  if shown.is_lacking(cost, metric) or not @is_clear(cost.gain.of(metric), measured, metric) {
    return false
  }

  @found.retain(other => other.cause != cost.cause)
  @found.push(cost)
  true
}

// A small difference between large, noisy figures can be shown twice by chance. So it takes three
// watches of each combination that measured it, and has to stand clear of how they vary.
fn Tracer.is_clear(self, amount: F64, measured: [Combination], metric: Metric) -> Bool {
  gains = measured.map(loaded => gains_of(@made, loaded))
  spreads = gains.map(of_one => spread(of_one, metric))
  widest = max(spreads.max() else 0.0, spread(gains_of(@made, @study.in_use), metric))
  is_large = gains.all(of_one => of_one.all(gain => amount >= metric.tolerance(gain.of(metric))))
  if is_large or amount >= metric.faintest + 8.0 * widest { return true }

  for loaded in measured { @want(loaded, 3) }
  amount >= metric.faintest + spreads.sum() / 2.0
}

fn Tracer.rises_clearly(self, gap: Gap, metric: Metric) -> Bool {
  @is_clear(@rise(gap).of(metric), [gap.low, gap.high], metric)
}

// How much more the gap's high end gains than its low end, beyond the costs that have been found.
fn Tracer.rise(self, gap: Gap) -> Gain { @unexplained(gap.high).minus(@unexplained(gap.low)) }

fn Tracer.unexplained(self, loaded: Combination) -> Gain {
  @want(loaded, 1)
  gain = typical_gain(@made, loaded) else fail Avoided {}
  gain.minus(evidence.total(@found, loaded))
}

fn Tracer.want(self, loaded: Combination, count: Int) {
  if gains_of(@made, loaded).size < count { @ask_for(loaded) }
}

fn Tracer.make_sure(self, loaded: Combination) {
  if not are_conclusive(gains_of(@made, loaded)) { @ask_for(loaded) }
}

// Returns only if the combination keeps failing. Nothing can be traced without the set in use and
// no plug-ins, so those are asked for however often they fail.
fn Tracer.ask_for(self, loaded: Combination) {
  tally = @tallies.of(loaded)
  if tally.strikes < repeats + tally.usages.size or loaded.is_empty() or loaded == @study.in_use {
    fail Wanted { loaded }
  }
}
