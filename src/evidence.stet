// Rule 12 in NOTES.md. The tracing proposes slow costs, and this decides which may be named.
import ./costs { Cause }
import ./gain { Gain }
import ./metrics { Metric }
import ./rules { Combination, Rules, go_together }
import ./watches { Watch }

// A combined group is named by its first plug-in.
pub data SlowCost { cause: Cause, gain: Gain }

pub fn total(costs: [SlowCost], loaded: Combination) -> Gain {
  var sum = Gain {}
  for cost in costs {
    if cost.cause.applies_to(loaded) { sum = sum.plus(cost.gain) }
  }

  sum
}

// Two watches that lasted differ in just the plug-in or its combined group. The one with it had
// more, by at least three quarters of the amount.
spec fn shows(
  rules: Rules,
  more: Watch,
  less: Watch,
  plugin: Text,
  metric: Metric,
  amount: F64,
) -> Bool {
  more.loaded.has(plugin)
    and not less.loaded.has(plugin)
    and (every name in less.loaded { more.loaded.has(name) })
    and (every name in more.loaded { less.loaded.has(name) or go_together(rules, plugin, name) })
    and more.gain() is some(high)
    and less.gain() is some(low)
    and high.of(metric) - low.of(metric) >= 0.75 * amount
}

spec fn shows_at(
  rules: Rules,
  made: [Watch],
  more: Int,
  less: Int,
  plugin: Text,
  metric: Metric,
  amount: F64,
) -> Bool {
  opaque
  0 <= more < made.size
    and 0 <= less < made.size
    and shows(rules, made[more], made[less], plugin, metric, amount)
}

// No watch is used for both showings.
spec fn shows_twice(
  rules: Rules,
  made: [Watch],
  plugin: Text,
  metric: Metric,
  amount: F64,
) -> Bool {
  any more: Int, less: Int, more_again: Int, less_again: Int {
    more != more_again
      and less != less_again
      and shows_at(rules, made, more, less, plugin, metric, amount)
      and shows_at(rules, made, more_again, less_again, plugin, metric, amount)
  }
}

// It has a figure that's more than noise, and each of its plug-ins has shown each such figure
// twice.
pub spec fn is_earned(rules: Rules, made: [Watch], cost: SlowCost) -> Bool {
  (any metric: Metric { cost.gain.of(metric) >= metric.faintest }) and every metric: Metric {
    if cost.gain.of(metric) >= metric.faintest {
      every plugin in cost.cause.plugins() {
        shows_twice(rules, made, plugin, metric, cost.gain.of(metric))
      }
    }
  }
}

// `proposed` has all the costs that are suspected, so that none can pass for another.
pub data Evidence { rules: read Rules, made: [Watch], proposed: [SlowCost] }

// The proposed costs that may be named, without the figures that haven't been shown.
pub fn Evidence.earned(self) -> List<SlowCost> {
  claim every cost in result { is_earned(@rules, @made, cost) }

  @proposed
    .map(cost => SlowCost {
      cause: cost.cause,
      gain: Gain.by(metric => if @is_lacking(cost, metric) { 0.0 } else { cost.gain.of(metric) }),
    })
    .filter(cost => Metric.all.any(metric => cost.gain.of(metric) >= metric.faintest))
}

// Whether the figure is more than noise, and one of its plug-ins hasn't shown it twice.
pub fn Evidence.is_lacking(self, cost: SlowCost, metric: Metric) -> Bool {
  claim if not result and cost.gain.of(metric) >= metric.faintest {
    every plugin in cost.cause.plugins() {
      shows_twice(@rules, @made, plugin, metric, cost.gain.of(metric))
    }
  }

  cost.gain.of(metric) >= metric.faintest
    and not cost.cause.plugins().all(plugin => @is_shown_twice(cost, plugin, metric))
}

fn Evidence.is_shown_twice(self, cost: SlowCost, plugin: Text, metric: Metric) -> Bool {
  claim if result {
    shows_twice(@rules, @made, plugin, metric, cost.gain.of(metric))
  }

  spec amount = cost.gain.of(metric)
  var showings = List<(Int, Int)>()
  for more, with_it in @made {
    invariant every pair in showings {
      shows_at(@rules, @made, pair.0, pair.1, plugin, metric, amount)
    }

    if not with_it.loaded.has(plugin) { continue }
    for less, without_it in @made {
      invariant every pair in showings {
        shows_at(@rules, @made, pair.0, pair.1, plugin, metric, amount)
      }

      if not @is_showing(with_it, without_it, cost, plugin, metric) { continue }
      if showings.any(earlier => earlier.0 != more and earlier.1 != less) { return true }
      showings.push((more, less))
    }
  }

  false
}

fn Evidence.is_showing(
  self,
  more: Watch,
  less: Watch,
  cost: SlowCost,
  plugin: Text,
  metric: Metric,
) -> Bool {
  claim if result {
    shows(@rules, more, less, plugin, metric, cost.gain.of(metric))
  }

  if less.loaded.has(plugin) or not more.loaded.has(plugin) { return false }
  (some(high), some(low)) = (more.gain(), less.gain()) else return false
  (difference, least) = (high.of(metric) - low.of(metric), 0.75 * cost.gain.of(metric))
  difference >= least
    and more.loaded.has_all(less.loaded)
    and more.loaded.all(name => less.loaded.has(name) or @rules.are_inseparable(plugin, name))
    and cost.cause.applies_to(more.loaded)
    and not cost.cause.applies_to(less.loaded)
    and difference - @explained_by_others(cost.cause, more, less).of(metric) >= least
}

fn Evidence.explained_by_others(self, cause: Cause, more: Watch, less: Watch) -> Gain {
  others = @proposed.filter(other => other.cause != cause)
  total(others, more.loaded).minus(total(others, less.loaded))
}
