import ./rules
import ./settling { Criteria, Usage }
import ./tallies { Tallies }
import ./trials { Trial }

fn threads_trial(names: [Text], threads: Size) -> Trial {
  Trial {
    loaded: Set.of(names),
    outcome: :settled(Usage { memory_kib: 0, threads, cpu_percent: 0.0 }),
  }
}

fn fitted(made: [Trial], extra: [Cause]) -> Costs {
  readings = trials.readings(made)
  noise = Noise(:threads, Criteria {}, Tallies(made))
  var costs = Costs(["a", "b", "c"], readings, :threads, noise)
  for cause in extra { costs.add(cause, readings) }
  costs
}

fn shown(estimate: Estimate?) -> Text {
  estimate.map(found => found.value.to_fixed(2)) else "unknown"
}

test "a shared cost is saved only when the last of its plug-ins goes" {
  made = [
    threads_trial([], 1),
    threads_trial(["a"], 13),
    threads_trial(["b"], 14),
    threads_trial(["a", "b"], 16),
  ]
  costs = fitted(made, [:shared(["a", "b"])])
  both = Set<Text>.of(["a", "b"])
  expect shown(costs.amount([:own("a")])) == "2.00"
  expect shown(costs.amount([:shared(["a", "b"])])) == "10.00"
  expect shown(costs.saving(both, rules.only("b"))) == "2.00"
  expect shown(costs.saving(both, Set())) == "15.00"
  expect shown(costs.total(both)) == "16.00"
}

test "plug-ins that only ran together have one cost, and one that only crashed has none" {
  crash = Trial { loaded: rules.only("c"), outcome: :crashed("boom") }
  costs = fitted([threads_trial([], 1), threads_trial(["a", "b"], 8), crash], [])
  expect shown(costs.amount([:own("a"), :own("b")])) == "7.00"
  expect shown(costs.amount([:own(each("a", "b", "c"))])) == "unknown"
}

test "repeats that disagree widen the error" {
  steady = fitted([threads_trial([], 10), threads_trial([], 10)], [])
  unsteady = fitted([threads_trial([], 8), threads_trial([], 12)], [])
  expect steady.total(Set()) is some(narrow) and narrow.error < 0.1
  expect unsteady.total(Set()) is some(wide) and 1.9 < wide.error < 2.1
}
