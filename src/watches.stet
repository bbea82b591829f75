// What the watches so far have shown.
import ./gain { Gain }
import ./metrics { Metric }
import ./outcome { Outcome }
import ./rules { Combination }
import ./settling { Usage }
import ./statistics { agreement, mean }
import ./trials { Trial }

// A trial that stays running once it has settled. `late` has the lowest memory and threads of its
// last window, and the load over all of the stay. A watch that fails at any point has no figures,
// not even those that it settled at.
pub data Watch { loaded: Combination, outcome: Outcome, late: Usage? = none }
  where (late is none) == (outcome is not :settled(_))

pub fn Watch.gain(self) -> Gain? {
  claim (result is none) == (@outcome is not :settled(_))

  :settled(settled) = @outcome else return none
  late = try @late
  Gain {
    memory_mib: F64(late.memory_kib - settled.memory_kib) / 1024.0,
    threads: F64(late.threads - settled.threads),
    cpu_percent: late.cpu_percent,
  }
}

pub fn Watch.describe(self) -> Text {
  gain = @gain() else return @outcome.describe()
  "gained {gain.memory_mib.to_fixed(1)} MiB and {gain.threads} threads, at {gain.cpu_percent.to_fixed(1)}% CPU"
}

// For counting failures, which follow the same rules as those of trials.
pub fn as_trials(made: [Watch]) -> List<Trial> {
  made.map(watch => Trial { loaded: watch.loaded, outcome: watch.outcome })
}

pub spec fn has_lasted(made: [Watch], loaded: Combination) -> Bool {
  any watch in made { watch.loaded == loaded and watch.outcome is :settled(_) }
}

// Every figure for a combination comes from these.
pub fn gains_of(made: [Watch], loaded: Combination) -> List<Gain> {
  claim result.is_empty() == not has_lasted(made, loaded)

  made.filter_map(watch => if watch.loaded == loaded { watch.gain() } else { none })
}

// Wherever a failed watch comes, each combination has the gains that it would have had without it.
pub proof fn failure_changes_no_gain(
  earlier: [Watch],
  failed: Watch,
  later: [Watch],
  loaded: Combination,
) {
  require failed.outcome is not :settled(_), earlier.size + later.size < 1 << 48
  claim identical(gains_of(earlier + [failed] + later, loaded), gains_of(earlier + later, loaded))
}

// The figures that count, lowest first.
fn agreeing(gains: [Gain], metric: Metric) -> List<F64> {
  require gains.size > 0

  figures = gains.map(gain => gain.of(metric)).sorted_by(figure => figure)
  agreement(figures, typical => metric.tolerance(typical)).values
}

// How far the figures that agree are from each other.
pub fn spread(gains: [Gain], metric: Metric) -> F64 {
  if gains.is_empty() { return 0.0 }
  figures = agreeing(gains, metric)
  figures[figures.size - 1] - figures[0]
}

// Whether two watches agree, or a third has had the casting vote.
pub fn are_conclusive(gains: [Gain]) -> Bool {
  gains.size > 2
    or (gains.size == 2 and Metric.all.all(metric => agreeing(gains, metric).size == 2))
}

pub fn typical_gain(made: [Watch], loaded: Combination) -> Gain? {
  claim (result is none) == not has_lasted(made, loaded)

  gains = gains_of(made, loaded)
  if gains.is_empty() { return none }
  Gain.by(metric => mean(agreeing(gains, metric)))
}
