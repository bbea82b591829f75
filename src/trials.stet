// A trial, and the terms in which claims speak of the trials so far.
import ./outcome { Outcome }
import ./rules { Combination, Rules, respects }
import ./settling { Usage }

pub data Trial { loaded: Combination, outcome: Outcome }

pub spec fn keep_rules(trials: [Trial], rules: Rules) -> Bool {
  every trial in trials { respects(rules, trial.loaded) }
}

// A trial that settled. Costs are fitted to these alone.
pub data Reading { loaded: Combination, usage: Usage }

pub fn readings(trials: [Trial]) -> List<Reading> {
  claim result.size == trials.count(trial => trial.outcome is :settled(_))

  // Each trial that settled gives its own reading, in its own place.
  claim every at, trial in trials.filter(trial => trial.outcome is :settled(_)) {
    trial.outcome is :settled(usage)
      and identical(result[at].usage, usage)
      and identical(result[at].loaded, trial.loaded)
  }

  trials.filter_map(trial => {
    :settled(usage) = trial.outcome else return none
    Reading { loaded: trial.loaded, usage }
  })
}

// Wherever a failed trial comes, the fit gets the readings that it would have had without it.
pub proof fn failure_changes_no_reading(earlier: [Trial], failed: Trial, later: [Trial]) {
  require failed.outcome is not :settled(_), earlier.size + later.size < 1 << 48
  claim identical(readings(earlier + [failed] + later), readings(earlier + later))
}

// How often a combination is tried before it's believed, unless others have failed by chance.
pub const repeats = 2

pub spec fn times_settled(trials: [Trial], loaded: Combination) -> Int {
  opaque
  trials.count(trial => trial.loaded == loaded and trial.outcome is :settled(_))
}

pub spec fn times_failed(trials: [Trial], loaded: Combination) -> Int {
  opaque
  trials.count(trial => trial.loaded == loaded and trial.outcome is not :settled(_))
}

spec fn Trial.is_failure_of(self, loaded: Combination) -> Bool {
  @loaded == loaded and @outcome is not :settled(_)
}

// The application worked between two of its failures, so no one spell explains both.
pub spec fn has_failed_apart(trials: [Trial], loaded: Combination) -> Bool {
  opaque
  any last in 0..trials.size, between in 0..last, first in 0..between {
    trials[first].is_failure_of(loaded)
      and trials[between].outcome is :settled(_)
      and trials[last].is_failure_of(loaded)
  }
}

// A combination may be blamed only once it has failed twice, with a trial that settled in between,
// and has never settled itself.
pub spec fn is_hopeless(trials: [Trial], loaded: Combination) -> Bool {
  times_failed(trials, loaded) >= 2
    and has_failed_apart(trials, loaded)
    and times_settled(trials, loaded) == 0
}
