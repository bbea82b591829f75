// A trial, and the terms in which claims speak of the trials so far.
import ./outcome { Outcome }
import ./rules { Combination, Rules, respects }
import ./settling { Usage }

pub data Trial { loaded: Combination, outcome: Outcome }

pub spec fn keep_rules(trials: [Trial], rules: Rules) -> Bool {
  every trial in trials { respects(rules, trial.loaded) }
}

// A trial that settled. Costs are fitted to these alone.
pub data Reading { loaded: Combination, usage: Usage }

pub fn readings(trials: [Trial]) -> List<Reading> {
  claim result.size == trials.count(trial => trial.outcome is :settled(_))

  // Each trial that settled gives its own reading, in its own place.
  claim every at, trial in trials.filter(trial => trial.outcome is :settled(_)) {
    trial.outcome is :settled(usage)
      and identical(result[at].usage, usage)
      and identical(result[at].loaded, trial.loaded)
  }

  trials.filter_map(trial => {
    :settled(usage) = trial.outcome else return none
    Reading { loaded: trial.loaded, usage }
  })
}

// Wherever a failed trial comes, the fit gets the readings that it would have had without it.
pub proof fn failure_changes_no_reading(earlier: [Trial], failed: Trial, later: [Trial]) {
  require failed.outcome is not :settled(_), earlier.size + later.size < 1 << 48
  claim identical(readings(earlier + [failed] + later), readings(earlier + later))
}

// How often a combination is tried before it's believed, unless others have failed by chance.
pub const repeats = 2

// After this many failures in a row, the plan makes sure that the application still works.
pub const longest_streak = 3

// The failures in a row that the trials end with.
pub fn last_streak(trials: [Trial]) -> [Trial] {
  settled_at = trials.find_last_where(trial => trial.outcome is :settled(_)) else return trials
  trials[settled_at + 1..]
}

// Whether a failure seems to spoil the next launch, as when it leaves a stale lock. One spell can't
// make it seem so: twice, a failure with plug-ins has led to one with none.
pub fn do_failures_spoil(trials: [Trial]) -> Bool {
  streaks = trials.split_where(trial => trial.outcome is :settled(_))
  streaks.count(
    streak => streak.first() is some(first)
      and not first.loaded.is_empty()
      and streak.any(trial => trial.loaded.is_empty())
  ) >= repeats
}

// Whether the case against a combination rests on a launch that came straight after a failure, and
// so may have been spoiled. If so, its next launch has to follow one that settled.
pub fn may_have_been_spoiled(trials: [Trial], loaded: Combination) -> Bool {
  var fair_failures = 0, has_unfair = false
  for at, trial in trials {
    if trial.loaded != loaded { continue }
    if trial.outcome is :settled(_) { return false }
    if last_streak(trials[..at]).is_empty() { fair_failures += 1 } else { has_unfair = true }
  }

  has_unfair and fair_failures < repeats
}

// Whether the failure at `at` counts against its combination. The application may have been failing
// whatever was loaded, so only the combination's first failure in a streak does. No plug-in is to
// blame for a streak in which the application failed with none, or that went on unchecked. But if
// failures spoil the next launch, the one that begins a streak counts, and no other.
pub fn is_strike(trials: [Trial], at: Size, do_spoil: Bool) -> Bool {
  require at < trials.size
  claim if result
      and trials[at].outcome is not :settled(_)
      and times_failed(trials[..at], trials[at].loaded) > 0 {
    has_failed_apart(trials[..at + 1], trials[at].loaded)
  }

  (loaded, later) = (trials[at].loaded, trials[at..])
  before = last_streak(trials[..at])
  if do_spoil { return before.is_empty() }

  rest = later[..later.find_where(trial => trial.outcome is :settled(_)) else later.size]
  is_spell = before.size + rest.size > longest_streak
    or trials[at - before.size..at + rest.size].any(trial => trial.loaded.is_empty())
  (loaded.is_empty() or not is_spell) and not before.any(trial => trial.loaded == loaded)
}

pub spec fn times_settled(trials: [Trial], loaded: Combination) -> Int {
  opaque
  trials.count(trial => trial.loaded == loaded and trial.outcome is :settled(_))
}

pub spec fn times_failed(trials: [Trial], loaded: Combination) -> Int {
  opaque
  trials.count(trial => trial.loaded == loaded and trial.outcome is not :settled(_))
}

spec fn Trial.is_failure_of(self, loaded: Combination) -> Bool {
  @loaded == loaded and @outcome is not :settled(_)
}

// The application worked between two of its failures, so no one spell explains both.
pub spec fn has_failed_apart(trials: [Trial], loaded: Combination) -> Bool {
  opaque
  any last in 0..trials.size, between in 0..last, first in 0..between {
    trials[first].is_failure_of(loaded)
      and trials[between].outcome is :settled(_)
      and trials[last].is_failure_of(loaded)
  }
}

// A combination may be blamed only once it has failed twice, with a trial that settled in between,
// and has never settled itself.
pub spec fn is_hopeless(trials: [Trial], loaded: Combination) -> Bool {
  times_failed(trials, loaded) >= 2
    and has_failed_apart(trials, loaded)
    and times_settled(trials, loaded) == 0
}
