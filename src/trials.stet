// What the trials so far have shown.
part proofs/trials

import ./outcome { Outcome }
import ./rules { Combination, Rules, respects }
import ./settling { Usage }

pub data Trial { loaded: Combination, outcome: Outcome }

pub spec fn keep_rules(trials: [Trial], rules: Rules) -> Bool {
  every trial in trials { respects(rules, trial.loaded) }
}

// A trial that settled. Costs are fitted to these alone.
pub data Reading { loaded: Combination, usage: Usage }

pub fn readings(trials: [Trial]) -> List<Reading> {
  claim result.size == trials.count(trial => trial.outcome is :settled(_))

  // Each trial that settled gives its own reading, in its own place.
  claim every at, trial in trials.filter(trial => trial.outcome is :settled(_)) {
    trial.outcome is :settled(usage)
      and identical(result[at].usage, usage)
      and identical(result[at].loaded, trial.loaded)
  }

  trials.filter_map(trial => {
    :settled(usage) = trial.outcome else return none
    Reading { loaded: trial.loaded, usage }
  })
}

// Wherever a failed trial comes, the fit gets the readings that it would have had without it.
pub proof fn failure_changes_no_reading(earlier: [Trial], failed: Trial, later: [Trial]) {
  require failed.outcome is not :settled(_), earlier.size + later.size < 1 << 48
  claim identical(readings(earlier + [failed] + later), readings(earlier + later))
}

// How often a combination is tried before it's believed, unless others have failed by chance.
pub const repeats = 2

// One that settles every other time fails this often in a row about once in a thousand.
const most_strikes_to_blame = 10

// After this many failures in a row, the plan makes sure that the application still works.
pub const longest_streak = 3

// The failures in a row that the trials end with.
pub fn last_streak(trials: [Trial]) -> [Trial] {
  settled_at = trials.find_last_where(trial => trial.outcome is :settled(_)) else return trials
  trials[settled_at + 1..]
}

// Whether a failure seems to spoil the next launch, as when it leaves a stale lock. One spell can't
// make it seem so: twice, a failure with plug-ins has led to one with none.
pub fn do_failures_spoil(trials: [Trial]) -> Bool {
  streaks = trials.split_where(trial => trial.outcome is :settled(_))
  streaks.count(
    streak => streak.first() is some(first)
      and not first.loaded.is_empty()
      and streak.any(trial => trial.loaded.is_empty())
  ) >= repeats
}

// Whether the case against a combination rests on a launch that came straight after a failure, and
// so may have been spoiled. If so, its next launch has to follow one that settled.
pub fn may_have_been_spoiled(trials: [Trial], loaded: Combination) -> Bool {
  var fair_failures = 0, has_unfair = false
  for at, trial in trials {
    if trial.loaded != loaded { continue }
    if trial.outcome is :settled(_) { return false }
    if last_streak(trials[..at]).is_empty() { fair_failures += 1 } else { has_unfair = true }
  }

  has_unfair and fair_failures < repeats
}

// Whether the failure at `at` counts against its combination. The application may have been failing
// whatever was loaded, so only the combination's first failure in a streak does. No plug-in is to
// blame for a streak in which the application failed with none, or that went on unchecked. But if
// failures spoil the next launch, the one that begins a streak counts, and no other.
fn is_strike(trials: [Trial], at: Size, do_spoil: Bool) -> Bool {
  require at < trials.size
  claim if result
      and trials[at].outcome is not :settled(_)
      and times_failed(trials[..at], trials[at].loaded) > 0 {
    has_failed_apart(trials[..at + 1], trials[at].loaded)
  }

  (loaded, later) = (trials[at].loaded, trials[at..])
  before = last_streak(trials[..at])
  if do_spoil { return before.is_empty() }

  rest = later[..later.find_where(trial => trial.outcome is :settled(_)) else later.size]
  is_spell = before.size + rest.size > longest_streak
    or trials[at - before.size..at + rest.size].any(trial => trial.loaded.is_empty())
  (loaded.is_empty() or not is_spell) and not before.any(trial => trial.loaded == loaded)
}

// All the trials of one combination.
pub data Tally {
  loaded: Combination,
  usages: List<Usage> = [],
  failures: List<Outcome> = [],
  strikes: Size = 0,  // How many of the failures count against it.
}

pub fn Tally.tries(self) -> Int { @usages.size + @failures.size }

pub fn Tally.has_settled(self) -> Bool { not @usages.is_empty() }

pub spec fn times_settled(trials: [Trial], loaded: Combination) -> Int {
  opaque
  trials.count(trial => trial.loaded == loaded and trial.outcome is :settled(_))
}

pub spec fn times_failed(trials: [Trial], loaded: Combination) -> Int {
  opaque
  trials.count(trial => trial.loaded == loaded and trial.outcome is not :settled(_))
}

spec fn Trial.is_failure_of(self, loaded: Combination) -> Bool {
  @loaded == loaded and @outcome is not :settled(_)
}

// The application worked between two of its failures, so no one spell explains both.
spec fn has_failed_apart(trials: [Trial], loaded: Combination) -> Bool {
  opaque
  any last in 0..trials.size, between in 0..last, first in 0..between {
    trials[first].is_failure_of(loaded)
      and trials[between].outcome is :settled(_)
      and trials[last].is_failure_of(loaded)
  }
}

// A combination may be blamed only once it has failed twice, with a trial that settled in between,
// and has never settled itself.
pub spec fn is_hopeless(trials: [Trial], loaded: Combination) -> Bool {
  times_failed(trials, loaded) >= 2
    and has_failed_apart(trials, loaded)
    and times_settled(trials, loaded) == 0
}

// It has each of its combination's trials once, on the side that the trial ended on.
pub spec fn Tally.counts(self, trials: [Trial]) -> Bool {
  @usages.size == times_settled(trials, @loaded)
    and @failures.size == times_failed(trials, @loaded)
    and @strikes <= @failures.size
    and if @strikes >= 2 { has_failed_apart(trials, @loaded) }
}

pub type Tallies { by_names: Map<List<Text>, Tally>, pub readonly trials: ProofOnly<List<Trial>> }
  claim are_tallied(@by_names, @trials)

// A Set can't be a key, so its names are sorted.
fn key_of(loaded: Combination) -> List<Text> {
  claim is_key_of(result, loaded)

  loaded.keys().sorted()
}

pub fn Tallies.new(trials: [Trial]) -> Tallies {
  claim identical(result.trials, trials)

  do_spoil = do_failures_spoil(trials)
  var by_names = Map<List<Text>, Tally>()
  for at, trial in trials {
    invariant are_tallied(by_names, trials[..at])

    key = key_of(trial.loaded)
    prove identical(trials[..at + 1], trials[..at] + [trial])
    proof finds_its_tally(by_names, trials[..at], key, trial.loaded)
    proof one_more(trials[..at], trial)
    edit tally = by_names.get_or_insert(key, Tally { loaded: trial.loaded })
    if trial.outcome is :settled(usage) {
      tally.usages.push(usage)
    } else {
      if is_strike(trials, at, do_spoil) {
        proof equal_sets_count_alike(trials[..at + 1], trial.loaded, tally.loaded)
        prove if tally.strikes > 0 { has_failed_apart(trials[..at + 1], tally.loaded) }
        tally.strikes += 1
      }

      tally.failures.push(trial.outcome)
    }
  }

  Tallies { by_names, trials: proof_only(trials) }
}

pub fn Tallies.all(self) -> List<Tally> {
  claim every tally in result { tally.counts(@trials) }
  claim every trial in @trials {
    any tally in result { trial.loaded == tally.loaded }
  }

  @by_names.values()
}

pub fn Tallies.of(self, loaded: Combination) -> Tally {
  claim result.loaded == loaded
  claim result.usages.size == times_settled(@trials, loaded)
  claim result.failures.size == times_failed(@trials, loaded)
  claim if result.strikes >= 2 and not result.has_settled() { is_hopeless(@trials, loaded) }

  key = key_of(loaded)
  proof finds_its_tally(@by_names, @trials, key, loaded)
  proof equal_sets_count_alike(@trials, loaded, @by_names.get(key)?.loaded else loaded)
  @by_names.get(key) else Tally { loaded }
}

pub fn Tallies.settled_combinations(self) -> List<Combination> {
  claim every loaded in result {
    any trial in @trials { trial.outcome is :settled(_) and trial.loaded == loaded }
  }

  claim every trial in @trials {
    if trial.outcome is :settled(_) {
      any loaded in result { trial.loaded == loaded }
    }
  }

  @all().filter(tally => tally.has_settled()).map(tally => tally.loaded)
}

// Whether these plug-ins have been in one trial that settled, with or without others.
pub fn Tallies.have_settled_together(self, plugins: Combination) -> Bool {
  @by_names.any((_, tally) => tally.has_settled() and tally.loaded.has_all(plugins))
}

// The smallest combination that has settled with all of `part`, and nothing outside `whole`.
pub fn Tallies.smallest_settled(self, part: Combination, whole: Combination) -> Combination? {
  between = @by_names.filter_map(
    (_, tally) => if tally.has_settled()
        and tally.loaded.has_all(part)
        and whole.has_all(tally.loaded) {
      tally.loaded
    } else {
      none
    }
  )
  between.min_by(loaded => loaded.size)
}

// How many strikes show that a combination always fails. Among a study's many combinations some
// fail twice by chance, so each strike against one that has also settled adds a try.
fn Tallies.strikes_to_blame(self) -> Int {
  claim result >= repeats

  by_chance = @all().sum(tally => if tally.has_settled() { tally.strikes } else { 0 })
  min(repeats + by_chance, most_strikes_to_blame)
}

// Whether it has never settled, and has failed often enough to be blamed.
pub fn Tallies.always_fails(self, loaded: Combination) -> Bool {
  claim if result { is_hopeless(@trials, loaded) }

  tally = @of(loaded)
  not tally.has_settled() and tally.strikes >= @strikes_to_blame()
}

pub fn Tallies.is_in_doubt(self, loaded: Combination) -> Bool {
  not @of(loaded).has_settled() and not @always_fails(loaded)
}

// The combinations that always fail though they keep the rules, and have no smaller one inside them
// that does.
pub fn Tallies.culprits(self, rules: Rules = Rules {}) -> List<Combination> {
  claim every culprit in result { is_hopeless(@trials, culprit) }

  enough = @strikes_to_blame()
  failing = @all()
    .filter(tally => not tally.has_settled() and tally.strikes >= enough)
    .filter(tally => rules.allows(tally.loaded))
    .map(tally => tally.loaded)
  failing.filter(whole => not failing.any(part => part.size < whole.size and whole.has_all(part)))
}
