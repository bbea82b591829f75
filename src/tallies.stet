// What the trials so far have shown of each combination, and which combinations are to blame.
part proofs/tallies

import ./outcome { Outcome }
import ./rules { Combination, Rules }
import ./settling { Usage }
import ./streaks { do_failures_spoil, is_strike }
import ./trials { Trial, has_failed_apart, is_hopeless, repeats, times_failed, times_settled }

// One that settles every other time fails this often in a row about once in a thousand.
const most_strikes_to_blame = 10

// All the trials of one combination.
pub data Tally {
  loaded: Combination,
  usages: List<Usage> = [],
  failures: List<Outcome> = [],
  strikes: Size = 0,  // How many of the failures count against it.
}

pub fn Tally.tries(self) -> Int { @usages.size + @failures.size }

pub fn Tally.has_settled(self) -> Bool { not @usages.is_empty() }

// It has each of its combination's trials once, on the side that the trial ended on.
pub spec fn Tally.counts(self, trials: [Trial]) -> Bool {
  @usages.size == times_settled(trials, @loaded)
    and @failures.size == times_failed(trials, @loaded)
    and @strikes <= @failures.size
    and if @strikes >= 2 { has_failed_apart(trials, @loaded) }
}

pub type Tallies { by_names: Map<List<Text>, Tally>, pub readonly trials: ProofOnly<List<Trial>> }
  claim are_tallied(@by_names, @trials)

// A Set can't be a key, so its names are sorted.
fn key_of(loaded: Combination) -> List<Text> {
  claim is_key_of(result, loaded)

  loaded.keys().sorted()
}

pub fn Tallies.new(trials: [Trial]) -> Tallies {
  claim identical(result.trials, trials)

  do_spoil = do_failures_spoil(trials)
  var by_names = Map<List<Text>, Tally>()
  for at, trial in trials {
    invariant are_tallied(by_names, trials[..at])

    key = key_of(trial.loaded)
    prove identical(trials[..at + 1], trials[..at] + [trial])
    proof finds_its_tally(by_names, trials[..at], key, trial.loaded)
    proof one_more(trials[..at], trial)
    edit tally = by_names.get_or_insert(key, Tally { loaded: trial.loaded })
    if trial.outcome is :settled(usage) {
      tally.usages.push(usage)
    } else {
      if is_strike(trials, at, do_spoil) {
        proof equal_sets_count_alike(trials[..at + 1], trial.loaded, tally.loaded)
        prove if tally.strikes > 0 { has_failed_apart(trials[..at + 1], tally.loaded) }
        tally.strikes += 1
      }

      tally.failures.push(trial.outcome)
    }
  }

  Tallies { by_names, trials: proof_only(trials) }
}

pub fn Tallies.all(self) -> List<Tally> {
  claim every tally in result { tally.counts(@trials) }
  claim every trial in @trials {
    any tally in result { trial.loaded == tally.loaded }
  }

  @by_names.values()
}

pub fn Tallies.of(self, loaded: Combination) -> Tally {
  claim result.loaded == loaded
  claim result.usages.size == times_settled(@trials, loaded)
  claim result.failures.size == times_failed(@trials, loaded)
  claim if result.strikes >= 2 and not result.has_settled() { is_hopeless(@trials, loaded) }

  key = key_of(loaded)
  proof finds_its_tally(@by_names, @trials, key, loaded)
  proof equal_sets_count_alike(@trials, loaded, @by_names.get(key)?.loaded else loaded)
  @by_names.get(key) else Tally { loaded }
}

pub fn Tallies.settled_combinations(self) -> List<Combination> {
  claim every loaded in result {
    any trial in @trials { trial.outcome is :settled(_) and trial.loaded == loaded }
  }

  claim every trial in @trials {
    if trial.outcome is :settled(_) {
      any loaded in result { trial.loaded == loaded }
    }
  }

  @all().filter(tally => tally.has_settled()).map(tally => tally.loaded)
}

// Whether these plug-ins have been in one trial that settled, with or without others.
pub fn Tallies.have_settled_together(self, plugins: Combination) -> Bool {
  @by_names.any((_, tally) => tally.has_settled() and tally.loaded.has_all(plugins))
}

// The smallest combination that has settled with all of `part`, and nothing outside `whole`.
pub fn Tallies.smallest_settled(self, part: Combination, whole: Combination) -> Combination? {
  between = @by_names.filter_map(
    (_, tally) => if tally.has_settled()
        and tally.loaded.has_all(part)
        and whole.has_all(tally.loaded) {
      tally.loaded
    } else {
      none
    }
  )
  between.min_by(loaded => loaded.size)
}

// How many strikes show that a combination always fails. Among a study's many combinations some
// fail twice by chance, so each strike against one that has also settled adds a try.
fn Tallies.strikes_to_blame(self) -> Int {
  claim result >= repeats

  by_chance = @all().sum(tally => if tally.has_settled() { tally.strikes } else { 0 })
  min(repeats + by_chance, most_strikes_to_blame)
}

// Whether it has never settled, and has failed often enough to be blamed.
pub fn Tallies.always_fails(self, loaded: Combination) -> Bool {
  claim if result { is_hopeless(@trials, loaded) }

  tally = @of(loaded)
  not tally.has_settled() and tally.strikes >= @strikes_to_blame()
}

pub fn Tallies.is_in_doubt(self, loaded: Combination) -> Bool {
  not @of(loaded).has_settled() and not @always_fails(loaded)
}

// The combinations that always fail though they keep the rules, and have no smaller one inside them
// that does.
pub fn Tallies.culprits(self, rules: Rules = Rules {}) -> List<Combination> {
  claim every culprit in result { is_hopeless(@trials, culprit) }

  enough = @strikes_to_blame()
  failing = @all()
    .filter(tally => not tally.has_settled() and tally.strikes >= enough)
    .filter(tally => rules.allows(tally.loaded))
    .map(tally => tally.loaded)
  failing.filter(whole => not failing.any(part => part.size < whole.size and whole.has_all(part)))
}
