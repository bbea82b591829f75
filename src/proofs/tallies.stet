// Why each trial is counted in its own combination's tally, and in no other.
part of tallies

spec fn is_key_of(key: [Text], loaded: Combination) -> Bool {
  key.strictly_sorted((a, b) => a < b)
    and (every name in key { loaded.has(name) })
    and every name in loaded { key.has(name) }
}

spec fn are_tallied(by_names: Map<List<Text>, Tally>, trials: [Trial]) -> Bool {
  (every key, tally in by_names { is_key_of(key, tally.loaded) and tally.counts(trials) })
    and every trial in trials {
      any _, tally in by_names { trial.loaded == tally.loaded }
    }
}

proof fn keys_tell_apart(key: [Text], loaded: Combination, other_key: [Text], other: Combination) {
  require is_key_of(key, loaded), is_key_of(other_key, other)
  claim (key == other_key) == (loaded == other)

  if loaded == other { same_members_sorted(key, other_key, (a, b) => a < b) }
}

proof fn finds_its_tally(
  by_names: Map<List<Text>, Tally>,
  trials: [Trial],
  key: List<Text>,
  loaded: Combination,
) {
  require are_tallied(by_names, trials), is_key_of(key, loaded)
  claim every other_key, other in by_names { (key == other_key) == (loaded == other.loaded) }
  claim if not by_names.has(key) {
    times_settled(trials, loaded) == 0 and times_failed(trials, loaded) == 0
  }

  prove every other_key, other in by_names { (key == other_key) == (loaded == other.loaded) } by {
    keys_tell_apart(key, loaded, other_key, other.loaded)
  }
}

proof fn one_more(earlier: [Trial], trial: Trial) {
  claim every loaded: Combination {
    times_settled(earlier + [trial], loaded)
      == times_settled(earlier, loaded)
        + (if trial.loaded == loaded and trial.outcome is :settled(_) { 1 } else { 0 })
  }

  claim every loaded: Combination {
    times_failed(earlier + [trial], loaded)
      == times_failed(earlier, loaded)
        + (if trial.loaded == loaded and trial.outcome is not :settled(_) { 1 } else { 0 })
  }

  claim every loaded: Combination {
    if has_failed_apart(earlier, loaded) { has_failed_apart(earlier + [trial], loaded) }
  }
}

proof fn equal_sets_count_alike(trials: [Trial], loaded: Combination, other: Combination) {
  require loaded == other
  claim times_settled(trials, loaded) == times_settled(trials, other)
  claim times_failed(trials, loaded) == times_failed(trials, other)
  claim has_failed_apart(trials, loaded) == has_failed_apart(trials, other)

  // Equal sets may hold their names in different orders, so one can't just stand for the other.
  prove every trial in trials { (trial.loaded == loaded) == (trial.loaded == other) }
}
