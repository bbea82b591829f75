// Decides which plug-ins get one figure between them.
part proofs/rows

import ./rules { Combination, go_together }
import ./study { Study }
import ./tallies { Tallies }
import ./trials { Trial, keep_rules }

// The study's groups. Groups are merged if no settled trial had one without the other, as when a
// plug-in crashes unless another is there. Those that have never settled are kept apart.
pub data Rows { measured: List<List<Text>>, unmeasured: List<List<Text>> }

pub spec fn has_settled_with(trials: [Trial], name: Text) -> Bool {
  any trial in trials { trial.outcome is :settled(_) and trial.loaded.has(name) }
}

spec fn never_settled_apart(trials: [Trial], first: Text, second: Text) -> Bool {
  every trial in trials {
    if trial.outcome is :settled(_) { trial.loaded.has(first) == trial.loaded.has(second) }
  }
}

// The row has the plug-ins that no settled trial tells from its own, and no others.
pub spec fn is_whole_row(study: Study, trials: [Trial], row: [Text]) -> Bool {
  every member in row {
    study.is_testable(member) and has_settled_with(trials, member) and every name in study.plugins {
      if study.is_testable(name) { row.has(name) == never_settled_apart(trials, member, name) }
    }
  }
}

pub fn Rows.new(study: Study, tallies: Tallies) -> Rows {
  proved require keep_rules(tallies.trials, study.rules)
  claim every name in study.plugins {
    if study.is_testable(name) {
      is_among(result.measured, name) or is_among(result.unmeasured, name)
    }
  }

  claim every row in result.measured + result.unmeasured {
    every member in row {
      every name in study.plugins {
        if study.is_testable(name) and go_together(study.rules, member, name) { row.has(name) }
      }
    }
  }

  claim every row in result.measured { is_whole_row(study, tallies.trials, row) }
  claim every row in result.unmeasured {
    every name in row { not has_settled_with(tallies.trials, name) }
  }

  settled = tallies.settled_combinations()
  groups = study.groups()
  proof stand_for_trials(settled, tallies.trials)
  prove every group in groups {
    every name in group {
      every loaded in settled { loaded.has(name) == loaded.has(group[0]) }
    }
  } by {
    prove go_together(study.rules, group[0], name)
    prove rules.meets_needs(study.rules, loaded)
  }

  merge_by_presence(groups, settled)
}

fn merge_by_presence(groups: [List<Text>], settled: [Combination]) -> Rows {
  proved require every group in groups {
    group.size > 0 and every name in group { are_alike(settled, group[0], name) }
  }

  claim every row in result.unmeasured {
    groups.has(row) and every name in row { not is_in_any(settled, name) }
  }

  claim every group in groups {
    every name in group {
      is_among(result.measured, name) or is_among(result.unmeasured, name)
    }
  }

  claim every row in result.measured {
    every member in row { is_among(groups, member) and is_in_any(settled, member) }
  }

  claim every row in result.measured {
    every member in row {
      every group in groups {
        every name in group { row.has(name) == are_alike(settled, member, name) }
      }
    }
  }

  var by_presence = Map<List<Bool>, List<Text>>(), unmeasured = List<List<Text>>()
  for at, group in groups {
    invariant every key, row in by_presence {
      key.has(true) and every name in row {
        is_among(groups, name) and is_presence_of(key, settled, name)
      }
    }

    invariant every done in groups[..at] {
      every name in done {
        is_among(unmeasured, name) or any _, row in by_presence { row.has(name) }
      }
    }

    presence = settled.map(loaded => loaded.has(group[0]))
    prove every name in group { is_presence_of(presence, settled, name) }
    if presence.has(true) {
      by_presence.get_or_insert(presence, []).append(group)
    } else {
      unmeasured.push(group)
    }
  }

  proof one_row_for_each_presence(by_presence, settled)
  Rows { measured: by_presence.values(), unmeasured }
}
