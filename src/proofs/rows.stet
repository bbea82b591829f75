// Why plug-ins share a row just if they were in the same settled trials.
part of rows

spec fn are_alike(settled: [Combination], first: Text, second: Text) -> Bool {
  every loaded in settled { loaded.has(first) == loaded.has(second) }
}

spec fn is_presence_of(presence: [Bool], settled: [Combination], name: Text) -> Bool {
  presence.size == settled.size and every at, loaded in settled { presence[at] == loaded.has(name) }
}

spec fn is_among(groups: [List<Text>], name: Text) -> Bool {
  any group in groups { group.has(name) }
}

spec fn is_in_any(settled: [Combination], name: Text) -> Bool {
  any loaded in settled { loaded.has(name) }
}

proof fn stand_for_trials(settled: [Combination], trials: [Trial]) {
  require every loaded in settled {
    any trial in trials { trial.outcome is :settled(_) and trial.loaded == loaded }
  }

  require every trial in trials {
    if trial.outcome is :settled(_) {
      any loaded in settled { trial.loaded == loaded }
    }
  }

  claim every name: Text { is_in_any(settled, name) == has_settled_with(trials, name) }
  claim every first: Text {
    every second: Text {
      are_alike(settled, first, second) == never_settled_apart(trials, first, second)
    }
  }
}

proof fn one_row_for_each_presence(
  by_presence: Map<List<Bool>, List<Text>>,
  settled: [Combination],
) {
  require every key, row in by_presence {
    every name in row { is_presence_of(key, settled, name) }
  }

  claim every key, row in by_presence {
    every other_key, other in by_presence {
      every member in row {
        every name in other {
          if are_alike(settled, member, name) { key == other_key and row.has(name) }
        }
      }
    }
  }
}
