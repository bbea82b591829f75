// Makes the planned trials or watches one after another, and records each.
import io
import ./launcher { CannotRun }
import ./measuring
import ./planner { Step }
import ./record { Record }
import ./rules { Combination, respects }
import ./streaks
import ./study { Study }
import ./tallies { Tallies }
import ./trials { Trial, times_settled }
import ./watch_plan
import ./watches { Watch }
import ./wording

// A plan usually needs about half of this. An application that fails in many different
// combinations could otherwise keep a run going for days.
pub fn usual_limit(study: Study) -> Int { 12 * study.groups().size + 40 }

// Adds at most `limit` trials to the earlier ones.
pub fn run(study: Study, record_path: Path, earlier: [Trial], limit: Int) {
  proved require study.has_plain_needs()

  var made = copy earlier
  for count in 1..=limit {
    step = planner.next_step(study, made) else return
    take_step(study, record_path, step, edit made)
    if streaks.ends_run(made) {
      // The set in use may work all the same, so it gets its trial before the run ends.
      if count < limit
          and study.rules.allows(study.in_use)
          and not made.any(trial => trial.loaded == study.in_use) {
        take_step(study, record_path, Step { loaded: study.in_use, purpose: :mixture }, edit made)
      }

      if Tallies(made).of(Set()).has_settled() {
        fail CannotRun {
          reason: "a trial with no plug-ins failed, though an earlier one settled. Run again to carry on",
        }
      }

      prove times_settled(made, Set()) == 0  // Rule 8 in NOTES.md.
      fail CannotRun {
        reason: "the application fails with no plug-ins. To see its output, use the command once",
      }
    }
  }
}

// Adds the step's trial to those made, and tells the user how it ended.
fn take_step(study: Study, record_path: Path, step: Step, edit made: List<Trial>) {
  proved require study.has_plain_needs() and respects(study.rules, step.loaded)

  trial = make_trial(study, record_path, step.loaded)
  made.push(trial)

  names = short_list(study, trial.loaded)
  io.print_error("trial {made.size} ({step.purpose.text}), {names}: {trial.outcome.describe()}")
}

fn short_list(study: Study, loaded: Combination) -> Text {
  if loaded.size > 4 { "{loaded.size} plug-ins" } else { wording.listed(study, loaded) }
}

fn make_trial(study: Study, record_path: Path, loaded: Combination) -> Trial {
  proved require study.has_plain_needs() and respects(study.rules, loaded)

  // The run goes on only once the trial is in the record, just as it ended.
  claim if succeeds {
    any measuring.run_trial(_, launched, _) returned outcome {
      any record.add(path, saved_for, saved) returned _ {
        identical(saved, Trial { loaded: launched, outcome })
          and identical(result, saved)
          and path == record_path
          and identical(saved_for, study)
      }
    }
  }

  trial = Trial { loaded, outcome: measuring.run_trial(study, loaded) }
  as_cleanup(() => record.add(record_path, study, trial))  // Even if a signal has just come.
  trial
}

pub const usual_watch_limit = 100

// Adds at most `limit` watches to the earlier ones. Returns false if the application didn't last.
pub fn watch(study: Study, record_path: Path, earlier: Record, limit: Int) -> Bool {
  proved require study.has_plain_needs()

  // Nothing is watched until the set in use has settled.
  claim before measuring.run_watch(_, _) { times_settled(earlier.trials, study.in_use) > 0 }

  with_found_needs = watch_plan.study_to_watch(study, earlier.trials)
    else fail CannotRun { reason: "watching needs a finished run in which the set in use settled" }
  var made = copy earlier.watches
  for _ in 0..limit {
    loaded = watch_plan.next_watch(with_found_needs, made) else break
    if not study.rules.allows(loaded) { panic("found needs only add to the stated rules") }

    latest = make_watch(study, record_path, loaded)
    made.push(latest)
    io.print_error("watch {made.size}, {short_list(study, loaded)}: {latest.describe()}")
    if watch_plan.has_to_stop(study.in_use, made[earlier.watches.size..]) { return false }
  }

  true
}

fn make_watch(study: Study, record_path: Path, loaded: Combination) -> Watch {
  proved require study.has_plain_needs() and respects(study.rules, loaded)

  // Watching goes on only once the watch is in the record, just as it ended.
  claim if succeeds {
    any measuring.run_watch(_, _) returned ended {
      any record.add_watch(path, saved_for, saved) returned _ {
        identical(saved, ended)
          and identical(result, saved)
          and path == record_path
          and identical(saved_for, study)
      }
    }
  }

  // One that's cut short is never recorded.
  claim before record.add_watch(_, _, saved) {
    last measuring.run_watch(_, _) returned ended and identical(saved, ended)
  }

  ended = measuring.run_watch(study, loaded)
  as_cleanup(() => record.add_watch(record_path, study, ended))  // Even if a signal has just come.
  ended
}
