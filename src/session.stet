// Makes the planned trials one after another, and records each.
import io
import ./launcher { CannotRun }
import ./outcome { Outcome }
import ./planner { Step }
import ./record
import ./report
import ./rules { Combination, respects }
import ./study { Study }
import ./trials { Tallies, Trial, times_settled }

// A plan usually needs about half of this. An application that fails in many different
// combinations could otherwise keep a run going for days.
pub fn usual_limit(study: Study) -> Int { 12 * study.groups().size + 40 }

// Adds at most `limit` trials to the earlier ones.
pub fn run(study: Study, record_path: Path, earlier: [Trial], limit: Int) {
  proved require study.has_plain_needs()

  var made = copy earlier
  for count in 1..=limit {
    step = planner.next_step(study, made) else return
    outcome = take_step(study, record_path, step, edit made)
    if step.loaded.is_empty() and outcome is not :settled(_) {
      // The set in use may work all the same, so it gets its trial before the run ends.
      if count < limit
          and study.rules.allows(study.in_use)
          and not made.any(trial => trial.loaded == study.in_use) {
        _ = take_step(
          study,
          record_path,
          Step { loaded: study.in_use, purpose: :mixture },
          edit made,
        )
      }

      if Tallies(made).of(step.loaded).has_settled() {
        fail CannotRun {
          reason: "a trial with no plug-ins failed, though an earlier one settled. Run again to carry on",
        }
      }

      prove times_settled(made, step.loaded) == 0  // Rule 8 in NOTES.md.
      fail CannotRun {
        reason: "the application fails with no plug-ins. To see its output, use the command once",
      }
    }
  }
}

// Adds the step's trial to those made, and tells the user how it ended.
fn take_step(study: Study, record_path: Path, step: Step, edit made: List<Trial>) -> Outcome {
  proved require study.has_plain_needs() and respects(study.rules, step.loaded)

  trial = make_trial(study, record_path, step.loaded)
  made.push(trial)

  names = if trial.loaded.size > 4 {
    "{trial.loaded.size} plug-ins"
  } else {
    report.listed(study, trial.loaded)
  }

  io.print_error("trial {made.size} ({step.purpose.text}), {names}: {trial.outcome.describe()}")
  trial.outcome
}

fn make_trial(study: Study, record_path: Path, loaded: Combination) -> Trial {
  proved require study.has_plain_needs() and respects(study.rules, loaded)

  // The run goes on only once the trial is in the record, just as it ended.
  claim if succeeds {
    any launcher.run_trial(_, launched, _) returned outcome {
      any record.add(path, saved_for, saved) returned _ {
        identical(saved, Trial { loaded: launched, outcome })
          and identical(result, saved)
          and path == record_path
          and identical(saved_for, study)
      }
    }
  }

  trial = Trial { loaded, outcome: launcher.run_trial(study, loaded) }
  as_cleanup(() => record.add(record_path, study, trial))  // Even if a signal has just come.
  trial
}
