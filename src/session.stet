// Makes the planned trials one after another, and records each.
import io
import ./launcher { CannotRun }
import ./planner
import ./record
import ./report
import ./rules { Combination }
import ./study { Study }
import ./trials { Trial }

// A plan usually needs about half of this. An application that fails in many different
// combinations could otherwise keep a run going for days.
pub fn usual_limit(study: Study) -> Int { 12 * study.groups().size + 40 }

// Adds at most `limit` trials to the earlier ones.
pub fn run(study: Study, record_path: Path, earlier: [Trial], limit: Int) {
  var made = copy earlier
  for _ in 0..limit {
    step = planner.next_step(study, made) else return
    trial = make_trial(study, record_path, step.loaded)
    made.push(trial)

    names = if trial.loaded.size > 4 {
      "{trial.loaded.size} plug-ins"
    } else {
      report.listed(study, trial.loaded)
    }

    io.print_error("trial {made.size} ({step.purpose.text}), {names}: {trial.outcome.describe()}")
    if trial.loaded.is_empty() and trial.outcome is not :settled(_) {
      fail CannotRun {
        reason: "the application fails with no plug-ins. To see its output, use the command once",
      }
    }
  }
}

fn make_trial(study: Study, record_path: Path, loaded: Combination) -> Trial {
  // The run goes on only once the trial is in the record, just as it ended.
  claim if succeeds {
    any launcher.run_trial(_, launched, _) returned outcome {
      any record.add(_, _, saved) returned _ {
        identical(saved, Trial { loaded: launched, outcome })
      }
    }
  }

  trial = Trial { loaded, outcome: launcher.run_trial(study, loaded) }
  as_cleanup(() => record.add(record_path, study, trial))  // Even if a signal has just come.
  trial
}
