// Decides whether watching can begin, what to watch next, and when to give up.
import ./diagnosis { Diagnosis }
import ./planner
import ./rules { Combination, respects }
import ./streaks
import ./study { Study }
import ./tracing
import ./tallies { Tallies }
import ./trials { Trial, times_settled }
import ./watches { Watch, as_trials }

// Returns the study with the needs that were found, or none if it isn't ready to be watched.
pub fn study_to_watch(study: Study, made: [Trial]) -> Study? {
  claim if result is not none { times_settled(made, study.in_use) > 0 }

  tallies = Tallies(made)
  if not tallies.of(study.in_use).has_settled() or planner.next_step(study, made) is not none {
    return none
  }

  Diagnosis(study, tallies).study
}

// Returns none when tracing is done. The study has the needs that were found.
pub fn next_watch(study: Study, made: [Watch]) -> Combination? {
  claim if result is some(loaded) { respects(study.rules, loaded) }

  wanted = try tracing.trace(study, made).wanted
  if not study.rules.allows(wanted) { panic("tracing only wants what can be loaded") }
  if streaks.watch_needs_check(as_trials(made), wanted) { Set() } else { wanted }
}

// Takes just the watches that this command has made.
pub fn has_to_stop(in_use: Combination, made_now: [Watch]) -> Bool {
  as_made = as_trials(made_now)
  tallies = Tallies(as_made)
  streaks.ends_watching(as_made)
    or tallies.of(in_use).failures.size >= 2
    or tallies.of(Set()).failures.size >= 2
}
