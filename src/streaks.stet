// The rules for failures in a row, in trials and in watches. See "Failures" in NOTES.md.
//
// A streak is a row of failures with nothing settled between them. It may have nothing to do with
// the plug-ins, in two ways:
// - In a spell, the application fails whatever is loaded, as when the display has gone.
// - A spoiled launch fails because the one before it did, as when that left a stale lock.
//
// So only some failures are strikes, which count against what was loaded. To tell which, the plans
// break up a streak with a check, which is a launch with no plug-ins.
import ./rules { Combination }
import ./trials { Trial, has_failed_apart, repeats, times_failed }

// A streak that's longer than this has gone unchecked, and watching gives up at one this long.
const longest_streak = 3

// The failures just before a place among the trials, and the whole streak that they're part of.
type Cut { before: [Trial], whole: [Trial] }

fn cut_at(trials: [Trial], at: Size) -> Cut {
  require at <= trials.size

  first = (trials[..at].find_last_where(trial => trial.outcome is :settled(_)) else -1) + 1
  rest = trials[at..].find_where(trial => trial.outcome is :settled(_)) else trials.size - at
  Cut { before: trials[first..at], whole: trials[first..at + rest] }
}

// It's empty if the last trial settled.
fn last_streak(trials: [Trial]) -> [Trial] { cut_at(trials, trials.size).whole }

fn all_streaks(trials: [Trial]) -> List<[Trial]> {
  var streaks = List<[Trial]>(), at = 0
  while at < trials.size {
    streak = cut_at(trials, at).whole
    if not streak.is_empty() { streaks.push(streak) }
    at += streak.size + 1
  }

  streaks
}

fn has_loaded(streak: [Trial], loaded: Combination) -> Bool {
  streak.any(trial => trial.loaded == loaded)
}

fn has_check(streak: [Trial]) -> Bool { streak.any(trial => trial.loaded.is_empty()) }

fn is_spell(streak: [Trial]) -> Bool { streak.size > longest_streak or has_check(streak) }

// A failure with plug-ins has led to one with none.
fn seems_spoiled(streak: [Trial]) -> Bool {
  streak is [first, ..] and not first.loaded.is_empty() and has_check(streak)
}

// Whether a failure spoils the next launch. It takes two streaks, so one spell can't pass for that.
pub fn do_failures_spoil(trials: [Trial]) -> Bool {
  all_streaks(trials).count(streak => seems_spoiled(streak)) >= repeats
}

// Whether the failure at `at` counts against its combination. Only the combination's first in a
// streak can, and no plug-in is to blame for a spell. But if failures spoil the next launch, the
// one that begins a streak counts, and no other.
pub fn is_strike(trials: [Trial], at: Size, do_spoil: Bool) -> Bool {
  require at < trials.size
  claim if result
      and trials[at].outcome is not :settled(_)
      and times_failed(trials[..at], trials[at].loaded) > 0 {
    has_failed_apart(trials[..at + 1], trials[at].loaded)
  }

  (loaded, streak) = (trials[at].loaded, cut_at(trials, at))
  if do_spoil { return streak.before.is_empty() }
  (loaded.is_empty() or not is_spell(streak.whole)) and not has_loaded(streak.before, loaded)
}

// Whether the case against a combination rests on a launch that came straight after a failure.
fn may_have_been_spoiled(trials: [Trial], loaded: Combination) -> Bool {
  var fair_failures = 0, has_unfair = false
  for at, trial in trials {
    if trial.loaded != loaded { continue }
    if trial.outcome is :settled(_) { return false }
    if cut_at(trials, at).before.is_empty() { fair_failures += 1 } else { has_unfair = true }
  }

  has_unfair and fair_failures < repeats
}

// The first of the blamed combinations that should be tried again. A spoiled launch and a spell
// could make two strikes between them, unless another's failure has been seen to spoil nothing.
pub fn first_in_doubt(trials: [Trial], blamed: [Combination]) -> Combination? {
  ended = trials[..trials.size - last_streak(trials).size]
  harmless = all_streaks(ended).filter(streak => streak.size == 1).map(streak => streak[0].loaded)
  blamed.first_where(
    loaded => harmless.all(other => other == loaded) and may_have_been_spoiled(trials, loaded)
  )
}

pub fn ends_in_failure(trials: [Trial]) -> Bool { not last_streak(trials).is_empty() }

// A check comes before the streak grows past `longest`, and before one of its failures is repeated,
// so that the repeat can be a strike. It also gives a fair launch to what may have been spoiled.
fn needs_check(trials: [Trial], wanted: Combination, longest: Int) -> Bool {
  streak = last_streak(trials)
  not streak.is_empty()
    and (streak.size >= longest
      or has_loaded(streak, wanted)
      or may_have_been_spoiled(trials, wanted))
}

// Once failures are known to spoil the next launch, a check follows each of them.
pub fn trial_needs_check(trials: [Trial], wanted: Combination) -> Bool {
  needs_check(trials, wanted, longest_streak)
    or (ends_in_failure(trials) and do_failures_spoil(trials))
}

// The check comes one failure sooner, so that failing combinations alone don't end the command.
pub fn watch_needs_check(watches: [Trial], wanted: Combination) -> Bool {
  needs_check(watches, wanted, longest_streak - 1)
}

// A run ends on a failure with no plug-ins, unless that's the one launch that a failure is known to
// spoil.
pub fn ends_run(trials: [Trial]) -> Bool {
  streak = last_streak(trials)
  last = streak.last() else return false
  is_spoiled = streak.size == 2 and seems_spoiled(streak) and do_failures_spoil(trials)
  last.loaded.is_empty() and not is_spoiled
}

pub fn ends_watching(watches: [Trial]) -> Bool { last_streak(watches).size >= longest_streak }
