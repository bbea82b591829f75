// The answers that a study's watches give.
import ./evidence { SlowCost, is_earned }
import ./gain { Gain }
import ./rules { Combination }
import ./study { Split, Study }
import ./tracing
import ./tallies { Tallies }
import ./trials { repeats }
import ./watches { Watch, as_trials, has_lasted, typical_gain }

pub type SlowCosts {
  pub readonly study: read Study,  // With the needs that were found.
  pub readonly made: [Watch],
  pub readonly named: List<SlowCost>,
  pub readonly is_finished: Bool,
}
  claim every cost in @named { is_earned(@study.rules, @made, cost) }

pub fn SlowCosts.new(study: Study, made: [Watch]) -> SlowCosts {
  claim identical(result.study, study) and identical(result.made, made)

  traced = tracing.trace(study, made)
  SlowCosts { study, made, named: traced.costs, is_finished: traced.wanted is none }
}

pub fn SlowCosts.application(self) -> Gain? { typical_gain(@made, Set()) }

pub fn SlowCosts.in_use(self) -> Gain? { typical_gain(@made, @study.in_use) }

// What it takes for the application and the named costs to add up to the set in use.
pub fn SlowCosts.not_traced(self) -> Gain? {
  (try @in_use()).minus(try @application()).minus(evidence.total(@named, @study.in_use))
}

// Named costs that come to more than the set in use has are a sign of something untraced too.
pub fn SlowCosts.leaves_untraced(self) -> Bool {
  left = @not_traced() else return false
  not left.over_threshold().is_empty()
    or (not @named.is_empty() and not Gain {}.minus(left).over_threshold().is_empty())
}

pub data Avoidance { gain: Gain, is_watched: Bool }

// The combinations in what's left that have failed two watches and finished none, smallest first.
// One that has lasted with others which aren't being removed is cleared, unless nothing else stays.
pub fn SlowCosts.failing_after(self, split: Split) -> List<Combination> {
  (removed, left) = (split.removed, split.left)
  lasted = @made.filter(watch => watch.late is not none and not watch.loaded.has_any(removed))
  Tallies(as_trials(@made))
    .all()
    .filter(tally => tally.failures.size >= repeats and left.has_all(tally.loaded))
    .filter(tally => not tally.has_settled())
    .map(tally => tally.loaded)
    .filter(failed => failed == left or not lasted.any(watch => watch.loaded.has_all(failed)))
    .sorted_by(failed => failed.size)
}

// It's none until watching is finished, and if some of what's left has failed in its watches.
pub fn SlowCosts.avoided_by(self, split: Split) -> Avoidance? {
  claim (result is not none) == (@is_finished and @failing_after(split).is_empty())
  claim if result is some(avoided) {
    avoided.is_watched == (has_lasted(@made, @study.in_use) and has_lasted(@made, split.left))
  }

  if not @is_finished or not @failing_after(split).is_empty() { return none }
  if @in_use() is some(before) and typical_gain(@made, split.left) is some(after) {
    return Avoidance { gain: before.minus(after), is_watched: true }
  }

  ended = @named.filter(cost => cost.cause.times_saved(@study.in_use, split.left) == 1)
  Avoidance { gain: evidence.total(ended, @study.in_use), is_watched: false }
}
