// The answers that a study's watches give.
import ./evidence { SlowCost, is_earned }
import ./gain { Gain }
import ./rules { Combination }
import ./study { Study }
import ./tracing
import ./watches { Watch, has_lasted, typical_gain }

pub type SlowCosts {
  pub readonly study: read Study,  // With the needs that were found.
  pub readonly made: [Watch],
  pub readonly named: List<SlowCost>,
  pub readonly is_finished: Bool,
}
  claim every cost in @named { is_earned(@study.rules, @made, cost) }

pub fn SlowCosts.new(study: Study, made: [Watch]) -> SlowCosts {
  claim identical(result.study, study) and identical(result.made, made)

  traced = tracing.trace(study, made)
  SlowCosts { study, made, named: traced.costs, is_finished: traced.wanted is none }
}

pub fn SlowCosts.application(self) -> Gain? { typical_gain(@made, Set()) }

pub fn SlowCosts.in_use(self) -> Gain? { typical_gain(@made, @study.in_use) }

// What it takes for the application and the named costs to add up to the set in use.
pub fn SlowCosts.not_traced(self) -> Gain? {
  (try @in_use()).minus(try @application()).minus(evidence.total(@named, @study.in_use))
}

// Named costs that come to more than the set in use has are a sign of something untraced too.
pub fn SlowCosts.leaves_untraced(self) -> Bool {
  left = @not_traced() else return false
  not left.over_threshold().is_empty()
    or (not @named.is_empty() and not Gain {}.minus(left).over_threshold().is_empty())
}

pub data Avoidance { gain: Gain, is_watched: Bool }

// What's avoided by loading just these, and not the whole set in use.
pub fn SlowCosts.avoided_with(self, left: Combination) -> Avoidance {
  claim result.is_watched == (has_lasted(@made, @study.in_use) and has_lasted(@made, left))

  if @in_use() is some(before) and typical_gain(@made, left) is some(after) {
    return Avoidance { gain: before.minus(after), is_watched: true }
  }

  ended = @named.filter(cost => cost.cause.times_saved(@study.in_use, left) == 1)
  Avoidance { gain: evidence.total(ended, @study.in_use), is_watched: false }
}
