// The answers that a study's watches give.
import ./gain { Gain }
import ./rules { Combination }
import ./study { Study }
import ./tracing
import ./watches { Watch, typical_gain }

pub type SlowCosts {
  pub readonly study: read Study,  // With the needs that were found.
  pub readonly made: [Watch],
  pub readonly is_finished: Bool,
}

pub fn SlowCosts.new(study: Study, made: [Watch]) -> SlowCosts {
  SlowCosts { study, made, is_finished: tracing.trace(study, made).wanted is none }
}

pub fn SlowCosts.application(self) -> Gain? { typical_gain(@made, Set()) }

pub fn SlowCosts.in_use(self) -> Gain? { typical_gain(@made, @study.in_use) }

pub fn SlowCosts.not_traced(self) -> Gain? { (try @in_use()).minus(try @application()) }
