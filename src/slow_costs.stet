// The answers that a study's watches give.
import ./evidence { SlowCost, is_earned }
import ./gain { Gain }
import ./study { Study }
import ./tracing
import ./watches { Watch, typical_gain }

pub type SlowCosts {
  pub readonly study: read Study,  // With the needs that were found.
  pub readonly made: [Watch],
  pub readonly named: List<SlowCost>,
  pub readonly is_finished: Bool,
}
  claim every cost in @named { is_earned(@study.rules, @made, cost) }

pub fn SlowCosts.new(study: Study, made: [Watch]) -> SlowCosts {
  traced = tracing.trace(study, made)
  SlowCosts { study, made, named: traced.costs, is_finished: traced.wanted is none }
}

pub fn SlowCosts.application(self) -> Gain? { typical_gain(@made, Set()) }

pub fn SlowCosts.in_use(self) -> Gain? { typical_gain(@made, @study.in_use) }

// What it takes for the application and the named costs to add up to the set in use.
pub fn SlowCosts.not_traced(self) -> Gain? {
  (try @in_use()).minus(try @application()).minus(evidence.total(@named, @study.in_use))
}
