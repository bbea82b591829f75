// Traces what the set in use gains over a watch to its causes.
//
// The search is written as if it could watch any combination at will. When it asks for a watch that
// hasn't been made, it stops, and that's the next one to make. It's then run again from the start,
// so it depends only on the study and the watches so far.
import ./gain { Gain }
import ./rules { Combination }
import ./study { Study }
import ./watches { Watch, are_conclusive, gains_of, typical_gain }

// Tracing is done if nothing is wanted.
pub data Trace { wanted: Combination? }

// The study has the needs that were found.
pub fn trace(study: Study, made: [Watch]) -> Trace {
  tracer = Tracer { study, made }
  tracer.run() catch wanted { return Trace { wanted: wanted.loaded } }
  Trace { wanted: none }
}

type Tracer { study: read Study, made: [Watch] }

type Wanted { loaded: Combination }

fn Tracer.run(self) {
  // With nothing to trace, four watches are enough, even if one of them is odd.
  @want(Set(), 1)
  @make_sure(@study.in_use)
  if gains_of(@made, @study.in_use).size < 3 { @want(Set(), 2) }
  if @extra().over_threshold().is_empty() { return }
  @make_sure(Set())
}

fn Tracer.want(self, loaded: Combination, count: Int) {
  if gains_of(@made, loaded).size < count { fail Wanted { loaded } }
}

fn Tracer.make_sure(self, loaded: Combination) {
  if not are_conclusive(gains_of(@made, loaded)) { fail Wanted { loaded } }
}

fn Tracer.gain(self, loaded: Combination) -> Gain {
  typical_gain(@made, loaded) else fail Wanted { loaded }
}

fn Tracer.extra(self) -> Gain { @gain(@study.in_use).minus(@gain(Set())) }
