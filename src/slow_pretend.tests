// An imaginary application with known slow costs. It shares no logic with the tracing.
import random
import ./diagnosis { Diagnosis }
import ./pretend { App, Cost, Hidden }
import ./record { Record }
import ./rules { Combination }
import ./settling { Usage }
import ./study { Study }
import ./tallies { Tallies }
import ./watch_plan
import ./watches { Watch, as_trials }

// `late` is what it gains over a watch, and when it fails in one. In the watch numbered
// `odd_watch`, counting from 1, it gains `odd_mib` more. Its load varies by a share of
// `cpu_jitter`.
pub data SlowApp { late: App, odd_watch: Int = 0, odd_mib: Int = 50, cpu_jitter: F64 = 0.0 }

// It fails late in a watch that lacks one of the `hidden` needs.
pub fn gaining(costs: [Cost], hidden: [Hidden] = []) -> SlowApp {
  SlowApp { late: App { base_mib: 0, costs, hidden } }
}

// Memory is given room to fall, and 4 is how many threads an App has by itself.
const settled = Usage { memory_kib: 1024 * 1024, threads: 4, cpu_percent: 0.0 }

pub fn SlowApp.watch(self, loaded: Combination, edit made: List<Watch>, edit rng: random.Rng) {
  number = made.size + 1
  base_mib = 1024 + @late.base_mib + if number == @odd_watch { @odd_mib } else { 0 }
  outcome = if @late.spells.any(spell => spell.first <= number < spell.first + spell.length) {
    :crashed("the application exited with 1")
  } else if @late.is_spoiled_by(as_trials(made)) {
    :crashed(pretend.stale_lock)
  } else {
    App { ..@late, base_mib }.trial(loaded, edit rng).outcome
  }

  made.push(match outcome {
    :settled(late) => {
      cpu_percent = max(late.cpu_percent * (1.0 + @cpu_jitter * rng.normal()), 0.0)
      Watch { loaded, outcome: :settled(settled), late: Usage { ..late, cpu_percent } }
    }
    else => Watch { loaded, outcome }
  })
}

// Follows the plan to its end, or for `limit` more watches.
pub fn SlowApp.planned_watches(
  self,
  study: Study,
  earlier: [Watch] = [],
  limit: Int = 200,
  seed: Int = 1,
) -> List<Watch> {
  var made = copy earlier, rng = random.new(seed)
  for _ in 0..limit {
    loaded = watch_plan.next_watch(study, made) else break
    @watch(loaded, edit made, edit rng)
  }

  made
}

// A finished run of `early`, and then these watches, which keep the needs that it found.
pub fn SlowApp.record(
  self,
  study: Study,
  early: App = App { costs: [] },
  limit: Int = 200,
  seed: Int = 1,
) -> Record {
  trials = early.planned_trials(study, seed: seed)
  with_found_needs = Diagnosis(study, Tallies(trials)).study
  Record { trials, watches: @planned_watches(with_found_needs, limit: limit, seed: seed) }
}

// Adds the watches of one command. Returns false if it ends since the application didn't last.
pub fn SlowApp.run(self, study: Study, edit made: List<Watch>) -> Bool {
  first = made.size
  var rng = random.new(first)
  while watch_plan.next_watch(study, made) is some(loaded) {
    @watch(loaded, edit made, edit rng)
    if watch_plan.has_to_stop(study.in_use, made[first..]) { return false }
  }

  true
}
