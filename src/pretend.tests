// An imaginary application with known costs, for the tests of the fit, the plan and the report.
// It shares no logic with them.
import random
import ./planner
import ./rules { Combination }
import ./settling { Usage }
import ./streaks
import ./study { Study }
import ./trials { Trial }

// A cost is paid if at least `at_least` of its plug-ins are loaded.
pub data Cost {
  plugins: List<Text>,
  at_least: Int = 1,
  mib: Int = 0,
  threads: Int = 0,
  cpu: F64 = 0.0,
}

// A need that the study doesn't state. With all of `plugins` and none of `any_of`, it fails.
pub data Hidden { plugins: List<Text>, any_of: List<Text>, leaks: Bool = false }

// A plug-in that crashes this share of its launches, whatever else is loaded.
pub data Flaky { plugin: Text, chance: F64 }

// For `length` launches from the `first` on, counting from 1, it fails whatever is loaded.
pub data Spell { first: Int, length: Int, leaks: Bool = false }

// The launch with this number, counting from 1, takes this much more than it should.
pub data Odd { launch: Int, mib: Int = 0, threads: Int = 0, cpu: F64 = 0.0 }

pub data App {
  base_mib: Int = 200,
  costs: List<Cost>,
  hidden: List<Hidden> = [],
  crashes: List<List<Text>> = [],  // It crashes if all of one of these are loaded.
  leaks: List<List<Text>> = [],
  flaky: List<Flaky> = [],
  spells: List<Spell> = [],
  odd: List<Odd> = [],
  spoilers: List<Text> = [],  // If it crashes with one of these, the next launch fails too.
  noise: F64 = 0.0,  // The standard deviation of memory in MiB, and five times that of the CPU.
}

pub fn own(plugin: Str, mib: Int) -> Cost { Cost { plugins: [plugin], mib } }

pub fn needs(plugin: Str, needed: Str) -> Hidden { Hidden { plugins: [plugin], any_of: [needed] } }

pub fn numbered(count: Size) -> List<Text> { List.filled_by(count, index => "p{index}") }

// Each line is what follows the word `plugin`.
pub fn study_text_of(lines: [Text]) -> Text {
  "launch app \{each}\n{lines.map(line => "plugin {line}\n").join("")}"
}

pub fn study_of(lines: [Text]) -> Study { study.parse(study_text_of(lines)) }

pub fn numbered_study(count: Size) -> Study { study_of(numbered(count)) }

pub fn App.true_usage(self, loaded: Combination) -> Usage {
  paid = @costs.filter(cost => cost.plugins.count(plugin => loaded.has(plugin)) >= cost.at_least)
  Usage {
    memory_kib: 1024 * (@base_mib + paid.sum(cost => cost.mib)),
    threads: 4 + paid.sum(cost => cost.threads),
    cpu_percent: 1.0 + paid.sum(cost => cost.cpu),
  }
}

pub fn App.trial(self, loaded: Combination, edit rng: random.Rng) -> Trial {
  unmet = @hidden.filter(
    need => need.plugins.all(plugin => loaded.has(plugin))
      and not need.any_of.any(plugin => loaded.has(plugin))
  )
  if unmet.any(need => not need.leaks)
      or @crashes.any(plugins => plugins.all(plugin => loaded.has(plugin)))
      or @flaky.any(flaky => loaded.has(flaky.plugin) and rng.chance(flaky.chance)) {
    return Trial { loaded, outcome: :crashed("the application was killed by SIGSEGV") }
  }

  if not unmet.is_empty() or @leaks.any(plugins => plugins.all(plugin => loaded.has(plugin))) {
    return Trial { loaded, outcome: :never_settled(60_000) }
  }

  exact = @true_usage(loaded)
  usage = Usage {
    memory_kib: exact.memory_kib + (1024.0 * @noise * rng.normal()).to_int_clamped(-99_999, 99_999),
    threads: exact.threads,
    cpu_percent: max(exact.cpu_percent + @noise / 5.0 * rng.normal(), 0.0),
  }

  Trial { loaded, outcome: :settled(usage) }
}

pub const stale_lock = "the application found a stale lock"

pub fn App.is_spoiled_by(self, made: [Trial]) -> Bool {
  made.last() is some(last)
    and last.outcome is :crashed(how)
    and how != stale_lock
    and @spoilers.any(plugin => last.loaded.has(plugin))
}

fn App.in_launch(self, number: Int) -> App {
  extra = @odd
    .filter(odd => odd.launch == number)
    .map(odd => Cost { plugins: [], at_least: 0, mib: odd.mib, threads: odd.threads, cpu: odd.cpu })
  App { ..self, costs: @costs + extra }
}

pub fn App.launch(self, loaded: Combination, edit made: List<Trial>, edit rng: random.Rng) {
  number = made.size + 1
  if @is_spoiled_by(made) {
    made.push(Trial { loaded, outcome: :crashed(stale_lock) })
    return
  }

  made.push(match @spells.first_where(spell => spell.first <= number < spell.first + spell.length) {
    none => @in_launch(number).trial(loaded, edit rng)
    some(spell) if spell.leaks => Trial { loaded, outcome: :never_settled(60_000) }
    some(_) => Trial { loaded, outcome: :crashed("the application exited with 1") }
  })
}

// Every combination that the study's plug-ins can make, allowed or not.
pub fn subsets(plugins: [Text]) -> List<Combination> {
  var found: List<Combination> = [Set()]
  for plugin in plugins {
    found.append(found.map(subset => subset.union(Set.of([plugin]))))
  }

  found
}

// Two trials of every allowed combination, and one with no plug-ins after each that fails.
pub fn App.all_trials(self, study: Study) -> List<Trial> {
  var made = List<Trial>(), rng = random.new(1)
  for loaded in subsets(study.plugins) {
    if not study.rules.allows(loaded) { continue }
    for _ in 0..2 {
      made.push(@trial(loaded, edit rng))
      if made[made.size - 1].outcome is not :settled(_) { made.push(@trial(Set(), edit rng)) }
    }
  }

  made
}

// Follows the plan to its end.
pub fn App.planned_trials(self, study: Study, earlier: [Trial] = [], seed: Int = 1) -> List<Trial> {
  var made = copy earlier, rng = random.new(seed)
  while planner.next_step(study, made) is some(step) { @launch(step.loaded, edit made, edit rng) }
  made
}

// Adds the trials of one run. Returns false if it ends early, since one with no plug-ins failed.
pub fn App.run(self, study: Study, edit made: List<Trial>) -> Bool {
  var rng = random.new(made.size)
  while planner.next_step(study, made) is some(step) {
    @launch(step.loaded, edit made, edit rng)
    if streaks.ends_run(made) {
      if study.rules.allows(study.in_use) and not made.any(trial => trial.loaded == study.in_use) {
        @launch(study.in_use, edit made, edit rng)
      }

      return false
    }
  }

  true
}
