import random
import ./pretend { App, Cost, Odd, study_of }
import ./report
import ./rules { only }
import ./trials { Trial }

// Five plug-ins, with costs of one, two or three of them in every metric. The application is of any
// size, and may have an odd launch.
fn drawn_studio(seed: Int) -> (Study, App) {
  var rng = random.new(seed)
  study = study_of(["a", "b", "c", "d", if rng.chance(0.3) { "e needs a" } else { "e" }])
  costs = List.filled_by(5, _ => {
    plugins = rng.sample(study.plugins, rng.between(1, 3))
    Cost {
      plugins,
      at_least: if rng.chance(0.7) { 1 } else { plugins.size },
      mib: rng.below(40),
      threads: rng.below(4),
      cpu: F64(rng.below(20)),
    }
  })

  (launch, kind) = (rng.between(1, 30), rng.below(5))
  odd: List<Odd> = match kind {
    0 => [Odd { launch, mib: 50 }]
    1 => [Odd { launch, mib: -30 }]
    2 => [Odd { launch, threads: 6, cpu: 40.0 }]
    else => []
  }

  (study, App { base_mib: 40 << rng.below(8), costs, odd })
}

fn readings_of(made: [Trial], loaded: Combination, metric: Metric) -> List<F64> {
  trials.readings(made)
    .filter(reading => reading.loaded == loaded)
    .map(reading => metric.of(reading.usage))
}

fn printed(answer: Str, metric: Metric) -> F64 {
  answer.cut_text(metric.title).1?.words().first()?.to_float() else panic("it has a figure")
}

fn is_called_rough(answer: Str, metric: Metric) -> Bool {
  answer.lines().any(line => line.contains(metric.title) and line.contains("rough"))
}

// What a reader of the report's tables would expect to save.
fn by_the_tables(findings: Findings, left: Combination, metric: Metric) -> F64 {
  own = findings.own_costs()
    .filter(cost => not left.has(cost.plugins[0]))
    .sum(cost => cost.figures.map(figures => figures[Int(metric)].value) else panic("all settle"))
  joint = findings.joint_costs()
    .filter(cost => not cost.cause.applies_to(left))
    .sum(cost => cost.amounts[Int(metric)]?.value else 0.0)
  own + joint
}

// How far off the owner lets each figure be, in the order of Metric.all.
const allowed_errors = [2.0, 0.5, 3.0]

test "a measured saving is what its readings differ by, and whatever they contradict is rough" {
  set_time_limit(120s)
  (study, app) = drawn_studio(each(0..80))
  record = Record { trials: app.planned_trials(study) }
  findings = Findings(study, record.trials)
  answers = pretend.subsets(study.plugins)
    .filter(left => left != study.in_use and study.rules.allows(left))
    .map(left => (copy left, describe(study, record, study.in_use.difference(left))))
  from_the_fit = [report.costs(study, record)]
    + answers.filter(((_, answer)) => answer.contains(guess)).map(((_, answer)) => answer)

  for metric in Metric.all {
    allowed = allowed_errors[Int(metric)]
    before = readings_of(record.trials, study.in_use, metric)
    for (left, answer) in answers {
      if answer.contains(guess) { continue }
      after = readings_of(record.trials, left, metric)
      differences = before.flat_map(high => after.map(low => high - low))
      saving = printed(answer, metric)
      expect differences.any(difference => (saving - difference).abs() <= allowed)
      if differences.any(difference => (saving - difference).abs() > allowed) {
        expect is_called_rough(answer, metric)
      }

      if (saving - by_the_tables(findings, left, metric)).abs() > allowed + 0.1 {
        expect from_the_fit.all(text => is_called_rough(text, metric))
      }
    }
  }
}

test "the usual noise of an application isn't called rough" {
  study = study_of(["a", "b", "c", "d", "e", "f"])
  (base_mib, noise) = each((40, 0.3), (3000, 0.3))
  app = App { base_mib, costs: study.plugins.map(name => pretend.own(name, 20)), noise }
  record = Record { trials: app.planned_trials(study, seed: each(0..10)) }
  expect not report.costs(study, record).contains("rough")
  for name in study.plugins {
    expect not describe(study, record, only(name)).contains("rough")
  }
}
