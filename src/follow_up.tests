import random
import ./pretend { App, Cost, numbered, study_of }
import ./rules
import ./settling { Usage }

// Plug-ins of all sizes, with some rules, shared runtimes and clashes, all drawn from the seed.
fn studio(count: Size, runtimes: Size, clashes: Size, noise: F64, seed: Int) -> (Study, App) {
  var rng = random.new(seed)
  names = numbered(count)
  var lines = copy names
  lines[0].add(" needs p1")
  lines[1].add(" needs p0")
  lines[2].add(" needs p3")
  lines[4].add(" excludes p5 unused")
  for _ in 0..count / 8 {
    lines[rng.between(6, count - 1)].add(" needs p{rng.below(3)}")
  }

  var costs = names.map(name => Cost {
    plugins: [name],
    mib: rng.below(60),
    threads: rng.below(3),
    cpu: if rng.chance(0.2) { 4.0 * rng.float() } else { 0.0 },
  })

  for _ in 0..runtimes {
    plugins = rng.sample(names, rng.between(2, 6))
    costs.push(Cost { plugins, mib: rng.between(40, 150), threads: rng.below(4) })
  }

  for index in 0..clashes {
    clash = Cost { plugins: rng.sample(names, 2), at_least: 2 }
    costs.push(
      if index % 2 == 0 {
        Cost { ..clash, mib: rng.between(40, 100) }
      } else {
        Cost { ..clash, cpu: 15.0 }
      }
    )
  }

  (study_of(lines), App { costs, noise })
}

// The most that a predicted saving is off, for each metric, over many removals from those in use.
fn worst_errors(study: Study, app: App, made: [Trial]) -> List<F64> {
  var rng = random.new(7)
  removals = study.plugins.map(name => rules.only(name)) + List.filled_by(
    100,
    _ => Set.of(rng.sample(study.plugins, rng.between(1, study.plugins.size))),
  )
  Metric.all.map(metric => {
    fitted = interactions.explain(study, made, metric)
    errors = removals.map(removed => {
      after = study.rules.without(study.in_use, removed)
      truth = metric.of(app.true_usage(study.in_use)) - metric.of(app.true_usage(after))
      predicted = fitted.saving(study.in_use, after) else panic("every plug-in was measured")
      (predicted.value - truth).abs()
    })

    errors.max() else panic("there are removals")
  })
}

fn expect_savings_within(tolerances: [F64], study: Study, app: App, made: [Trial]) {
  for at, error in worst_errors(study, app, made) { expect error <= tolerances[at] }
}

test "with exact readings, twelve tangled plug-ins get exact savings" {
  set_time_limit(120s)
  (study, app) = studio(12, runtimes: 3, clashes: 3, noise: 0.0, seed: each(0..12))
  expect_savings_within([0.01, 0.01, 0.01], study, app, app.planned_trials(study))
}

test "with noise, forty plug-ins get close savings from a few hundred trials" {
  set_time_limit(120s)
  (study, app) = studio(40, runtimes: 3, clashes: 3, noise: 1.0, seed: each(0..3))
  made = app.planned_trials(study)
  expect made.size < 300
  expect_savings_within([8.0, 0.01, 1.5], study, app, made)
}

test "noise alone isn't taken for a cost, or chased for long" {
  set_time_limit(120s)
  seed = each(0..5)
  (study, app) = studio(20, runtimes: 0, clashes: 0, noise: 3.0, seed: seed)
  made = app.planned_trials(study, seed: seed)
  expect made.size < 90
  expect Metric.all.all(metric => interactions.explain(study, made, metric).between_plugins() == [])
}

test "one wrong reading is repeated, and isn't taken for a cost" {
  (study, app) = studio(12, runtimes: 0, clashes: 0, noise: 0.0, seed: 1)
  var earlier = app.planned_trials(study)
  mixture = earlier[earlier.size - 1].loaded
  usage = app.true_usage(mixture)
  earlier[earlier.size - 1].outcome =
    :settled(Usage { ..usage, memory_kib: usage.memory_kib + 50_000 })
  made = app.planned_trials(study, earlier)
  expect made[earlier.size].loaded == mixture
  expect interactions.explain(study, made, :memory).between_plugins() == []
}

test "a runtime that many plug-ins share is found without trying every pair of them" {
  set_time_limit(120s)
  (study, plain) = studio(40, runtimes: 0, clashes: 0, noise: 0.5, seed: 1)
  runtime = Cost { plugins: study.plugins.last_items(each(20, 35, 40)), mib: 100 }
  app = App { ..plain, costs: plain.costs + [runtime] }
  made = app.planned_trials(study)
  expect made.size < 340
  expect_savings_within([8.0, 0.01, 1.5], study, app, made)
}
