import ./pretend { App, numbered, own, study_of }
import ./session

fn culprit_names(study: Study, made: [Trial]) -> List<List<Text>> {
  Tallies(made).culprits().map(culprit => study.names(culprit)).sorted()
}

test "the baseline comes first, and is tried again until it has settled twice" {
  study = study_of(["a"])
  crash = Trial { loaded: Set(), outcome: :crashed("no display") }
  expect next_step(study, []) == Step { loaded: Set(), purpose: :baseline }
  expect next_step(study, [crash, crash, crash]) == Step { loaded: Set(), purpose: :baseline }
}

test "failures are traced to the fewest plug-ins that cause them" {
  study = study_of(numbered(16))
  app = App { costs: [], crashes: [["p3"], ["p5", "p12"]], leaks: [["p0", "p7", "p9"]] }
  expect culprit_names(study, app.planned_trials(study))
    == [["p0", "p7", "p9"], ["p3"], ["p5", "p12"]]
}

test "a crash that doesn't happen again costs one more trial, and blames nobody" {
  study = study_of(numbered(8))
  app = App { costs: [own("p1", 10)] }
  clean = app.planned_trials(study)
  fluke = Trial { loaded: study.in_use, outcome: :crashed("boom") }
  made = app.planned_trials(study, earlier: [fluke])
  expect culprit_names(study, made) == [] and made.size <= clean.size + 1
}

test "a record in which a long spell went unchecked blames nothing, and is carried on" {
  study = study_of(numbered(6))
  app = App { costs: [] }
  failed = pretend.subsets(study.plugins)
    .filter(loaded => loaded.size > 1)
    .flat_map(loaded => List.filled(2, Trial { loaded, outcome: :crashed("no display") }))
  earlier = app.planned_trials(study)[..12] + failed
  expect culprit_names(study, earlier) == []

  made = app.planned_trials(study, earlier)
  expect made.size - earlier.size <= session.usual_limit(study)
  expect Tallies(made).all().all(tally => tally.has_settled())
}

type Plugin = Int where 0 <= it < 6

test "every trial keeps the rules, and every pair that can meet does" (
  needs: List<(Plugin, Plugin)>,
  exclusions: List<(Plugin, Plugin)>,
  crashes: List<(Plugin, Plugin)>,
) {
  (all_needs, all_exclusions) = (needs.first_items(5), exclusions.first_items(3))
  var lines = numbered(6)
  for (from, to) in all_needs { lines[from].add(" needs p{to}") }
  for (from, to) in all_exclusions { lines[from].add(" excludes p{to}") }
  study = study_of(lines)
  app = App { costs: [], crashes: crashes.first_items(2).map(((a, b)) => ["p{a}", "p{b}"]) }
  made = app.planned_trials(study)
  for trial in made {
    expect all_needs.all(
      ((from, to)) => not trial.loaded.has("p{from}") or trial.loaded.has("p{to}")
    )
    expect not all_exclusions.any(
      ((from, to)) => trial.loaded.has("p{from}") and trial.loaded.has("p{to}")
    )
  }

  settled = trials.readings(made)
  for possible in trials.readings(app.all_trials(study)) {
    for first in possible.loaded {
      for second in possible.loaded {
        expect settled.any(reading => reading.loaded.has(first) and reading.loaded.has(second))
      }
    }
  }
}
