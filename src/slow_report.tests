import ./diagnosis { Diagnosis }
import ./pretend { App, Cost, needs, own, study_of }
import ./record { Record }
import ./slow_pretend { SlowApp, gaining }

test length {
  2m     => "2m"
  6s     => "6s"
  90s    => "90s"
  1500ms => "1.5s"
  90m    => "90m"
  2h     => "2h"
}

const six: List<Text> = ["tones", "fonts", "sync", "autosave", "panels", "lines"]

// A finished run of `early`, and then the watches of `app`.
fn record_of(
  study: Study,
  app: SlowApp,
  early: App = App { costs: [] },
  limit: Int = 200,
) -> Record {
  trials = early.planned_trials(study)
  watches = app.planned_watches(Diagnosis(study, Tallies(trials)).study, limit: limit)
  Record { trials, watches }
}

// What the watches add to the report, which has to be just before its last line.
fn added(study: Study, record: Record) -> Text {
  (before, some(last_line)) = report.costs(study, Record { trials: record.trials })
      .cut_text("Each trial")
    else panic("it has figures")
  report.costs(study, record).strip_prefix(before)?.strip_suffix("\nEach trial{last_line}")
    else panic("the rest of the report has changed")
}

test "with nothing to trace, four watches give just the rows in brackets" {
  study = study_of(six)
  app = SlowApp { ..gaining([own("sync", 4)]), odd_watch: each(0..=4) }
  record = record_of(study, app, App { costs: [own("tones", 30)] })
  expected = """
    Slow costs over 2m  Memory gained MiB  Threads gained  Average CPU %
    (the application)                 0.0             0.0            1.0
    (not traced)                      4.0             0.0            0.0
    (in use)                          4.0             0.0            1.0

    """
  expect record.watches.size == 4 and added(study, record) == expected
}

test "failed watches are listed, and give no figure" {
  study = study_of(six[..3])
  app = SlowApp { late: App { base_mib: 20, costs: [], crashes: [["sync"]] } }
  expected = """
    Slow costs over 2m  Memory gained MiB  Threads gained  Average CPU %
    (the application)                20.0             0.0            1.0
    (not traced)                        ?               ?              ?
    (in use)                            ?               ?              ?

    Failed watches:
      tones, fonts, sync: crashed: the application was killed by SIGSEGV (1 of 1)

    Watching isn't finished. Run watch again to carry on.

    """
  expect added(study, record_of(study, app, limit: 2)) == expected
}

fn studio_app() -> SlowApp {
  costs = [
    own("fonts", 60),
    own("sync", 8),
    Cost { plugins: ["autosave"], cpu: 15.0 },
    Cost { plugins: ["panels"], threads: 4 },
  ]

  SlowApp { late: App { base_mib: 20, costs } }
}

test "each slow cost gets a row, in the study's order" {
  study = study_of(six)
  expected = """
    Slow costs over 2m  Memory gained MiB  Threads gained  Average CPU %
    (the application)                20.0             0.0            1.0
    fonts                            60.0             0.0            0.0
    sync                              8.0             0.0            0.0
    autosave                          0.0             0.0           15.0
    panels                            0.0             4.0            0.0
    (not traced)                      0.0             0.0            0.0
    (in use)                         88.0             4.0           16.0

    """
  expect added(study, record_of(study, studio_app(), App { costs: [own("tones", 30)] })) == expected
}

// The labels and memory of the rows that name a cause.
fn causes(study: Study, record: Record) -> List<Text> {
  rows = added(study, record).cut_text("\n(not traced)").0.lines()
  rows[2..].map(line => {
    (label, some(figures)) = line.cut_text("  ") else panic("it's a row")
    "{label} {figures.words().first() else "?"}"
  })
}

fn needy_study() -> Study {
  study_of([
    "lettering needs fonts",
    "fonts needs lettering",
    "brushes needs host",
    "host",
    "panels",
    "tones",
    "old unused",
  ])
}

fn needy_record() -> Record {
  early = App { costs: [], hidden: [needs("panels", "tones")] }
  record_of(needy_study(), gaining([own("fonts", 60), own("host", 30), own("old", 9)]), early)
}

test "watches keep the stated needs and the found ones, and combined groups get one row" {
  record = needy_record()
  expect causes(needy_study(), record) == ["lettering + fonts 60.0", "host 30.0"]
  for watch in record.watches {
    has = watch.loaded
    expect has.has("lettering") == has.has("fonts") and not has.has("old")
    expect (has.has("host") or not has.has("brushes"))
      and (has.has("tones") or not has.has("panels"))
  }
}

test "two plug-ins that were found to need each other get one row" {
  study = study_of(six)
  early = App { costs: [], hidden: [needs("fonts", "lines"), needs("lines", "fonts")] }
  expect causes(study, record_of(study, gaining([own("lines", 30)]), early))
    == ["fonts + lines 30.0"]
}

fn joint_app() -> SlowApp {
  gaining([
    Cost { plugins: ["sync", "autosave"], mib: 40 },
    Cost { plugins: ["tones", "lines"], at_least: 2, mib: 25 },
  ])
}

test "shared costs and clashes are worded as such, with their plug-ins in the study's order" {
  study = study_of(six)
  expect causes(study, record_of(study, joint_app()))
    == ["both tones, lines 25.0", "any of sync, autosave 40.0"]
}
