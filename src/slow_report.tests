import ./diagnosis { Diagnosis }
import ./pretend { App, Cost, own, study_of }
import ./record { Record }
import ./slow_pretend { SlowApp, gaining }

test length {
  2m     => "2m"
  6s     => "6s"
  90s    => "90s"
  1500ms => "1.5s"
  90m    => "90m"
  2h     => "2h"
}

const six: List<Text> = ["tones", "fonts", "sync", "autosave", "panels", "lines"]

// A finished run of `early`, and then the watches of `app`.
fn record_of(
  study: Study,
  app: SlowApp,
  early: App = App { costs: [] },
  limit: Int = 200,
) -> Record {
  trials = early.planned_trials(study)
  watches = app.planned_watches(Diagnosis(study, Tallies(trials)).study, limit: limit)
  Record { trials, watches }
}

// What the watches add to the report, which has to be just before its last line.
fn added(study: Study, record: Record) -> Text {
  (before, some(last_line)) = report.costs(study, Record { trials: record.trials })
      .cut_text("Each trial")
    else panic("it has figures")
  report.costs(study, record).strip_prefix(before)?.strip_suffix("\nEach trial{last_line}")
    else panic("the rest of the report has changed")
}

test "with nothing to trace, four watches give just the rows in brackets" {
  study = study_of(six)
  app = SlowApp { ..gaining([own("sync", 4)]), odd_watch: each(0..=4) }
  record = record_of(study, app, App { costs: [own("tones", 30)] })
  expected = """
    Slow costs over 2m  Memory gained MiB  Threads gained  Average CPU %
    (the application)                 0.0             0.0            1.0
    (not traced)                      4.0             0.0            0.0
    (in use)                          4.0             0.0            1.0

    """
  expect record.watches.size == 4 and added(study, record) == expected
}

test "failed watches are listed, and give no figure" {
  study = study_of(six[..3])
  app = SlowApp { late: App { base_mib: 20, costs: [], crashes: [["sync"]] } }
  expected = """
    Slow costs over 2m  Memory gained MiB  Threads gained  Average CPU %
    (the application)                20.0             0.0            1.0
    (not traced)                        ?               ?              ?
    (in use)                            ?               ?              ?

    Failed watches:
      tones, fonts, sync: crashed: the application was killed by SIGSEGV (1 of 1)

    Watching isn't finished. Run watch again to carry on.

    """
  expect added(study, record_of(study, app, limit: 2)) == expected
}
