import ./pretend { App, Cost, Odd, needs, own, study_of }
import ./report
import ./rules
import ./settling { Usage }
import ./slow_pretend { gaining }
import ./watches { Watch }

fn finished(study: Study, app: App) -> Record { Record { trials: app.planned_trials(study) } }

// The rows under the heading, with one space between cells.
fn rows_of(answer: Str) -> List<Text> {
  answer.cut_text("\n\n").0.lines()[1..].map(line => line.words().list().join(" "))
}

fn host_study() -> Study {
  study_of(["lines", "brushes needs host", "host", "tones", "old unused"])
}

fn host_app() -> App {
  host = Cost { plugins: ["host"], mib: 30, threads: 2 }
  App { costs: [own("lines", 5), own("brushes", 15), host, own("tones", 70), own("old", 90)] }
}

test "each plug-in in use has a row, and the largest saving comes first" {
  expected = """
    Removing    Memory MiB  Threads  Idle CPU %
    tones             70.0      0.0         0.0
    host              45.0      2.0         0.0
    brushes           15.0      0.0         0.0
    lines              5.0      0.0         0.0
    (together)       120.0      2.0         0.0

    Removing host also removes brushes.

    """
  expect describe(host_study(), finished(host_study(), host_app())) == expected
}

test "only the top rows are kept, and together is just for those" {
  record = finished(host_study(), host_app())
  expect rows_of(describe(host_study(), record, top: 3)) == [
    "tones 70.0 0.0 0.0",
    "host 45.0 2.0 0.0",
    "brushes 15.0 0.0 0.0",
    "(together) 115.0 2.0 0.0",
  ]
  expect rows_of(describe(host_study(), record, top: 2))
    == ["tones 70.0 0.0 0.0", "host 45.0 2.0 0.0", "(together) 115.0 2.0 0.0"]
  expect rows_of(describe(host_study(), record, top: 1))
    == ["tones 70.0 0.0 0.0", "(together) 70.0 0.0 0.0"]
  for top in [4, 9, Int.max_value()] {
    expect describe(host_study(), record, top) == describe(host_study(), record)
  }
}

fn sync_study() -> Study { study_of(["sync", "backup", "tones", "lines"]) }

fn sync_app() -> App {
  costs = [
    own("sync", 10),
    own("backup", 4),
    Cost { plugins: ["sync", "backup"], mib: 40 },
    own("tones", 20),
    own("lines", 8),
    Cost { plugins: ["tones", "lines"], at_least: 2, mib: 25 },
  ]

  App { base_mib: 40, costs }
}

const sync_rows: List<Text> = [
  "tones 45.0 0.0 0.0",
  "lines 33.0 0.0 0.0",
  "sync 10.0 0.0 0.0",
  "backup 4.0 0.0 0.0",
  "(together) 107.0 0.0 0.0",
]

test "together, a shared cost and a clash each count once" {
  record = finished(sync_study(), sync_app())
  expect rows_of(describe(sync_study(), record)) == sync_rows
  expect not (describe(sync_study(), record) + report.costs(sync_study(), record)).contains("rough")
}

test "one odd launch moves no row, and the report is called rough" {
  (study, names): (Study, List<Text>) = (sync_study(), each([], ["sync"]))
  made = sync_app().planned_trials(study)
  first = made.find_where(trial => trial.loaded == Set.of(names)) else panic("it's tried twice")
  last = made.find_last_where(trial => trial.loaded == Set.of(names)) else panic("it's tried twice")
  record =
    finished(study, App { ..sync_app(), odd: [Odd { launch: 1 + each(first, last), mib: 50 }] })

  expect rows_of(describe(study, record)) == sync_rows
  expect describe(study, record).contains("rough") == names.is_empty()
  expect report.costs(study, record).contains("these figures are rough")
}

test "a cost that takes three plug-ins is saved by removing any of them" {
  study = study_of(["tones", "a", "b", "c", "d"])
  costs = [own("tones", 30), Cost { plugins: ["a", "b", "c"], at_least: 3, mib: 100 }]
  record = finished(study, App { base_mib: 40, costs })
  expect rows_of(describe(study, record)) == [
    "a 100.0 0.0 0.0",
    "b 100.0 0.0 0.0",
    "c 100.0 0.0 0.0",
    "tones 30.0 0.0 0.0",
    "d 0.0 0.0 0.0",
    "(together) 130.0 0.0 0.0",
  ]
  expect report.costs(study, record).contains("these figures are rough")
}

test "in a large application, a shared cost isn't promised to each plug-in" {
  shared = Cost { plugins: ["sync", "backup"], mib: 20 }
  costs = [own("sync", 10), own("backup", 4), shared, own("tones", 12), own("lines", 8)]
  record = finished(sync_study(), App { base_mib: 3000, costs })
  expect rows_of(describe(sync_study(), record)) == [
    "tones 12.0 0.0 0.0",
    "sync 10.0 0.0 0.0",
    "lines 8.0 0.0 0.0",
    "backup 4.0 0.0 0.0",
    "(together) 54.0 0.0 0.0",
  ]
  expect report.costs(sync_study(), record).contains("these figures are rough")
}

fn panels_study() -> Study {
  study_of(["tones", "lettering needs fonts", "fonts needs lettering", "panels"])
}

fn panels_app() -> App {
  App {
    costs: [own("tones", 20), own("lettering", 10), own("fonts", 20), own("panels", 12)],
    hidden: [needs("panels", "tones")],
  }
}

test "those that are stated to need each other share a row, and one with no figure comes last" {
  expect rows_of(describe(panels_study(), finished(panels_study(), panels_app()))) == [
    "lettering + fonts 30.0 0.0 0.0",
    "panels 12.0 0.0 0.0",
    "tones ? ? ?",
    "(together) 62.0 0.0 0.0",
  ]
}

test "two that were only found to need each other have a row each, with no figure" {
  study = study_of(["a", "b"])
  app = App { costs: [own("a", 5), own("b", 7)], hidden: [needs("a", "b"), needs("b", "a")] }
  expect rows_of(describe(study, finished(study, app)))
    == ["a ? ? ?", "b ? ? ?", "(together) 12.0 0.0 0.0"]
}

// Each combination's trials, with no noise, of plug-ins that take these many KiB.
fn exact_record(study: Study, kib: [Int]) -> Record {
  var trials = App { costs: [] }.all_trials(study)
  for edit trial in trials {
    var memory_kib = 40 * 1024
    for at, name in study.plugins {
      if trial.loaded.has(name) { memory_kib += kib[at] }
    }

    trial.outcome = :settled(Usage { memory_kib, threads: 1, cpu_percent: 0.0 })
  }

  Record { trials }
}

test "rows that read the same keep the study's order" {
  study = study_of(["c", "a", "b"])
  hidden_kib = each(0, 20)
  record = exact_record(study, [10 * 1024 - hidden_kib, 10 * 1024 + hidden_kib, 12 * 1024])
  expect rows_of(describe(study, record))
    == ["b 12.0 0.0 0.0", "c 10.0 0.0 0.0", "a 10.0 0.0 0.0", "(together) 32.0 0.0 0.0"]
  expect rows_of(describe(study, record, top: 2))
    == ["b 12.0 0.0 0.0", "c 10.0 0.0 0.0", "(together) 22.0 0.0 0.0"]
}

test "a saving of less than nothing comes after one of nothing, which has no sign" {
  study = study_of(["less", "under", "over"])
  expect rows_of(describe(study, exact_record(study, [-3 * 1024, -20, 20])))
    == ["under 0.0 0.0 0.0", "over 0.0 0.0 0.0", "less -3.0 0.0 0.0", "(together) -3.0 0.0 0.0"]
}

test "an empty record gives no figures, in the study's order" {
  expect rows_of(describe(host_study(), Record {}))
    == ["lines ? ? ?", "brushes ? ? ?", "host ? ? ?", "tones ? ? ?", "(together) ? ? ?"]
}

fn remarks_of(answer: Str) -> List<Text> {
  below = answer.cut_text("\n\n").1 else return []
  below.lines().map(line => copy line)
}

test "a row that's left out has no remark, and a table with none ends at its last row" {
  record = finished(host_study(), host_app())
  expect remarks_of(describe(host_study(), record, top: 2))
    == ["Removing host also removes brushes."]
  expected = """
    Removing    Memory MiB  Threads  Idle CPU %
    tones             70.0      0.0         0.0
    (together)        70.0      0.0         0.0

    """
  expect describe(host_study(), record, top: 1) == expected
}

test "a remark says why a row has no figure" {
  expect remarks_of(describe(panels_study(), finished(panels_study(), panels_app())))
    == ["For tones: no figure, because the application would fail with panels and without tones."]
}

test "a remark that several rows have is made once" {
  expect remarks_of(describe(host_study(), Record {})) == [
    "Removing host also removes brushes.",
    "For every row: no figure, because too few trials have settled to tell.",
    "The study isn't finished, so a shared cost may still be counted as a plug-in's own.",
  ]
}

test "remarks say which removals would end a failure, and which would leave it" {
  study = study_of(["old", "a", "b"])
  record = finished(study, App { costs: [own("a", 5), own("b", 7)], crashes: [["old"]] })
  answer = describe(study, record)
  expect rows_of(answer) == ["b 7.0 0.0 0.0", "a 5.0 0.0 0.0", "old ? ? ?", "(together) ? ? ?"]
  expect remarks_of(answer) == [
    "For b, a: the saving wasn't measured directly, so it's only a prediction.",
    "For b, a: the application would still fail with old.",
    "For old, (together): no figure, because the application fails with old, and this would end that.",
  ]

  expect remarks_of(describe(study, record, top: 2))
    .has("For every row: the application would still fail with old.")
}

test "a remark names just the rows that were only predicted" {
  study = study_of(["a", "b", "c"])
  all = exact_record(study, [3072, 2048, 1024]).trials
  (top, untried, rows) = each(
    (3, ["a c"], "b"),
    (2, ["c"], "(together)"),
    (3, ["b c", "a c", "a b"], "every row but (together)"),
    (3, ["a b c"], "every row"),
  )
  trials = all.filter(trial => not untried.has(study.names(trial.loaded).join(" ")))
  expect not describe(study, Record { trials: all }, top).contains("prediction")
  expect remarks_of(describe(study, Record { trials }, top))[0]
    == "For {rows}: the saving wasn't measured directly, so it's only a prediction."
}

test "rough figures and unused trials are pointed out" {
  study = study_of(["a", "b", "c"])
  app = App { costs: [Cost { plugins: ["a", "b", "c"], at_least: 3, mib: 90 }] }
  expect remarks_of(describe(study, Record { ..finished(study, app), set_aside: 2 })) == [
    "Memory MiB: some readings aren't explained by single plug-ins and pairs, so these figures are rough.",
    "2 trials from before the study was changed went unused.",
  ]
}

test "what a removal avoids is shown only once watching is finished" {
  study = Study { ..study_of(["fonts", "old unused"]), watch_time: 6s }
  (app, late) = (App { costs: [own("fonts", 10)] }, [own("fonts", 60)])
  unfinished = """
    Removing    Memory MiB  Threads  Idle CPU %
    fonts             10.0      0.0         0.0
    (together)        10.0      0.0         0.0

    """
  expect describe(study, gaining(late).record(study, app, limit: each(0, 2))) == unfinished
  expected = """
    Removing    Memory MiB  Threads  Idle CPU %  Memory gained MiB  Threads gained  Average CPU %
    fonts             10.0      0.0         0.0               60.0             0.0            0.0
    (together)        10.0      0.0         0.0               60.0             0.0            0.0

    The last three columns are what a removal is expected to avoid over 6s.

    """
  expect describe(study, gaining(late).record(study, app)) == expected
}

test "slow costs change no row's place, and a removal with no figure has none for them" {
  late = [Cost { plugins: ["panels"], mib: 90, threads: 4, cpu: 15.0 }, own("tones", 40)]
  expect rows_of(describe(panels_study(), gaining(late).record(panels_study(), panels_app()))) == [
    "lettering + fonts 30.0 0.0 0.0 0.0 0.0 0.0",
    "panels 12.0 0.0 0.0 90.0 4.0 15.0",
    "tones ? ? ? ? ? ?",
    "(together) 62.0 0.0 0.0 130.0 4.0 15.0",
  ]
}

test "a remark names just the rows that weren't watched directly" {
  record = gaining([]).record(host_study(), host_app())
  expect remarks_of(describe(host_study(), record, top: 2)) == [
    "Removing host also removes brushes.",
    "For every row: what's avoided wasn't watched directly, so it's only a prediction.",
    "The last three columns are what a removal is expected to avoid over 2m.",
  ]

  expect remarks_of(describe(host_study(), record))[1]
    .starts_with("For every row but (together): what's avoided wasn't watched directly")
}

test "untraced slow costs are pointed out once" {
  study = study_of(["a", "b", "c"])
  late = [Cost { plugins: ["a", "b", "c"], at_least: 3, mib: 90 }]
  answer = describe(study, gaining(late).record(study))
  expect answer.count("\nSome slow costs weren't traced.\n") == 1
}

fn answer_for(study: Study, record: Record, name: Str) -> Text {
  savings_report.describe(study, record, rules.only(name))
}

test "a removal that leaves what crashed in its watches avoids nothing that's known" {
  study = study_of(["tones", "panels", "lines"])
  early: List<Cost> = [own("tones", 30), own("panels", 12), own("lines", 5)]
  shared = Cost { plugins: ["tones", "panels"], mib: 60 }
  record = gaining([shared], [needs("panels", "tones")]).record(study, App { costs: early })
  answer = answer_for(study, record, "tones")
  expect answer.contains("Memory MiB  30.0 ")
    and answer.contains("\npanels, lines failed in its watches")
  expect not answer.contains("gained") and not answer.contains("would fail")

  expect rows_of(describe(study, record)) == [
    "tones 30.0 0.0 0.0 ? ? ?",
    "panels 12.0 0.0 0.0 0.0 0.0 0.0",
    "lines 5.0 0.0 0.0 0.0 0.0 0.0",
    "(together) 47.0 0.0 0.0 60.0 0.0 0.0",
  ]
  expect describe(study, record).contains("\nFor tones: panels, lines failed in its watches")
}

test "a late crash is warned of even if what's left was never watched, unless it has been mended" {
  study = study_of(["tones", "fonts", "sync", "autosave", "panels", "lines"])
  record = gaining([own("fonts", 60), own("lines", 20)], [needs("fonts", "lines")]).record(study)
  expect not record.watches.any(watch => watch.loaded.size == 5 and not watch.loaded.has("lines"))
  expect answer_for(study, record, "lines").contains("\nfonts failed in its watches")
  expect not answer_for(study, record, "lines").contains("gained")
  for (name, mib) in [("fonts", "60.0"), ("tones", "0.0")] {
    answer = answer_for(study, record, name)
    expect answer.contains("Memory gained MiB  {mib}\n") and not answer.contains("fail")
  }
}

test "a watch with a plug-in that's now unused doesn't clear just what's left" {
  study = study_of(["tones", "panels", "lines"])
  var record = gaining([]).record(study)
  usage = Usage { memory_kib: 1, threads: 1, cpu_percent: 0.0 }
  crash = Watch { loaded: rules.only("panels"), outcome: :crashed("boom") }
  lasted = Watch { loaded: Set.of(["tones", "panels"]), outcome: :settled(usage), late: usage }
  record.watches.append([crash, lasted, crash])
  expect not answer_for(study, record, "lines").contains("fail")

  marked = study_of(["tones unused", "panels", "lines"])
  expect answer_for(marked, record, "lines").contains("\npanels failed in its watches")
  expect describe(marked, record).contains("\nFor lines: panels failed in its watches")
}
