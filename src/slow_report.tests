import random
import ./pretend { App, Cost, needs, own, study_of }
import ./record { Record }
import ./report
import ./savings_report
import ./slow_pretend { SlowApp, gaining }

test length {
  2m     => "2m"
  6s     => "6s"
  90s    => "90s"
  1500ms => "1.5s"
  90m    => "90m"
  2h     => "2h"
}

const six: List<Text> = ["tones", "fonts", "sync", "autosave", "panels", "lines"]

// What the watches add to the report, which has to be just before its last line.
fn added(study: Study, record: Record) -> Text {
  (before, some(last_line)) = report.costs(study, Record { trials: record.trials })
      .cut_text("Each trial")
    else panic("it has figures")
  report.costs(study, record).strip_prefix(before)?.strip_suffix("\nEach trial{last_line}")
    else panic("the rest of the report has changed")
}

test "with nothing to trace, four watches give just the rows in brackets" {
  study = study_of(six)
  app = SlowApp { ..gaining([own("sync", 4)]), odd_watch: each(0..=4) }
  record = app.record(study, App { costs: [own("tones", 30)] })
  expected = """
    Slow costs over 2m  Memory gained MiB  Threads gained  Average CPU %
    (the application)                 0.0             0.0            1.0
    (not traced)                      4.0             0.0            0.0
    (in use)                          4.0             0.0            1.0

    """
  expect record.watches.size == 4 and added(study, record) == expected
}

test "failed watches are listed, and give no figure" {
  study = study_of(six[..3])
  app = SlowApp { late: App { base_mib: 20, costs: [], crashes: [["sync"]] } }
  expected = """
    Slow costs over 2m  Memory gained MiB  Threads gained  Average CPU %
    (the application)                20.0             0.0            1.0
    (not traced)                        ?               ?              ?
    (in use)                            ?               ?              ?

    Failed watches:
      tones, fonts, sync: crashed: the application was killed by SIGSEGV (1 of 1)

    Watching isn't finished. Run watch again to carry on.

    """
  expect added(study, app.record(study, limit: 2)) == expected
}

fn studio_app() -> SlowApp {
  costs = [
    own("fonts", 60),
    own("sync", 8),
    Cost { plugins: ["autosave"], cpu: 15.0 },
    Cost { plugins: ["panels"], threads: 4 },
  ]

  SlowApp { late: App { base_mib: 20, costs } }
}

test "each slow cost gets a row, in the study's order" {
  study = study_of(six)
  expected = """
    Slow costs over 2m  Memory gained MiB  Threads gained  Average CPU %
    (the application)                20.0             0.0            1.0
    fonts                            60.0             0.0            0.0
    sync                              8.0             0.0            0.0
    autosave                          0.0             0.0           15.0
    panels                            0.0             4.0            0.0
    (not traced)                      0.0             0.0            0.0
    (in use)                         88.0             4.0           16.0

    """
  expect added(study, studio_app().record(study, App { costs: [own("tones", 30)] })) == expected
}

// The labels and memory of the rows that name a cause.
fn causes(study: Study, record: Record) -> List<Text> {
  rows = added(study, record).cut_text("\n(not traced)").0.lines()
  rows[2..].map(line => {
    (label, some(figures)) = line.cut_text("  ") else panic("it's a row")
    "{label} {figures.words().first() else "?"}"
  })
}

fn needy_study() -> Study {
  study_of([
    "lettering needs fonts",
    "fonts needs lettering",
    "brushes needs host",
    "host",
    "panels",
    "tones",
    "old unused",
  ])
}

fn needy_record() -> Record {
  early = App { costs: [], hidden: [needs("panels", "tones")] }
  gaining([own("fonts", 60), own("host", 30), own("old", 9)]).record(needy_study(), early)
}

test "watches keep the stated needs and the found ones, and combined groups get one row" {
  record = needy_record()
  expect causes(needy_study(), record) == ["lettering + fonts 60.0", "host 30.0"]
  for watch in record.watches {
    has = watch.loaded
    expect has.has("lettering") == has.has("fonts") and not has.has("old")
    expect (has.has("host") or not has.has("brushes"))
      and (has.has("tones") or not has.has("panels"))
  }
}

test "two plug-ins that were found to need each other get one row" {
  study = study_of(six)
  early = App { costs: [], hidden: [needs("fonts", "lines"), needs("lines", "fonts")] }
  expect causes(study, gaining([own("lines", 30)]).record(study, early)) == ["fonts + lines 30.0"]
}

fn joint_app() -> SlowApp {
  gaining([
    Cost { plugins: ["sync", "autosave"], mib: 40 },
    Cost { plugins: ["tones", "lines"], at_least: 2, mib: 25 },
  ])
}

test "shared costs and clashes are worded as such, with their plug-ins in the study's order" {
  study = study_of(six)
  expect causes(study, joint_app().record(study))
    == ["both tones, lines 25.0", "any of sync, autosave 40.0"]
}

// What the watches add to the end of the answer.
fn added_to_saving(study: Study, record: Record, names: Str) -> Text {
  unwanted = Set.of(names.words().map(name => copy name))
  before = savings_report.describe(study, Record { trials: record.trials }, unwanted)
  savings_report.describe(study, record, unwanted).strip_prefix(before)
    else panic("the rest has changed")
}

fn avoided_mib(study: Study, record: Record, names: Str) -> F64? {
  added_to_saving(study, record, names).lines().get(2)?.words().last()?.to_float()
}

const prediction = "That wasn't watched directly, so it's only a prediction.\n"

test "a saving ends with what it avoids, and says if that's only a prediction" {
  study = study_of(six)
  record = studio_app().record(study)
  of_fonts = """

    Over 2m, it's expected to avoid:
      Memory gained MiB  60.0
      Threads gained      0.0
      Average CPU %       0.0

    """
  of_all = """

    Over 2m, it's expected to avoid:
      Memory gained MiB  68.0
      Threads gained      4.0
      Average CPU %      15.0

    """
  expect added_to_saving(study, record, "fonts") == of_fonts + prediction
  expect added_to_saving(study, record, six.join(" ")) == of_all
}

test "a shared cost is avoided when its last plug-in goes, and a clash when its first does" {
  study = study_of(six)
  record = joint_app().record(study)
  for unwanted in pretend.subsets(six)[1..] {
    shared = if unwanted.has("sync") and unwanted.has("autosave") { 40.0 } else { 0.0 }
    clash = if unwanted.has("tones") or unwanted.has("lines") { 25.0 } else { 0.0 }
    names = unwanted.keys().join(" ")
    expect avoided_mib(study, record, names) == shared + clash

    is_watched = record.watches.any(watch => watch.loaded == study.in_use.difference(unwanted))
    expect added_to_saving(study, record, names).ends_with(prediction) == not is_watched
  }
}

test "a removal avoids what goes with it, and has no slow figures if it would fail" {
  (study, record) = (needy_study(), needy_record())
  expect avoided_mib(study, record, "brushes") == 0.0 and avoided_mib(study, record, "host") == 30.0
  expect avoided_mib(study, record, "lettering") == 60.0
  expect added_to_saving(study, record, "tones") == ""
}

test "a saving stays as it was until watching is finished" {
  study = study_of(six)
  record = studio_app().record(study)
  for count in 0..record.watches.size {
    partial = Record { trials: record.trials, watches: record.watches[..count] }
    expect added_to_saving(study, partial, "fonts") == ""
  }
}

test "a failed watch of what's left avoids nothing more, and is no direct watch" {
  study = study_of(six)
  var record = studio_app().record(study)
  before = added_to_saving(study, record, "fonts")
  record.watches.push(Watch {
    loaded: study.in_use.filter(name => name != "fonts"),
    outcome: :crashed("boom"),
  })

  expect added_to_saving(study, record, "fonts") == before
}

test "a saving says when slow costs weren't traced, and counts them if it was watched" {
  study = study_of(six)
  untraced = "Some slow costs weren't traced.\n"
  record = gaining([Cost { plugins: six[..3], at_least: 3, mib: 30 }]).record(study)
  expect added_to_saving(study, record, "fonts").ends_with(prediction + untraced)
  expect added_to_saving(study, record, six.join(" ")).ends_with(" 0.0\n" + untraced)
  expect avoided_mib(study, record, six.join(" ")) == 30.0

  offset = gaining([own("fonts", 60), own("lines", -20)]).record(study)
  expect added_to_saving(study, offset, "fonts").ends_with(untraced)
}

type Watched = never_watched | failed_once | failed_twice | failed_twice_and_finished | finished

test "whichever watches were made, a removal names just what has failed in them and would be left" (
  watched: [Watched; 8],
  is_carried_on: Bool,
) {
  study = study_of(six[..3])
  sets = pretend.subsets(study.plugins)
  var made = List<Watch>(), rng = random.new(1)
  for at, loaded in sets {
    failure = Watch { loaded, outcome: :crashed("boom") }
    match watched[at] {
      :failed_once => made.push(failure)
      :failed_twice | :failed_twice_and_finished => made.append([failure, failure])
      else => {}
    }

    if watched[at] is :failed_twice_and_finished | :finished {
      gaining([]).watch(loaded, edit made, edit rng)
    }
  }

  if is_carried_on { made = gaining([]).planned_watches(study, made) }
  record = Record { trials: App { costs: [] }.all_trials(study), watches: made }
  finished = made.filter(watch => watch.late is not none).map(watch => watch.loaded)
  for unwanted in sets[1..] {
    failing = sets.filter(
      loaded => not loaded.has_any(unwanted)
        and made.count(watch => watch.loaded == loaded and watch.late is none) >= 2
        and not finished.has(loaded)
        and not finished.any(other => other.has_all(loaded) and not other.has_any(unwanted))
    )
    answer = added_to_saving(study, record, unwanted.keys().join(" "))
    named = answer.lines()
      .filter(line => line.contains(" failed in its watches"))
      .map(line => copy line.cut_text(" failed").0.trim_prefix("the application with "))
    expect named.sorted() == failing.map(loaded => listed(study, loaded)).sorted()
    if is_carried_on or not failing.is_empty() {
      expect answer.contains("gained") == failing.is_empty()
    }
  }
}
