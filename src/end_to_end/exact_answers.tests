// Whole answers, word for word, for wording that the other tests see only in part.
import server/scenarios { CommandResult, read_file, run_command, write_file }
import /src/main { with_tool }
import /src/pretend { App, Cost, Hidden, needs, own, study_of, study_text_of }
import /src/record { Record }
import /src/rules { Combination, only }
import /src/settling { Usage }
import /src/study
import /src/trials { Trial }
import /src/watches { Watch }
import ./fixtures { write_record }

// Every combination's trials, of an application that has one thread and no load.
fn trials_of(plugins: [Text], app: App) -> List<Trial> {
  quiet = Cost { plugins: [], at_least: 0, threads: -3, cpu: -1.0 }
  App { ..app, costs: app.costs + [quiet] }.all_trials(study_of(plugins))
}

fn lasted(loaded: Combination) -> Watch {
  usage = Usage { memory_kib: 100 * 1024, threads: 1, cpu_percent: 0.0 }
  Watch { loaded, outcome: :settled(usage), late: usage }
}

test "check says when no savings can be predicted" with scenarios {
  with_tool(() => {
    write_record(study_text_of(["tones needs brushes", "brushes unused", "lines"]), Record {})
    expected = """
      3 plug-ins, which can get 3 figures.
      With no plug-ins: app
      No savings can be predicted: the plug-ins in use can't all be loaded, since tones needs brushes, so mark one as unused.

      """
    expect run_command("check study") == CommandResult { stdout: expected }
  })
}

test "a report points out a suspect, a joint need and an unused trial" with scenarios {
  with_tool(() => {
    plugins: List<Text> = ["tones", "lines", "host"]
    made = trials_of(plugins, App {
      base_mib: 40,
      costs: [own("tones", 30), own("lines", 5), own("host", -8)],
      hidden: [Hidden { plugins: ["tones", "lines"], any_of: ["host"] }],
    })

    earlier_study = study.parse("{study_text_of(plugins)}\nwindow 9s")
    write_record(study_text_of(plugins), Record { trials: made })
    recorded = read_file("record") else panic("it was just written")
    write_file("record", "{recorded}{record.line_for(earlier_study, made[2])}")
    expected = """
      18 trials: 16 settled, 2 crashed, 0 never settled.

      Own cost           Memory MiB   Threads  Idle CPU %
      (the application)   40.0 ±0.2  1.0 ±0.0    0.0 ±0.1
      tones               30.0 ±0.3  0.0 ±0.1    0.0 ±0.2
      lines                5.0 ±0.3  0.0 ±0.1    0.0 ±0.2
      host                -8.0 ±0.3  0.0 ±0.1    0.0 ±0.2

      host costs less than nothing. Check that it doesn't break something.

      Failed trials, which count towards no figure:
        tones, lines: crashed: the application was killed by SIGSEGV (2 of 2)

      tones + lines fails without host.

      1 trial from before the study was changed went unused.

      Each trial was measured over 6s, so later work or rarer bursts may be missed or overstated.

      """
    expect run_command("report study record") == CommandResult { stdout: expected }
  })
}

test "a removal that breaks two needs names both, and avoids nothing" with scenarios {
  with_tool(() => {
    plugins: List<Text> = ["lettering", "panels", "fonts"]
    made = trials_of(plugins, App {
      base_mib: 40,
      costs: [own("lettering", 10), own("panels", 12), own("fonts", 30)],
      hidden: [needs("lettering", "fonts"), needs("panels", "fonts")],
    })

    (bare, full) = (lasted(Set()), lasted(Set.of(plugins)))
    write_record(study_text_of(plugins), Record { trials: made, watches: [bare, full, bare, full] })
    expected = """
      Removing fonts has no figure, because the application would fail with lettering and without fonts, and also with panels and without fonts.

      """
    expect run_command("savings study record fonts") == CommandResult { stdout: expected }
  })
}

test "a removal that would end a failure says what to do instead" with scenarios {
  with_tool(() => {
    plugins: List<Text> = ["tones", "old"]
    app = App { base_mib: 40, costs: [own("tones", 30)], crashes: [["old"]] }
    write_record(study_text_of(plugins), Record { trials: trials_of(plugins, app) })
    expected = """
      Removing old has no figure, because the application fails with old, and this would end that. Mark a plug-in as unused to see what the others would save.

      """
    expect run_command("savings study record old") == CommandResult { stdout: expected }
  })
}

test "a removal with no figure still names what failed its watches" with scenarios {
  with_tool(() => {
    plugins: List<Text> = ["lettering", "tones", "fonts"]
    made = trials_of(plugins, App {
      base_mib: 40,
      costs: [own("lettering", 10), own("tones", 30), own("fonts", 20)],
      hidden: [needs("lettering", "fonts")],
    })

    crashed = Watch {
      loaded: only("tones"),
      outcome: :crashed("the application was killed by SIGSEGV"),
    }

    write_record(study_text_of(plugins), Record {
      trials: made,
      watches: [lasted(Set()), crashed, lasted(Set()), crashed],
    })

    expected = """
      Removing fonts has no figure, because the application would fail with lettering and without fonts.

      tones failed in its watches and would be left, so what's avoided isn't known.

      """
    expect run_command("savings study record fonts") == CommandResult { stdout: expected }
  })
}

test "a ranking has a remark for each figure whose repeats were far apart" with scenarios {
  with_tool(() => {
    plugins: List<Text> = ["tones", "sync"]
    var made = trials_of(plugins, App { base_mib: 40, costs: [own("tones", 30), own("sync", 10)] })
    made[7].outcome = :settled(Usage { memory_kib: 80 * 1024, threads: 5, cpu_percent: 20.0 })
    write_record(study_text_of(plugins), Record { trials: made })
    expected = """
      Removing    Memory MiB  Threads  Idle CPU %
      tones             30.0      0.0         0.0
      sync              10.0      0.0         0.0
      (together)        40.0      0.0         0.0

      For every row: Threads is rough, because repeated launches were far apart.
      For every row: Idle CPU % is rough, because repeated launches were far apart.

      """
    expect run_command("rank study record") == CommandResult { stdout: expected }
  })
}

test "before the set in use is tried, a ranking warns only of just what has failed" with scenarios {
  with_tool(() => {
    plugins: List<Text> = ["tones", "lettering", "fonts"]
    made = trials_of(plugins, App {
      base_mib: 40,
      costs: [own("tones", 30), own("lettering", 10), own("fonts", 20)],
      crashes: [["lettering", "fonts"]],
    })

    write_record(study_text_of(plugins), Record { trials: made[..16] })
    expected = """
      Removing    Memory MiB  Threads  Idle CPU %
      tones                ?        ?           ?
      lettering            ?        ?           ?
      fonts                ?        ?           ?
      (together)           ?        ?           ?

      For tones: no figure, because the application fails with lettering, fonts, which is what would be left.
      For every row but tones: no figure, because too few trials have settled to tell.
      The study isn't finished, so a shared cost may still be counted as a plug-in's own.

      """
    expect run_command("rank study record") == CommandResult { stdout: expected }
  })
}

test "a prediction is rough if the costs don't bear out a measured saving" with scenarios {
  with_tool(() => {
    plugins: List<Text> = ["sync", "backup", "tones"]
    shared = Cost { plugins: ["sync", "backup"], mib: 20 }
    app = App {
      base_mib: 3000,
      costs: [own("sync", 10), own("backup", 4), own("tones", 12), shared],
    }

    made = trials_of(plugins, app).filter(trial => trial.loaded != only("tones"))
    write_record(study_text_of(plugins), Record { trials: made })
    expected = """
      Removing sync, backup is expected to save:
        Memory MiB  29.2 ±10.5
        Threads       0.0 ±0.1
        Idle CPU %    0.0 ±0.3
      That wasn't measured directly, so it may be off by more than its margin.
      Memory MiB is rough, because the report's costs don't bear out a saving that was measured.

      The study isn't finished, so a shared cost may still be counted as a plug-in's own.

      """
    expect run_command("savings study record sync backup") == CommandResult { stdout: expected }
  })
}
