// Plug-ins that fail without another, though the study doesn't say so.
import server/scenarios { run_command }
import /src/main { with_tool }
import /src/pretend { App, Cost, Hidden, needs, own }
import /src/study
import ./fixtures {
  cells_of, expect_saving, lettering_app, lettering_text, report_text, savings_for, window_line,
  would_fail, write_files, write_lettering,
}

test "a set in use that works isn't said to fail" with scenarios {
  with_tool(() => {
    write_lettering(lettering_app())
    expect_saving("tones", 30)
    expect_saving("lettering", 80)
    expect_saving("lettering fonts", 100)
  })
}

test "a plug-in that crashes whatever else is loaded is blamed" with scenarios {
  with_tool(() => {
    app = App { ..lettering_app(), crashes: [["lettering"]] }
    expect app.planned_trials(study.parse(lettering_text))
      .any(trial => trial.loaded.size == 3 and trial.outcome is :crashed(_))
    write_lettering(app)
    expect report_text().contains("lettering                   ?         ?           ?\n")
    expect not report_text().contains("fails without")
    expect savings_for("lettering")
      .contains("has no figure, because the application fails with lettering, and this would end")
    expect savings_for("tones").contains("Memory MiB  30.0 ")
    expect savings_for("tones").ends_with("The application would still fail with lettering.\n")
  })
}

test "report says what a failing plug-in is missing, and gives it its figures" with scenarios {
  with_tool(() => {
    leaks = each(false, true)
    write_lettering(App {
      ..lettering_app(),
      hidden: [Hidden { ..needs("lettering", "fonts"), leaks }],
    })

    ending = if leaks {
      "never settled in 60s"
    } else {
      "crashed: the application was killed by SIGSEGV"
    }

    expected = """
      Own cost           Memory MiB   Threads  Idle CPU %
      (the application)   40.0 ±0.3  4.0 ±0.1    1.0 ±0.2
      lettering           80.0 ±0.5  0.0 ±0.1    0.0 ±0.3
      tones               30.0 ±0.4  0.0 ±0.1    0.0 ±0.2
      fonts               20.0 ±0.4  0.0 ±0.1    0.0 ±0.3

      Failed trials, which count towards no figure:
        lettering: {ending} (2 of 2)

      lettering fails without fonts.

      Each trial was measured over 6s, so later work or rarer bursts may be missed or overstated.

      """
    expect report_text().cut_text("\n\n").1 == expected
  })
}

test "two that each fail without the other get one figure" with scenarios {
  with_tool(() => {
    write_lettering(App {
      ..lettering_app(),
      hidden: [needs("lettering", "fonts"), needs("fonts", "lettering")],
    })

    expect report_text().contains("\nlettering + fonts  100.0 ")
    expect report_text().contains("\nlettering fails without fonts.\n")
    expect report_text().contains("\nfonts fails without lettering.\n")
    expect_saving("lettering fonts", 100)
    expect savings_for("fonts") == would_fail("fonts", "lettering")
    expect savings_for("lettering") == would_fail("lettering", "fonts")
  })
}

test "a plug-in whose need was found has its shared costs looked for" with scenarios {
  with_tool(() => {
    var app = lettering_app()
    app.costs.push(Cost { plugins: ["tones", "lettering"], mib: 50 })
    write_lettering(app)
    expect report_text().contains("\ntones, lettering                     50.0 ")
    expect_saving("lettering", 80)
    expect_saving("lettering tones", 160)
  })
}

test "only a removal that takes away a found need is said to fail" with scenarios {
  with_tool(() => {
    hidden = [Hidden { ..needs("lettering", "fonts"), leaks: each(false, true) }]
    write_lettering(App { ..lettering_app(), hidden })
    expect savings_for("fonts") == would_fail("fonts", "lettering")
    expect_saving("tones", 30)
    expect_saving("lettering", 80)
    expect_saving("lettering fonts", 100)
  })
}

test "a record that never tried the set in use blames nothing, and is carried on" with scenarios {
  with_tool(() => {
    app = lettering_app()
    parsed = study.parse(lettering_text)
    earlier = app.all_trials(parsed)
      .filter(trial => trial.loaded.size == 1 or not trial.loaded.has("lettering"))
    write_files(lettering_text, earlier)
    expect_saving("tones", 30)
    expect savings_for("lettering").contains("too few trials have settled to tell")
    expect report_text().contains("The study isn't finished")

    write_files(lettering_text, app.planned_trials(parsed, earlier))
    expect report_text().ends_with("\nlettering fails without fonts.\n\n{window_line("6s")}\n")
    expect_saving("lettering", 80)
  })
}

const eight_costs: List<(Text, Int)> = [
  ("tones", 70),
  ("lettering", 10),
  ("fonts", 30),
  ("lines", 5),
  ("sync", 40),
  ("brushes", 15),
  ("panels", 12),
  ("backup", 4),
]

// Writes the study with these plug-ins unused, and the record of a run from before they were. If
// `runs_again`, it also has a run from after.
fn write_marked(unused: [Text], runs_again: Bool) {
  app = App {
    base_mib: 40,
    costs: eight_costs.map(((name, mib)) => own(name, mib)),
    hidden: [needs("lettering", "fonts")],
  }

  var text = "launch app \{each}\n{eight_costs.map(((name, _)) => "plugin {name}\n").join("")}"
  made = app.planned_trials(study.parse(text))
  for name in unused { text = text.replace("plugin {name}", "plugin {name} unused") }
  write_files(text, if runs_again { app.planned_trials(study.parse(text), made) } else { made })
}

test "taking the ranking's advice loses no need" with scenarios {
  with_tool(() => {
    write_marked(["tones", "sync"], runs_again: each(false, true))
    expect report_text().contains("\nlettering fails without fonts.\n")
    expect savings_for("fonts").starts_with(would_fail("fonts", "lettering"))

    rows = run_command("rank study record").stdout.cut_text("\n\n").0.lines()[1..]
    expect rows.map(row => cells_of(row)[..2].join(" ")) == [
      "brushes 15.0",
      "panels 12.0",
      "lettering 10.0",
      "lines 5.0",
      "backup 4.0",
      "fonts ?",
      "(together) 76.0",
    ]
  })
}

test "a need is kept when one of its own plug-ins is marked as unused" with scenarios {
  with_tool(() => {
    (name, runs_again) = (each("lettering", "fonts"), each(false, true))
    write_marked([name], runs_again)
    expect report_text().contains("\nlettering fails without fonts.\n")
    answer = savings_for("tones")
    match (name, runs_again) {
      ("lettering", _) => expect_saving("tones", 70)
      (_, false) => expect answer.contains("too few trials") and not answer.contains("fail")
      (_, true) => expect answer.ends_with("The application would still fail with lettering.\n")
    }
  })
}
