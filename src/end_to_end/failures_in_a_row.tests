// Spells, and crashes that spoil the next launch.
import random
import server/scenarios { run_command }
import /src/diagnosis { Diagnosis }
import /src/main { with_tool }
import /src/pretend { App, Spell, needs, own }
import /src/rules
import /src/study
import /src/tallies { Tallies }
import /src/trials { Trial }
import /src/watch_plan
import ./fixtures {
  expect_saving, report_text, savings_for, six_app, six_costs, six_study, six_text, would_fail,
  write_files,
}

fn expect_six_costs() {
  report = report_text()
  expect not report.contains("isn't finished")
  for (name, mib) in six_costs {
    expect report.lines()
      .any(line => line.starts_with("{name}  ") and line.words().get(1) == "{mib}.0")
  }
}

// The application breaks at its 13th launch, and is mended after three runs.
fn write_broken_and_mended(text: Str, app: App) {
  parsed = study.parse(text)
  broken = App { ..app, spells: [Spell { first: 13, length: 1000 }] }
  var made = List<Trial>()
  for _ in 0..3 {
    working = max(made.size, 12)
    expect not broken.run(parsed, edit made)
    expect made.size <= working + 5
    write_files(text, made)
    expect not savings_for("tones").contains("fail")
  }

  expect app.run(parsed, edit made)
  write_files(text, made)
}

test "a run ends soon after the application breaks, and a later one finishes" with scenarios {
  with_tool(() => {
    write_broken_and_mended(six_text(), six_app())
    expect_six_costs()
    expect_saving("tones", 30)
  })
}

test "a short spell of failures blames nothing" with scenarios {
  with_tool(() => {
    spell = Spell { first: each(4, 13, 17), length: each(1, 2, 3, 4, 6), leaks: each(false, true) }
    app = App { ..six_app(), spells: [spell] }
    var made = List<Trial>()
    while not app.run(six_study(), edit made) {}
    write_files(six_text(), made)
    expect report_text().contains("{spell.length} {if spell.leaks { "never" } else { "crashed" }}")
    expect_six_costs()
    expect not report_text().contains("fails without")
    for (name, mib) in six_costs { expect_saving(name, mib) }
  })
}

test "a spell of failures hides no real culprit or need" with scenarios {
  with_tool(() => {
    app = App { ..six_app(), crashes: [["old"]], hidden: [needs("panels", "fonts")] }
    write_broken_and_mended("{six_text()}plugin old unused", app)
    expect_six_costs()
    lines = report_text().lines().map(line => copy line)
    expect lines.any(line => line.words().list() == ["old", "?", "?", "?"])
    expect lines.filter(line => line.contains("fails without")) == ["panels fails without fonts."]
    expect savings_for("fonts") == would_fail("fonts", "panels")
    expect_saving("tones", 30)
  })
}

const stale_text = "launch app \{each}\nplugin tones\nplugin lines\nplugin sync\nplugin old unused"

// Each word is a trial of the plug-in of that name, with `-` for none and `*` for those in use.
fn stale_trials(app: App, words: Str) -> List<Trial> {
  var made = List<Trial>(), rng = random.new(1)
  for word in words.words() {
    loaded = match word {
      "-" => Set<Text>()
      "*" => study.parse(stale_text).in_use
      else => rules.only(word)
    }

    app.launch(loaded, edit made, edit rng)
  }

  made
}

test "a study finishes though each crash spoils the next launch, and blames just what crashes"
    with scenarios {
  with_tool(() => {
    costs = [own("tones", 70), own("lines", 5), own("sync", 10)]
    app = App { base_mib: 40, costs, crashes: [["old"]], spoilers: ["old"] }
    parsed = study.parse(stale_text)

    // The second is what four runs of an earlier version left.
    var made = stale_trials(
      app,
      each("", "- - lines tones old sync tones old lines sync * * old -{" - old -".repeat(3)}"),
    )
    var runs = 1
    while not app.run(parsed, edit made) {
      runs += 1
      expect runs <= 5
    }

    write_files(stale_text, made)
    expect Diagnosis(parsed, Tallies(made)).culprits == [rules.only("old")]
    expect not report_text().contains("fails without")
    expect watch_plan.study_to_watch(parsed, made) is not none
    expected = """
      Removing    Memory MiB  Threads  Idle CPU %
      tones             70.0      0.0         0.0
      sync              10.0      0.0         0.0
      lines              5.0      0.0         0.0
      (together)        85.0      0.0         0.0

      """
    expect run_command("rank study record").stdout == expected
  })
}
