// These tests run the real main on a simulated machine.
import random
import server/scenarios { CommandResult, read_file, run_command, write_file }
import ./diagnosis { Diagnosis }
import ./pretend { App, Cost, Hidden, Odd, Spell, needs, own }
import ./settling { Usage, max_cpu_percent }
import ./slow_pretend { SlowApp, gaining }
import ./tallies { Tallies }
import ./trials { Trial }
import ./watch_plan

const study_text = """
  launch app --on=\{loaded}
  plugin ink needs pen
  plugin pen needs ink
  plugin tones
  plugin flat excludes tones unused
  plugin both needs flat tones unused
  """

pub fn with_tool(scene: fn()) {
  scenarios.run(main, autostart: false, files: [("study", study_text)], scene)
}

test "check says what can't be told apart, and what can't be loaded" with scenarios {
  with_tool(() => {
    expected = """
      5 plug-ins, which can get 3 figures.
      ink + pen can never be tested apart, and get one figure.
      both can never be loaded, since flat excludes tones.
      With no plug-ins: app '--on='
      With those in use: app '--on=ink,pen,tones'

      """
    expect run_command("check study") == CommandResult { stdout: expected }
  })
}

test "a study that's missing or has a mistake is refused" with scenarios {
  with_tool(() => {
    expect run_command("check nothing")
      == CommandResult { exit_code: 2, stderr: "plugcost: nothing: no such file or folder\n" }
    write_file("study", "\nplugin")
    expect run_command("check study") == CommandResult {
      exit_code: 2,
      stderr: "plugcost: the study, line 2: plugin needs a name\n",
    }
  })
}

// The simulated machine fails the test if any program is started.
test "once launches nothing that breaks a rule" with scenarios {
  with_tool(() => {
    expect run_command("once study flat tones") == CommandResult {
      exit_code: 2,
      stderr: "plugcost: those can't be loaded together, since flat excludes tones\n",
    }

    expect run_command("once study quill")
      == CommandResult { exit_code: 2, stderr: "plugcost: no plug-in is named quill\n" }
  })
}

const studio_text = """
  launch app \{each}
  plugin ink needs pen
  plugin pen needs ink
  plugin 網点
  plugin script needs 網点
  plugin sync
  plugin old unused
  plugin leaky unused
  """

// Writes a study, and the record of its first trials.
fn write_studio(trial_count: Size = 1000, text: Str = studio_text) {
  app = App {
    costs: [
      own("ink", 5),
      own("pen", 7),
      own("網点", 30),
      Cost { plugins: ["script"], mib: 2, threads: 1 },
      Cost { plugins: ["sync"], mib: 1, cpu: 6.0 },
      Cost { plugins: ["pen", "script", "sync"], mib: 80, threads: 2 },
      Cost { plugins: ["網点", "sync"], at_least: 2, cpu: 20.0 },
    ],
    crashes: [["old"]],
    leaks: [["leaky", "sync"]],
  }

  write_files(text, app.planned_trials(study.parse(text)).first_items(trial_count))
}

pub fn write_record(text: Str, made: Record) {
  parsed = study.parse(text)
  lines = made.trials.map(trial => record.line_for(parsed, trial))
    + made.watches.map(watch => record.line_for_watch(parsed, watch))
  write_file("study", text)
  write_file("record", lines.join(""))
}

fn write_files(text: Str, made: [Trial]) { write_record(text, Record { trials: made }) }

test "report shows own costs, shared costs, clashes and failures" with scenarios {
  with_tool(() => {
    write_studio()
    expected = """
      33 trials: 27 settled, 2 crashed, 4 never settled.

      Own cost           Memory MiB   Threads  Idle CPU %
      (the application)  200.0 ±0.4  4.0 ±0.0    1.0 ±0.1
      網点                30.0 ±0.6  0.0 ±0.0    0.0 ±0.2
      ink + pen           12.0 ±0.7  0.0 ±0.0    0.0 ±0.2
      script               2.0 ±0.7  1.0 ±0.1    0.0 ±0.2
      sync                 1.0 ±0.7  0.0 ±0.1    6.0 ±0.3
      leaky                0.0 ±0.6  0.0 ±0.1    0.0 ±0.2
      old                         ?         ?           ?

      Shared: paid once if any is loaded  Memory MiB   Threads  Idle CPU %
      ink + pen, script, sync              80.0 ±0.8  2.0 ±0.1           -

      Clash: paid only if both are loaded  Memory MiB  Threads  Idle CPU %
      網点, sync                                    -        -   20.0 ±0.5

      Failed trials, which count towards no figure:
        old: crashed: the application was killed by SIGSEGV (2 of 2)
        sync, leaky: never settled in 60s (2 of 2)
        and 2 more that included one of those

      Each trial was measured over 6s, so later work or rarer bursts may be missed or overstated.

      """
    expect run_command("report study record") == CommandResult { stdout: expected }
  })
}

test "savings says what else goes, and what's saved" with scenarios {
  with_tool(() => {
    write_studio()
    expected = """
      Removing 網点 also removes script. That is expected to save:
        Memory MiB  32.0 ±0.6
        Threads      1.0 ±0.1
        Idle CPU %  20.0 ±0.4

      """
    expect run_command("savings study record 網点") == CommandResult { stdout: expected }
  })
}

test "savings refuses a question that has no answer" with scenarios {
  with_tool(() => {
    write_studio()
    expect run_command("savings study record old")
      == CommandResult { exit_code: 2, stderr: "plugcost: old is already unused\n" }
    expect run_command("savings study record").exit_code == 2
    expect run_command("savings study study ink").stderr.contains("line 1, isn't a trial")
    write_file("study", studio_text.replace("old unused", "old"))
    expect savings_for("old").contains("has no figure, because too few trials have settled")
    expect not savings_for("ink").contains("fail")
    write_studio(text: studio_text.replace("old unused", "old"))
    expect run_command("savings study record old").stdout
      .contains("has no figure, because the application fails with old")
    expect run_command("savings study record ink").stdout.contains("would still fail with old")
    write_file("study", studio_text.replace("old unused", "old excludes sync"))
    expect run_command("savings study record ink").stderr.contains("since old excludes sync")
  })
}

test "an unfinished study says so" with scenarios {
  with_tool(() => {
    write_studio(each(0, 1, 5, 20))
    expect run_command("report study record").stdout.contains("The study isn't finished")
    expect run_command("savings study record sync").stdout.contains("The study isn't finished")
  })
}

const pair_text = "launch app \{each}\nplugin a\nplugin b"

// Two trials of each combination of a and b, which cost nothing.
fn pair_trials() -> List<Trial> { App { costs: [] }.all_trials(study.parse(pair_text)) }

test "a record with an impossible load is refused, and gives no figures" with scenarios {
  with_tool(() => {
    var made = pair_trials()
    made[2].outcome = :settled(Usage { memory_kib: 1, threads: 1, cpu_percent: 1e308 })
    write_files(pair_text, made)
    command = each("report study record", "savings study record a")
    expect run_command(command) == CommandResult {
      exit_code: 2,
      stderr: "plugcost: the record, line 3, isn't a trial: its cpu_percent is more than any machine could use\n",
    }
  })
}

test "the largest and smallest readings that a record takes give finite figures" (
  extremes: [Bool?; 8],
) with scenarios {
  with_tool(() => {
    var made = pair_trials()
    for at, extreme in extremes {
      is_largest = extreme else continue
      made[at].outcome = :settled(
        if is_largest {
          Usage { memory_kib: 1 << 56, threads: 1 << 56, cpu_percent: max_cpu_percent }
        } else {
          Usage { memory_kib: 0, threads: 0, cpu_percent: 5e-324 }
        }
      )
    }

    write_files(pair_text, made)
    text = report_text() + savings_for("a")
    expect text.starts_with("8 trials: 8 settled") and text.contains("Removing a")
    expect not text.contains("NaN") and not text.lower_ascii().contains("inf")
  })
}

const lettering_text = "launch app \{each}\nplugin tones\nplugin lettering\nplugin fonts"

// Lettering crashes without fonts, and the study doesn't say so.
fn lettering_app() -> App {
  App {
    base_mib: 40,
    costs: [own("tones", 30), own("lettering", 80), own("fonts", 20)],
    hidden: [needs("lettering", "fonts")],
  }
}

fn write_lettering(app: App) {
  write_files(lettering_text, app.planned_trials(study.parse(lettering_text)))
}

fn report_text() -> Text { run_command("report study record").stdout }

fn savings_for(names: Str) -> Text { run_command("savings study record {names}").stdout }

// The answer is a figure, with no word of a failure.
fn expect_saving(names: Str, mib: Int) {
  answer = savings_for(names)
  expect answer.contains("Memory MiB  {mib}.0 ")
  expect not answer.contains("fail")
}

fn would_fail(removed: Str, failing: Str) -> Text {
  "Removing {removed} has no figure, because the application would fail with {failing} and without {removed}.\n"
}

test "a set in use that works isn't said to fail" with scenarios {
  with_tool(() => {
    write_lettering(lettering_app())
    expect_saving("tones", 30)
    expect_saving("lettering", 80)
    expect_saving("lettering fonts", 100)
  })
}

test "a plug-in that crashes whatever else is loaded is blamed" with scenarios {
  with_tool(() => {
    app = App { ..lettering_app(), crashes: [["lettering"]] }
    expect app.planned_trials(study.parse(lettering_text))
      .any(trial => trial.loaded.size == 3 and trial.outcome is :crashed(_))
    write_lettering(app)
    expect report_text().contains("lettering                   ?         ?           ?\n")
    expect not report_text().contains("fails without")
    expect savings_for("lettering")
      .contains("has no figure, because the application fails with lettering, and this would end")
    expect savings_for("tones").contains("Memory MiB  30.0 ")
    expect savings_for("tones").ends_with("The application would still fail with lettering.\n")
  })
}

test "report says what a failing plug-in is missing, and gives it its figures" with scenarios {
  with_tool(() => {
    leaks = each(false, true)
    write_lettering(App {
      ..lettering_app(),
      hidden: [Hidden { ..needs("lettering", "fonts"), leaks }],
    })

    ending = if leaks {
      "never settled in 60s"
    } else {
      "crashed: the application was killed by SIGSEGV"
    }

    expected = """
      Own cost           Memory MiB   Threads  Idle CPU %
      (the application)   40.0 ±0.3  4.0 ±0.1    1.0 ±0.2
      lettering           80.0 ±0.5  0.0 ±0.1    0.0 ±0.3
      tones               30.0 ±0.4  0.0 ±0.1    0.0 ±0.2
      fonts               20.0 ±0.4  0.0 ±0.1    0.0 ±0.3

      Failed trials, which count towards no figure:
        lettering: {ending} (2 of 2)

      lettering fails without fonts.

      Each trial was measured over 6s, so later work or rarer bursts may be missed or overstated.

      """
    expect report_text().cut_text("\n\n").1 == expected
  })
}

test "two that each fail without the other get one figure" with scenarios {
  with_tool(() => {
    write_lettering(App {
      ..lettering_app(),
      hidden: [needs("lettering", "fonts"), needs("fonts", "lettering")],
    })

    expect report_text().contains("\nlettering + fonts  100.0 ")
    expect report_text().contains("\nlettering fails without fonts.\n")
    expect report_text().contains("\nfonts fails without lettering.\n")
    expect_saving("lettering fonts", 100)
    expect savings_for("fonts") == would_fail("fonts", "lettering")
    expect savings_for("lettering") == would_fail("lettering", "fonts")
  })
}

test "a plug-in whose need was found has its shared costs looked for" with scenarios {
  with_tool(() => {
    var app = lettering_app()
    app.costs.push(Cost { plugins: ["tones", "lettering"], mib: 50 })
    write_lettering(app)
    expect report_text().contains("\ntones, lettering                     50.0 ")
    expect_saving("lettering", 80)
    expect_saving("lettering tones", 160)
  })
}

test "only a removal that takes away a found need is said to fail" with scenarios {
  with_tool(() => {
    hidden = [Hidden { ..needs("lettering", "fonts"), leaks: each(false, true) }]
    write_lettering(App { ..lettering_app(), hidden })
    expect savings_for("fonts") == would_fail("fonts", "lettering")
    expect_saving("tones", 30)
    expect_saving("lettering", 80)
    expect_saving("lettering fonts", 100)
  })
}

test "a record that never tried the set in use blames nothing, and is carried on" with scenarios {
  with_tool(() => {
    app = lettering_app()
    parsed = study.parse(lettering_text)
    earlier = app.all_trials(parsed)
      .filter(trial => trial.loaded.size == 1 or not trial.loaded.has("lettering"))
    write_files(lettering_text, earlier)
    expect_saving("tones", 30)
    expect savings_for("lettering").contains("too few trials have settled to tell")
    expect report_text().contains("The study isn't finished")

    write_files(lettering_text, app.planned_trials(parsed, earlier))
    expect report_text().ends_with("\nlettering fails without fonts.\n\n{window_line("6s")}\n")
    expect_saving("lettering", 80)
  })
}

const six_costs: List<(Text, Int)> = [
  ("tones", 30),
  ("fonts", 20),
  ("brushes", 10),
  ("sync", 15),
  ("panels", 25),
  ("lines", 5),
]

fn six_text() -> Text {
  "launch app \{each}\n{six_costs.map(((name, _)) => "plugin {name}\n").join("")}"
}

fn six_study() -> Study { study.parse(six_text()) }

fn six_app() -> App {
  App { base_mib: 40, costs: six_costs.map(((name, mib)) => own(name, mib)) }
}

fn expect_six_costs() {
  report = report_text()
  expect not report.contains("isn't finished")
  for (name, mib) in six_costs {
    expect report.lines()
      .any(line => line.starts_with("{name}  ") and line.words().get(1) == "{mib}.0")
  }
}

// The application breaks at its 13th launch, and is mended after three runs.
fn write_broken_and_mended(text: Str, app: App) {
  parsed = study.parse(text)
  broken = App { ..app, spells: [Spell { first: 13, length: 1000 }] }
  var made = List<Trial>()
  for _ in 0..3 {
    working = max(made.size, 12)
    expect not broken.run(parsed, edit made)
    expect made.size <= working + 5
    write_files(text, made)
    expect not savings_for("tones").contains("fail")
  }

  expect app.run(parsed, edit made)
  write_files(text, made)
}

test "a run ends soon after the application breaks, and a later one finishes" with scenarios {
  with_tool(() => {
    write_broken_and_mended(six_text(), six_app())
    expect_six_costs()
    expect_saving("tones", 30)
  })
}

test "a short spell of failures blames nothing" with scenarios {
  with_tool(() => {
    spell = Spell { first: each(4, 13, 17), length: each(1, 2, 3, 4, 6), leaks: each(false, true) }
    app = App { ..six_app(), spells: [spell] }
    var made = List<Trial>()
    while not app.run(six_study(), edit made) {}
    write_files(six_text(), made)
    expect report_text().contains("{spell.length} {if spell.leaks { "never" } else { "crashed" }}")
    expect_six_costs()
    expect not report_text().contains("fails without")
    for (name, mib) in six_costs { expect_saving(name, mib) }
  })
}

test "a spell of failures hides no real culprit or need" with scenarios {
  with_tool(() => {
    app = App { ..six_app(), crashes: [["old"]], hidden: [needs("panels", "fonts")] }
    write_broken_and_mended("{six_text()}plugin old unused", app)
    expect_six_costs()
    lines = report_text().lines().map(line => copy line)
    expect lines.any(line => line.words().list() == ["old", "?", "?", "?"])
    expect lines.filter(line => line.contains("fails without")) == ["panels fails without fonts."]
    expect savings_for("fonts") == would_fail("fonts", "panels")
    expect_saving("tones", 30)
  })
}

const guess_line = "That wasn't measured directly, so it may be off by more than its margin."

// The answer's first line is followed by three figures.
fn is_called_a_guess(answer: Str) -> Bool { answer.lines().get(4) == guess_line }

test "a saving is called a guess once the set in use has no settled trial" with scenarios {
  with_tool(() => {
    (names, mib) = each(("tones", 30), ("tones fonts brushes sync panels lines", 105))
    parsed = six_study()
    made = six_app().planned_trials(parsed)
    write_files(six_text(), made)
    expect_saving(names, mib)
    expect not savings_for(names).contains(guess_line)

    write_files(six_text(), made.filter(trial => trial.loaded != parsed.in_use))
    expect_saving(names, mib)
    expect is_called_a_guess(savings_for(names))
  })
}

test "a saving that overlapping shared costs get wrong is called a guess, or rough" with scenarios {
  with_tool(() => {
    text =
      "launch app \{each}\n{"a b c d e f g h i".words().map(name => "plugin {name}\n").join("")}"
    circles = [("a b c d e f h", 20), ("a b c d f i", 10), ("b c f g", 10), ("a b c d e f i", 30)]
    app = App {
      base_mib: 10,
      costs: circles.map(((names, mib)) => Cost {
        plugins: names.words().map(name => copy name),
        mib,
      }),
    }

    rest = Set<Text>.of(["g", "h", "i"])
    made = app.planned_trials(study.parse(text)).filter(trial => trial.loaded != rest)
    write_files(text, made)
    expect is_called_a_guess(savings_for("a b c d e f"))

    write_files(text, made + [Trial { loaded: rest, outcome: :settled(app.true_usage(rest)) }])
    answer = savings_for("a b c d e f")
    expect not answer.contains(guess_line)
    expect answer.contains("Memory MiB  0.0 ") or answer.contains("these figures are rough")
  })
}

type Tried = never_tried | crashed | settled | both

// `tried` says what became of each subset of the plug-ins.
fn drawn_trials(parsed: Study, plugins: [Text], tried: [Tried]) -> List<Trial> {
  app = App { costs: [own("a", 5), own("b", 7)] }
  var made = List<Trial>()
  for at, loaded in pretend.subsets(plugins) {
    if not parsed.rules.allows(loaded) { continue }
    if tried[at] is :crashed | :both { made.push(Trial { loaded, outcome: :crashed("boom") }) }
    if tried[at] is :settled | :both {
      made.push(Trial { loaded, outcome: :settled(app.true_usage(loaded)) })
    }
  }

  made
}

test "whichever trials were made, a figure is called a guess unless both its sets have settled" (
  tried: [Tried; 8],
) with scenarios {
  with_tool(() => {
    text = "launch app \{each}\nplugin a\nplugin b needs a\nplugin c\nplugin d unused"
    parsed = study.parse(text)
    made = drawn_trials(parsed, ["a", "b", "c"], tried)
    settled = made.filter(trial => trial.outcome is :settled(_)).map(trial => trial.loaded)
    write_files(text, made)
    for (names, left) in [("a", "c"), ("b", "a c"), ("c", "a b"), ("b c", "a"), ("a c", "")] {
      answer = savings_for(names)
      rest = Set.of(left.words().map(name => copy name))
      is_guess = answer.contains("±") and not (settled.has(parsed.in_use) and settled.has(rest))
      expect is_called_a_guess(answer) == is_guess and answer.contains(guess_line) == is_guess
    }
  })
}

fn window_line(window: Str) -> Text {
  "Each trial was measured over {window}, so later work or rarer bursts may be missed or overstated."
}

test "a finished report ends by saying how long each trial was measured" with scenarios {
  with_tool(() => {
    text = "{six_text()}window 2s"
    write_files(text, six_app().planned_trials(study.parse(text)))
    expect report_text().lines().last() == window_line("2s")
  })
}

test "whichever trials were made, a report ends with its window just if it has a figure" (
  tried: [Tried; 4],
  is_study_changed: Bool,
) with scenarios {
  with_tool(() => {
    (line, window) = each(("", "6s"), ("window 1500ms", "1.5s"), ("window 2m\ntimeout 9m", "120s"))
    text = "{pair_text}\n{line}"
    write_files(text, drawn_trials(study.parse(text), ["a", "b"], tried))
    if is_study_changed { write_file("study", text.replace("plugin b", "")) }

    report = report_text()
    expect report.count("Each trial") == if report.contains("±") { 1 } else { 0 }
    if report.contains("±") { expect report.lines().last() == window_line(window) }
  })
}

// The simulated machine fails the test if any program is started.
test "watch launches nothing without a finished run in which the set in use settled"
    with scenarios {
  with_tool(() => {
    refusal = CommandResult {
      exit_code: 1,
      stderr: "plugcost: watching needs a finished run in which the set in use settled\n",
    }

    expect run_command("watch study record") == refusal and read_file("record") is none
    write_studio(3)
    expect run_command("watch study record") == refusal
    write_studio(text: studio_text.replace("old unused", "old"))
    expect run_command("watch study record") == refusal
  })
}

test "watch launches nothing once it's finished, and prints the report" with scenarios {
  with_tool(() => {
    write_record(six_text(), gaining([own("fonts", 60)]).record(six_study(), six_app()))
    expect report_text().contains("\nSlow costs over 2m  ")
    expect run_command("watch study record") == CommandResult { stdout: report_text() }
  })
}

test "with another watch time, every answer is as it was without watches" with scenarios {
  with_tool(() => {
    write_files(six_text(), six_app().planned_trials(six_study()))
    before = report_text() + savings_for("fonts")
    write_record(six_text(), gaining([own("fonts", 60)]).record(six_study(), six_app()))
    expect savings_for("fonts").contains("\n  Memory gained MiB  60.0\n")
    write_file("study", "{six_text()}watch 8s")
    expect report_text() + savings_for("fonts") == before
    expect run_command("run study record") == CommandResult { stdout: report_text() }
  })
}

test "a report survives any change to a watched study" with scenarios {
  with_tool(() => {
    costs = [own("fonts", 60), Cost { plugins: ["sync", "lines"], mib: 40 }]
    write_record(six_text(), gaining(costs).record(six_study(), six_app()))
    line =
      each("fonts unused", "fonts needs lines", "fonts excludes sync", "other", "fonts\nplugin new")
    write_file("study", six_text().replace("plugin fonts", "plugin {line}"))
    expect report_text().contains("\nSlow costs over 2m  ")
    expect run_command("savings study record tones").exit_code
      == if line.contains("excludes") { 2 } else { 0 }
    if not line.contains("excludes") { _ = expect_rank_as_savings(9) }
  })
}

// The simulated machine fails the test if any program is started.
test "rank prints its table, and leaves the files as they were" with scenarios {
  with_tool(() => {
    write_studio()
    before = (read_file("study"), read_file("record"))
    answer = run_command("rank study record")
    expected = """
      Removing    Memory MiB  Threads  Idle CPU %
      網点              32.0      1.0        20.0
      ink + pen         12.0      0.0         0.0
      script             2.0      1.0         0.0
      sync               1.0      0.0        26.0
      (together)       125.0      3.0        26.0

      Removing 網点 also removes script.

      """
    expect answer == CommandResult { stdout: expected }
    expect (read_file("study"), read_file("record")) == before
  })
}

test "rank refuses a study or a record just as savings does" with scenarios {
  with_tool(() => {
    write_studio(3)
    (text, files) = each(
      (copy studio_text, "nothing record"),
      (copy studio_text, "study nothing"),
      (copy studio_text, "study study"),
      (studio_text + "\nplugin", "study record"),
      (studio_text.replace("plugin 網点", "plugin 網点 unused"), "study record"),
      (studio_text.replace("old unused", "old excludes sync"), "study nothing"),
    )
    write_file("study", text)
    refusal = run_command("savings {files} ink")
    expect refusal.exit_code == 2 and run_command("rank {files}") == refusal
    expect read_file("nothing") is none
  })
}

test "rank refuses a study with nothing in use" with scenarios {
  with_tool(() => {
    write_files("launch app \{each}\nplugin a unused\nplugin b needs a unused", [])
    expect run_command("rank study {each("record", "nothing")}")
      == CommandResult { exit_code: 2, stderr: "plugcost: no plug-in is in use\n" }
  })
}

test "rank keeps as many rows as it's told, and at least one" with scenarios {
  with_tool(() => {
    write_studio()
    expect run_command("rank study record --top 1").stdout.lines()[2].starts_with("(together)  ")
    refusal = run_command("rank study record --top {each("0", "-1", "1.5", "")}")
    expect refusal.exit_code == 2 and refusal.stdout == "" and refusal.stderr.contains("--top")
  })
}

fn cells_of(line: Str) -> List<Text> {
  line.split_text("  ").filter(cell => not cell.is_blank()).map(cell => copy cell.trim())
}

// The figure under this title in an answer of savings, without its margin.
fn figure_in(answer: Str, title: Str) -> Text {
  line = answer.lines().first_where(line => line.starts_with("  {title}  ")) else return "?"
  cells_of(line)[1].cut(' ').0
}

// Whether a remark with these words is about the row.
fn is_remarked(remarks: Str, label: Str, words: Str) -> Bool {
  line = remarks.lines().first_where(line => line.contains(words)) else return false
  rows = line.cut(':').0.trim_prefix("For ")
  if rows == "every row" { return true }
  others = rows.strip_prefix("every row but ") else return rows.split_text(", ").has(label)
  not others.split_text(", ").has(label)
}

const remarked_words: List<Text> = [
  "measured directly",
  "watched directly",
  "too few trials",
  "would still fail",
  "MiB is rough, because repeated",
  "MiB is rough, because the report's",
]

// Asks savings about each row, as a user would have had to. Returns how many columns there are.
fn expect_rank_as_savings(top: Int) -> Int {
  (table_text, below) = run_command("rank study record --top {top}").stdout.cut_text("\n\n")
  remarks = below else ""
  expect Set.of(remarks.lines().map(line => copy line)).size == remarks.lines().size

  lines = table_text.lines().map(line => cells_of(line))
  var shown = List<Text>(), last_mib = F64.infinity()
  for cells in lines[1..] {
    names = if cells[0] == "(together)" { shown.join(" ") } else { cells[0].replace(" + ", " ") }
    answer = savings_for(names)
    expect answer.starts_with("Removing ")
    expect cells[1..] == lines[0][1..].map(title => figure_in(answer, title))
    expect (lines[0].size == 7 and cells[1] != "?") == answer.contains("expected to avoid")
    for words in remarked_words {
      expect is_remarked(remarks, cells[0], words) == answer.contains(words)
    }

    if cells[0] == "(together)" { return lines[0].size }
    shown.push(names)
    mib = cells[1].to_float() else -F64.infinity()
    expect mib <= last_mib and shown.size <= top
    last_mib = mib
  }

  panic("the table doesn't end with (together)")
}

test "whichever trials were made, rank says just what savings does" (tried: [Tried; 8])
    with scenarios {
  with_tool(() => {
    text = "launch app \{each}\nplugin c\nplugin b needs a\nplugin a\nplugin d unused"
    write_files(text, drawn_trials(study.parse(text), ["a", "b", "c"], tried))
    for top in 1..=3 { expect expect_rank_as_savings(top) == 4 }
  })
}

test "with noise, needs and watches, rank says just what savings does" with scenarios {
  with_tool(() => {
    text = "{six_text()}plugin ink needs pen\nplugin pen needs ink lines"
    parsed = study.parse(text)
    var app = App { ..six_app(), hidden: [needs("panels", "fonts")], noise: 1.0 }
    app.costs.push(Cost { plugins: ["sync", "pen"], mib: 40, threads: 2, cpu: 5.0 })
    late = [own("fonts", 60), own("ink", 9), Cost { plugins: ["sync", "tones"], cpu: 8.0 }]

    (seed, limit, columns) = each((1, 5, 4), (2, 200, 7), (3, 200, 7))
    slow = SlowApp { ..gaining(late), cpu_jitter: 0.03 }
    write_record(text, slow.record(parsed, app, limit, seed))
    for top in [2, 7] { expect expect_rank_as_savings(top) == columns }
  })
}

test "after an odd launch, rank calls rough just what savings does" with scenarios {
  with_tool(() => {
    var app = App { ..six_app(), odd: [Odd { launch: each(1, 15), mib: 50 }] }
    app.costs.push(Cost { plugins: ["sync", "lines"], mib: 20 })
    write_files(six_text(), app.planned_trials(six_study()))
    expect run_command("rank study record").stdout.contains("MiB is rough, because repeated")
    for top in [2, 6] { expect expect_rank_as_savings(top) == 4 }
  })
}

const eight_costs: List<(Text, Int)> = [
  ("tones", 70),
  ("lettering", 10),
  ("fonts", 30),
  ("lines", 5),
  ("sync", 40),
  ("brushes", 15),
  ("panels", 12),
  ("backup", 4),
]

// Writes the study with these plug-ins unused, and the record of a run from before they were. If
// `runs_again`, it also has a run from after.
fn write_marked(unused: [Text], runs_again: Bool) {
  app = App {
    base_mib: 40,
    costs: eight_costs.map(((name, mib)) => own(name, mib)),
    hidden: [needs("lettering", "fonts")],
  }

  var text = "launch app \{each}\n{eight_costs.map(((name, _)) => "plugin {name}\n").join("")}"
  made = app.planned_trials(study.parse(text))
  for name in unused { text = text.replace("plugin {name}", "plugin {name} unused") }
  write_files(text, if runs_again { app.planned_trials(study.parse(text), made) } else { made })
}

test "taking the ranking's advice loses no need" with scenarios {
  with_tool(() => {
    write_marked(["tones", "sync"], runs_again: each(false, true))
    expect report_text().contains("\nlettering fails without fonts.\n")
    expect savings_for("fonts").starts_with(would_fail("fonts", "lettering"))

    rows = run_command("rank study record").stdout.cut_text("\n\n").0.lines()[1..]
    expect rows.map(row => cells_of(row)[..2].join(" ")) == [
      "brushes 15.0",
      "panels 12.0",
      "lettering 10.0",
      "lines 5.0",
      "backup 4.0",
      "fonts ?",
      "(together) 76.0",
    ]
  })
}

test "a need is kept when one of its own plug-ins is marked as unused" with scenarios {
  with_tool(() => {
    (name, runs_again) = (each("lettering", "fonts"), each(false, true))
    write_marked([name], runs_again)
    expect report_text().contains("\nlettering fails without fonts.\n")
    answer = savings_for("tones")
    match (name, runs_again) {
      ("lettering", _) => expect_saving("tones", 70)
      (_, false) => expect answer.contains("too few trials") and not answer.contains("fail")
      (_, true) => expect answer.ends_with("The application would still fail with lettering.\n")
    }
  })
}

test "a removal isn't offered if what's left always fails, whatever is known of the set in use"
    with scenarios {
  with_tool(() => {
    parsed = study.parse(lettering_text)
    made = App { costs: [], crashes: [["lettering", "fonts"]] }.all_trials(parsed)
    write_files(lettering_text, made.filter(trial => trial.loaded != parsed.in_use))
    expect savings_for("tones").starts_with(
      "Removing tones has no figure, because the application fails with lettering, fonts, which is what would be left.\n"
    )
  })
}

const stale_text = "launch app \{each}\nplugin tones\nplugin lines\nplugin sync\nplugin old unused"

// Each word is a trial of the plug-in of that name, with `-` for none and `*` for those in use.
fn stale_trials(app: App, words: Str) -> List<Trial> {
  var made = List<Trial>(), rng = random.new(1)
  for word in words.words() {
    loaded = match word {
      "-" => Set<Text>()
      "*" => study.parse(stale_text).in_use
      else => rules.only(word)
    }

    app.launch(loaded, edit made, edit rng)
  }

  made
}

test "a study finishes though each crash spoils the next launch, and blames just what crashes"
    with scenarios {
  with_tool(() => {
    costs = [own("tones", 70), own("lines", 5), own("sync", 10)]
    app = App { base_mib: 40, costs, crashes: [["old"]], spoilers: ["old"] }
    parsed = study.parse(stale_text)

    // The second is what four runs of an earlier version left.
    var made = stale_trials(
      app,
      each("", "- - lines tones old sync tones old lines sync * * old -{" - old -".repeat(3)}"),
    )
    var runs = 1
    while not app.run(parsed, edit made) {
      runs += 1
      expect runs <= 5
    }

    write_files(stale_text, made)
    expect Diagnosis(parsed, Tallies(made)).culprits == [rules.only("old")]
    expect not report_text().contains("fails without")
    expect watch_plan.study_to_watch(parsed, made) is not none
    expected = """
      Removing    Memory MiB  Threads  Idle CPU %
      tones             70.0      0.0         0.0
      sync              10.0      0.0         0.0
      lines              5.0      0.0         0.0
      (together)        85.0      0.0         0.0

      """
    expect run_command("rank study record").stdout == expected
  })
}
