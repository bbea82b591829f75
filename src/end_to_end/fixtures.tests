// Studies, records and questions that the tests in this folder share.
import server/scenarios { run_command, write_file }
import /src/pretend { App, Cost, needs, own }
import /src/record { Record }
import /src/study { Study }
import /src/trials { Trial }

pub fn write_record(text: Str, made: Record) {
  parsed = study.parse(text)
  lines = made.trials.map(trial => record.line_for(parsed, trial))
    + made.watches.map(watch => record.line_for_watch(parsed, watch))
  write_file("study", text)
  write_file("record", lines.join(""))
}

pub fn write_files(text: Str, made: [Trial]) { write_record(text, Record { trials: made }) }

pub fn report_text() -> Text { run_command("report study record").stdout }

pub fn savings_for(names: Str) -> Text { run_command("savings study record {names}").stdout }

// The answer is a figure, with no word of a failure.
pub fn expect_saving(names: Str, mib: Int) {
  answer = savings_for(names)
  expect answer.contains("Memory MiB  {mib}.0 ")
  expect not answer.contains("fail")
}

pub fn would_fail(removed: Str, failing: Str) -> Text {
  "Removing {removed} has no figure, because the application would fail with {failing} and without {removed}.\n"
}

pub fn window_line(window: Str) -> Text {
  "Each trial was measured over {window}, so later work or rarer bursts may be missed or overstated."
}

pub fn cells_of(line: Str) -> List<Text> {
  line.split_text("  ").filter(cell => not cell.is_blank()).map(cell => copy cell.trim())
}

pub const studio_text = """
  launch app \{each}
  plugin ink needs pen
  plugin pen needs ink
  plugin 網点
  plugin script needs 網点
  plugin sync
  plugin old unused
  plugin leaky unused
  """

// Writes a study, and the record of its first trials.
pub fn write_studio(trial_count: Size = 1000, text: Str = studio_text) {
  app = App {
    costs: [
      own("ink", 5),
      own("pen", 7),
      own("網点", 30),
      Cost { plugins: ["script"], mib: 2, threads: 1 },
      Cost { plugins: ["sync"], mib: 1, cpu: 6.0 },
      Cost { plugins: ["pen", "script", "sync"], mib: 80, threads: 2 },
      Cost { plugins: ["網点", "sync"], at_least: 2, cpu: 20.0 },
    ],
    crashes: [["old"]],
    leaks: [["leaky", "sync"]],
  }

  write_files(text, app.planned_trials(study.parse(text)).first_items(trial_count))
}

pub const lettering_text = "launch app \{each}\nplugin tones\nplugin lettering\nplugin fonts"

// Lettering crashes without fonts, and the study doesn't say so.
pub fn lettering_app() -> App {
  App {
    base_mib: 40,
    costs: [own("tones", 30), own("lettering", 80), own("fonts", 20)],
    hidden: [needs("lettering", "fonts")],
  }
}

pub fn write_lettering(app: App) {
  write_files(lettering_text, app.planned_trials(study.parse(lettering_text)))
}

pub const six_costs: List<(Text, Int)> = [
  ("tones", 30),
  ("fonts", 20),
  ("brushes", 10),
  ("sync", 15),
  ("panels", 25),
  ("lines", 5),
]

pub fn six_text() -> Text {
  "launch app \{each}\n{six_costs.map(((name, _)) => "plugin {name}\n").join("")}"
}

pub fn six_study() -> Study { study.parse(six_text()) }

pub fn six_app() -> App {
  App { base_mib: 40, costs: six_costs.map(((name, mib)) => own(name, mib)) }
}

pub type Tried = never_tried | crashed | settled | both

// `tried` says what became of each subset of the plug-ins.
pub fn drawn_trials(parsed: Study, plugins: [Text], tried: [Tried]) -> List<Trial> {
  app = App { costs: [own("a", 5), own("b", 7)] }
  var made = List<Trial>()
  for at, loaded in pretend.subsets(plugins) {
    if not parsed.rules.allows(loaded) { continue }
    if tried[at] is :crashed | :both { made.push(Trial { loaded, outcome: :crashed("boom") }) }
    if tried[at] is :settled | :both {
      made.push(Trial { loaded, outcome: :settled(app.true_usage(loaded)) })
    }
  }

  made
}
