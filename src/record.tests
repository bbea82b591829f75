import sim
import system { FakeDisk }
import tasks
import ./settling { Usage }
import ./study

const study_text = "launch app \{each}\nplugin a\nplugin b\n"

fn example_trials() -> List<Trial> {
  [
    Trial {
      loaded: Set.of(["a"]),
      outcome: :settled(Usage { memory_kib: 5, threads: 2, cpu_percent: 0.3 }),
    },
    Trial { loaded: Set.of(["b"]), outcome: :crashed("boom") },
    Trial { loaded: Set.of(["a", "b"]), outcome: :never_settled(60_000) },
  ]
}

// Which of the example trials still count under a changed study.
fn kept_under(changed: Str) -> List<Int> {
  made = example_trials()
  lines = made.map(trial => line_for(study.parse(study_text), trial))
  record = parse(study.parse(changed), lines.join(""))
  expect record.trials.size + record.set_aside == 3
  record.trials.filter_map(trial => made.find(trial))
}

with Fs, Disk, FileInfo, FileControl = FakeDisk.new()

test "a trial counts for as long as the study would make it in the same way" {
  expect kept_under(study_text) == [0, 1, 2]
  expect kept_under("{study_text}plugin c") == [0, 1, 2]
  expect kept_under("{study_text}timeout 2m") == [0, 1]
  expect kept_under(study_text.replace("plugin a", "plugin a needs b")) == [1, 2]
  expect kept_under(study_text.replace("plugin a", "plugin c")) == [1]
  expect kept_under(study_text.replace("app", "app -q")) == []
  setting = each(
    "warmup 9s",
    "window 9s",
    "memory-wobble 9M",
    "thread-wobble 9",
    "cpu-wobble 9",
    "detaches",
  )
  expect kept_under("{study_text}{setting}") == []
}

test "a line that isn't a trial is refused" {
  parsed = study.parse(study_text)
  line = line_for(parsed, example_trials()[0])
  expect parse(parsed, "{line}launch app") fails Damaged { line_number: 2, .. }
  expect parse(parsed, line.replace("0.3", "-0.3")) fails Damaged { line_number: 1, .. }
}

test "a load that no machine could have is refused" {
  parsed = study.parse(study_text)
  line = line_for(parsed, example_trials()[0])
  impossible = each("1e308", "10000001", `"Infinity"`, `"NaN"`)
  expect parse(parsed, line.replace("0.3", impossible)) fails Damaged { line_number: 1, .. }
  expect parse(parsed, line.replace("0.3", "819200")).trials.size == 1
}

test "each trial is read back from the file as it ended" (drawn: List<(Bool, Outcome)>) {
  parsed = study.parse(study_text)
  made = drawn.first_items(8).map(((has_b, outcome)) => Trial {
    loaded: if has_b { Set.of(["b", "a"]) } else { Set() },
    outcome: match outcome {
      :settled(usage) =>
        :settled(Usage { ..usage, cpu_percent: min(usage.cpu_percent, max_cpu_percent) })
      :crashed(_) => outcome
      :never_settled(_) => :never_settled(parsed.timeout.ms())
    },
  })

  create_if_missing("record")
  for trial in made { add("record", parsed, trial) }
  create_if_missing("record")
  expect parse(parsed, io.read("record")) == Record { trials: made }
}

test "a record that has lost its last line break is added to" {
  (parsed, made) = (study.parse(study_text), example_trials())
  io.save("record", line_for(parsed, made[0]).trim())
  add("record", parsed, made[1])
  expect parse(parsed, io.read("record")).trials == made[..2]
}

test "trials that are added at the same time are all kept" {
  parsed = study.parse(study_text)
  _ = tasks.map(example_trials(), trial => add("record", parsed, trial))
  kept = parse(parsed, io.read("record")).trials
  expect kept.size == 3 and example_trials().all(trial => kept.has(trial))
}

test "whatever fails, the record can be read, and has every trial that was added" {
  parsed = study.parse(study_text)
  added = simulate(() => sim.with_crashes(() => {
    var saved = List<Trial>()
    for trial in example_trials() {
      add("record", parsed, trial) catch _ { continue }
      saved.push(trial)
    }

    saved
  }))

  Disk.restart(Sim.below(9))
  kept = parse(parsed, Fs.files.get("record") else []).trials
  expect added.all(trial => kept.has(trial))
}

const late = Usage { memory_kib: 9, threads: 1, cpu_percent: 0.7 }

fn example_watches() -> List<Watch> {
  example_trials().map(trial => Watch {
    loaded: trial.loaded,
    outcome: trial.outcome,
    late: if trial.outcome is :settled(_) { late } else { none },
  })
}

fn mixed_record() -> List<u8> {
  parsed = study.parse(study_text)
  for at, watch in example_watches() {
    add("record", parsed, example_trials()[at])
    add_watch("record", parsed, watch)
  }

  io.read("record")
}

test "watches are read back apart from trials" {
  expect parse(study.parse(study_text), mixed_record())
    == Record { trials: example_trials(), watches: example_watches() }
}

test "whatever sets a trial aside sets its watch aside, and only trials are counted" {
  changed = each(
    "{study_text}plugin c",
    "{study_text}timeout 2m",
    "{study_text}warmup 9s",
    "{study_text}detaches",
    study_text.replace("plugin a", "plugin a needs b"),
    study_text.replace("plugin a", "plugin c"),
    study_text.replace("app", "app -q"),
  )
  record = parse(study.parse(changed), mixed_record())
  expect record.watches == kept_under(changed).map(at => example_watches()[at])
  expect record.trials.size + record.set_aside == 3
}

test "another watch time sets aside only watches" {
  contents = mixed_record()
  expect parse(study.parse("{study_text}watch 8s"), contents) == Record { trials: example_trials() }
  expect parse(study.parse("{study_text}watch 120s"), contents).watches.size == 3
}

test "a watch with impossible figures is refused" {
  parsed = study.parse(study_text)
  line = line_for_watch(parsed, example_watches()[0])
  damaged = each(
    line.replace("0.7", "1e308"),
    line.replace(`,"late":{"memory_kib":9,"threads":1,"cpu_percent":0.7}`, ""),
    line.replace(
      `{"settled":{"memory_kib":5,"threads":2,"cpu_percent":0.3}}`,
      `{"crashed":"boom"}`,
    ),
  )
  expect parse(parsed, damaged) fails Damaged { line_number: 1, .. }
}

test "a trial's line is as it was before there were watches" {
  line = `{"plugins":["b"],"outcome":{"crashed":"boom"},"command":["app","b"],"method":"warmup 3000ms, window 6000ms, wobbles 1024K 0 2%"}`
  expect parse(study.parse(study_text), line) == Record { trials: [example_trials()[1]] }
  expect line_for(study.parse(study_text), example_trials()[1]) == "{line}\n"
}
