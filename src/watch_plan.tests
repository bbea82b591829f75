import ./pretend { App, needs, study_of }
import ./settling { Usage }
import ./slow_pretend { SlowApp }

test "watching needs a finished run in which the set in use settled" {
  study = study_of(["a", "b"])
  made = App { costs: [] }.planned_trials(study)
  expect study_to_watch(study, made) == study
  expect study_to_watch(study, made[..each(0..made.size)]) is none
  expect study_to_watch(study, App { costs: [], crashes: [["a", "b"]] }.planned_trials(study))
    is none
}

test "the needs that a run found hold for watches" {
  study = study_of(["a", "b"])
  made = App { costs: [], hidden: [needs("a", "b")] }.planned_trials(study)
  expect study_to_watch(study, made)?.rules.allows(Set.of(["a"])) == false
}

// Each word is a watch of its letters, which failed if it's in capitals. `-` and `!` are a watch of
// no plug-ins that lasted and one that failed.
fn stops_after(words: Str) -> Bool {
  usage = Usage { memory_kib: 1, threads: 1, cpu_percent: 0.0 }
  made = words.words().map(word => {
    loaded =
      Set.of(word.lower_ascii().trim_chars(ascii_set("-!")).char_list().map(name => "{name}"))
    if word == "!" or word != word.lower_ascii() {
      Watch { loaded, outcome: :crashed("boom") }
    } else {
      Watch { loaded, outcome: :settled(usage), late: usage }
    }
  })

  has_to_stop(Set.of(["a", "b", "c"]), made)
}

test stops_after {
  "A B"           => false
  "A B C"         => true
  "A B - C A - B" => false
  "ABC - !"       => false
  "ABC abc ABC"   => true
  "! a !"         => true
}

test "a set in use that crashes late ends each command, until it's mended" {
  study = study_of(["tones", "sync"])
  broken = SlowApp { late: App { costs: [], crashes: [["sync"]] } }
  var made = List<Watch>()
  for _ in 0..3 {
    count = made.size
    expect not broken.run(study, edit made) and made.size == count + 4
  }

  expect SlowApp { late: App { costs: [] } }.run(study, edit made)
}
