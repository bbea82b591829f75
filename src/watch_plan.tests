import ./pretend { App, needs, study_of }
import ./settling { Usage }
import ./slow_pretend { SlowApp }

test "watching needs a finished run in which the set in use settled" {
  study = study_of(["a", "b"])
  made = App { costs: [] }.planned_trials(study)
  expect study_to_watch(study, made) == study
  expect study_to_watch(study, made[..each(0..made.size)]) is none
  expect study_to_watch(study, App { costs: [], crashes: [["a", "b"]] }.planned_trials(study))
    is none
}

test "the needs that a run found hold for watches" {
  study = study_of(["a", "b"])
  made = App { costs: [], hidden: [needs("a", "b")] }.planned_trials(study)
  expect study_to_watch(study, made)?.rules.allows(Set.of(["a"])) == false
}

// Each word is a watch of its letters, which failed if it's in capitals. `-` and `!` are a watch of
// no plug-ins that lasted and one that failed.
fn stops_after(words: Str) -> Bool {
  usage = Usage { memory_kib: 1, threads: 1, cpu_percent: 0.0 }
  made = words.words().map(word => {
    loaded =
      Set.of(word.lower_ascii().trim_chars(ascii_set("-!")).char_list().map(name => "{name}"))
    if word == "!" or word != word.lower_ascii() {
      Watch { loaded, outcome: :crashed("boom") }
    } else {
      Watch { loaded, outcome: :settled(usage), late: usage }
    }
  })

  has_to_stop(Set.of(["a", "b", "c"]), made)
}

test stops_after {
  "A B"           => false
  "A B C"         => true
  "A B - C A - B" => false
  "ABC - !"       => false
  "ABC abc ABC"   => true
  "! a !"         => true
}

test "a set in use that crashes late ends each command, until it's mended" {
  study = study_of(["tones", "sync"])
  broken = SlowApp { late: App { costs: [], crashes: [["sync"]] } }
  var made = List<Watch>()
  for _ in 0..3 {
    count = made.size
    expect not broken.run(study, edit made) and made.size == count + 4
  }

  expect SlowApp { late: App { costs: [] } }.run(study, edit made)
}

test "watching finishes though a late crash spoils the next launch, and fails nothing else twice" {
  study = study_of(["a", "b", "c", "d", "e"])
  (plugin, needed) = (study.plugins[each(0..5)], study.plugins[each(0..5)])
  costs = [pretend.own(plugin, 60), pretend.own(needed, 20)]
  app = SlowApp { late: App { costs, hidden: [needs(plugin, needed)], spoilers: [plugin] } }
  var made = List<Watch>(), commands = 1
  while not app.run(study, edit made) {
    commands += 1
    expect commands <= 10
  }

  for tally in Tallies(as_trials(made)).all() {
    if not tally.has_settled() and tally.failures.size >= 2 {
      expect tally.loaded.has(plugin) and not tally.loaded.has(needed)
    }
  }
}
