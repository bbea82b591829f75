const launch_line = `launch app {each}`

fn mistake_in(text: Str) -> Text {
  _ = parse(text) catch e { return "{e.line_number else 0}: {e.message}" }
  "no mistake"
}

test "a study has plug-ins, rules and a template" {
  study = parse(
    [
      "\u{feff}# The studio's plug-ins",
      `launch "my app" {each} --off={omitted}`,
      `each -p {name}`,
      "",
      "plugin tones needs 筆 'old paper' excludes flat  # it's slow",
      "plugin 筆",
      "plugin 'old paper' needs tones",
      "plugin flat unused",
      "plugin broken unused needs tones flat",
    ].join("\r\n")
  )

  expect study.groups() == [["tones", "old paper"], ["筆"], ["flat"]]
  expect study.pairs().map(pair => study.names(pair.loaded)) == [["筆", "flat"]]
  expect study.names(study.in_use) == ["tones", "筆", "old paper"]
  expect study.command(Set.of(["flat", "筆"]))
    == ["my app", "-p", "筆", "-p", "flat", "--off=tones,old paper,broken"]
  expect study.objection(study.in_use) is none
  expect study.objection(only("tones")) == "tones needs 筆"
  expect study.objection(Set.of(study.plugins)) == "tones excludes flat"
}

test "a mistake is reported with its line" {
  expect mistake_in("plugin a") == "0: there's no launch line"
  expect mistake_in(launch_line) == "0: there's no plugin line"
  expect mistake_in("{launch_line}\n{launch_line}") == "2: launch is given twice"
  expect mistake_in("plugin a\nplugin a") == "2: a is declared twice"
  expect mistake_in("\nplugin a excludes b") == "2: no plug-in is named b"
  expect mistake_in("plugin a b") == "1: expected needs or excludes before b"
  expect mistake_in("plugin a needs unused") == "1: needs has to be followed by a plug-in"
  expect mistake_in("plugin a,b").starts_with("1: a name can't")
  expect mistake_in("plugin 'a").starts_with("1: a quote is left open")
  expect mistake_in("plugins a") == "1: plugins isn't a keyword"
  expect mistake_in("launch app").starts_with("1: the command needs")
  expect mistake_in(`launch {each}`) == "1: the command has to begin with a program"
  expect mistake_in(`launch app -p{each}`) == `1: {each} has to be a word by itself`
  expect mistake_in("each --load") == `1: each needs {name} somewhere after it`
}

test "no text makes the reader panic" (before: Text, after: Text) {
  _ = mistake_in("{before}\nplugin {after}")
}

test "a study can say what counts as settled" {
  settings_text =
    "warmup 0s\nwindow 1s\ntimeout 2m\nmemory-wobble 4M\nthread-wobble 1\ncpu-wobble 5"
  study = parse("{launch_line}\nplugin a\n{settings_text}")
  expect study.timeout == 2m
  expect study.criteria == Criteria {
    warmup: 0s,
    window: 1s,
    memory_wobble_kib: 4096,
    thread_wobble: 1,
    cpu_wobble_percent: 5,
  }

  expect mistake_in("window 1ms") == "1: window has to be at least 100ms"
  expect mistake_in("warmup soon").starts_with("1: warmup needs a length of time")
  expect mistake_in("thread-wobble -1").starts_with("1: thread-wobble needs a whole number")
  expect mistake_in("{launch_line}\nplugin a\ntimeout 9s").starts_with("0: the timeout, 9s, has to")
}

fn watch_time_with(lines: Str) -> Duration { parse("{launch_line}\nplugin a\n{lines}").watch_time }

test watch_time_with {
  ""                       => 2m
  "window 3m\ntimeout 9m"  => 3m
  "watch 6s"               => 6s
  "watch 1s\nwindow 500ms" => 1s
}

test "a watch that's stated to be shorter than the window is a mistake on its own line" {
  expect mistake_in("watch 400ms\nwindow 500ms")
    == "1: watch can't be shorter than the window, 500ms"
  expect mistake_in("window 3m\nwatch 2m") == "2: watch can't be shorter than the window, 180s"
  expect mistake_in("watch 5s") == "1: watch can't be shorter than the window, 6s"
  expect mistake_in("watch long").starts_with("1: watch needs a length of time")
  expect mistake_in("watch 1m\nwatch 2m") == "2: watch is given twice"
}

// Some of these are parts of each other, or would make a placeholder if braces were put round them.
const awkward_names: List<Text> = ["loaded", "omitted", "each", "name", "a", "a b", "筆"]

// Reads a list such as `--on={a,b}` as an application would.
fn listed_in(word: Str, option: Str) -> List<Text> {
  inside = word.strip_prefix("{option}=\{")?.strip_suffix("}") else panic("{word} isn't a list")
  if inside.is_empty() { [] } else { inside.split(',').map(name => copy name) }
}

test "the application reads just the loaded plug-ins from its command" (is_loaded: [Bool; 7]) {
  lines = awkward_names.map(name => "plugin '{name}'\n").join("")
  study =
    parse(`launch app --on={{loaded}} --off={{omitted}} {each}` + "\n{lines}" + `each -p={{name}}`)
  var loaded = List<Text>(), omitted = List<Text>()
  for at, name in awkward_names {
    if is_loaded[at] { loaded.push(name) } else { omitted.push(name) }
  }

  words = study.command(Set.of(loaded.reversed()))
  expect words[0] == "app"
  expect listed_in(words[1], "--on") == loaded and listed_in(words[2], "--off") == omitted
  expect words[3..].flat_map(word => listed_in(word, "-p")) == loaded
}
