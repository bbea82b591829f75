// The file that keeps every trial and watch, as one line of JSON each. Lines are only ever added.
part proofs/record

import io
import json { Json }
import ./outcome { Outcome }
import ./settling { Usage, max_cpu_percent }
import ./study { Study }
import ./trials { Trial, keep_rules }
import ./watches { Watch }

// The command and the method are kept so that trials made in different ways are never mixed.
data Entry {
  plugins: List<Text>,
  outcome: Outcome,
  command: List<Text>,
  method: Text,
  watch: Stay? = none,  // A trial has none.
}

data Stay { length_ms: Int, late: Usage? }

Entry is Json { is_saved = true }

// `set_aside` counts the trials that were made before the study was changed, and no longer fit it.
pub data Record { trials: List<Trial> = [], watches: List<Watch> = [], set_aside: Size = 0 }

pub data Damaged { line_number: Int, reason: Text }

type BadLine { reason: Text }

pub fn parse(study: Study, contents: [u8]) -> Record {
  claim if succeeds { keep_rules(result.trials, study.rules) }

  // It's read just if each line holds an entry. Each entry that fits gives its own trial, in order.
  claim if succeeds {
    any entries: List<Entry> { holds_entries(filled_lines(contents), entries) }
  }

  claim every entries: List<Entry> {
    if holds_entries(filled_lines(contents), entries) {
      succeeds and are_trials_of(result.trials, entries.filter(entry => entry.fits_as_trial(study)))
    }
  }

  claim every entries: List<Entry> {
    if holds_entries(filled_lines(contents), entries) {
      succeeds
        and are_watches_of(result.watches, entries.filter(entry => entry.fits_as_watch(study)))
    }
  }

  entries = read_entries(contents)
  trials = entries
    .filter(entry => entry.fits_as_trial(study))
    .map(entry => Trial { loaded: Set.of(entry.plugins), outcome: entry.outcome })
  watches = entries.filter(entry => entry.fits_as_watch(study)).map(entry => Watch {
    loaded: Set.of(entry.plugins),
    outcome: entry.outcome,
    late: entry.watch?.late,
  })

  Record { trials, watches, set_aside: entries.count(entry => entry.watch is none) - trials.size }
}

fn read_entries(contents: [u8]) -> List<Entry> {
  claim if succeeds { holds_entries(filled_lines(contents), result) }
  claim every held: List<Entry> {
    if holds_entries(filled_lines(contents), held) { succeeds and identical(result, held) }
  }

  var entries = List<Entry>()
  lines = contents.split('\n').list()
  for index, line in lines {
    invariant holds_entries(lines[..index].filter(text => text.trim().size > 0), entries)
    invariant every held: List<Entry> {
      if holds_entries(filled_lines(contents), held) {
        entries.size <= held.size and identical(entries, held[..entries.size])
      }
    }

    if line.trim().is_empty() { continue }
    prove entries.size < filled_lines(contents).size
      and filled_lines(contents)[entries.size] == line
    entries.push(read_entry(line) catch bad {
      fail Damaged { line_number: index + 1, reason: bad.reason }
    })
  }

  entries
}

fn read_entry(line: [u8]) -> Entry {
  claim if succeeds { holds_entry(line, result) }
  claim every held: Entry {
    if holds_entry(line, held) { succeeds and identical(result, held) }
  }

  entry = json.decode_saved<Entry>(line) catch e { fail BadLine { reason: "{e}" } }
  if entry.outcome is :settled(usage) { check_load(usage) }
  if entry.watch is some(stay) {
    if stay.late is some(usage) { check_load(usage) }
    if (stay.late is none) != (entry.outcome is not :settled(_)) {
      fail BadLine { reason: "a watch has late figures if it lasted, and only then" }
    }
  }

  entry
}

fn check_load(usage: Usage) {
  if usage.cpu_percent > max_cpu_percent {
    fail BadLine { reason: "its cpu_percent is more than any machine could use" }
  }
}

fn Entry.fits_as_trial(self, study: Study) -> Bool { @watch is none and @fits(study) }

fn Entry.fits_as_watch(self, study: Study) -> Bool {
  @watch is some(stay) and stay.length_ms == study.watch_time.ms() and @fits(study)
}

// Whether the study would make this trial in the same way today.
fn Entry.fits(self, study: Study) -> Bool {
  loaded = Set.of(@plugins)
  has_more_time = @outcome is :never_settled(timeout_ms) and timeout_ms < study.timeout.ms()
  study.first_unknown(@plugins) is none
    and study.rules.allows(loaded)
    and @command == study.command(loaded)
    and @method == method(study)
    and not has_more_time
}

fn method(study: Study) -> Text {
  criteria = study.criteria
  times = "warmup {criteria.warmup.ms()}ms, window {criteria.window.ms()}ms"
  wobbles = "{criteria.memory_wobble_kib}K {criteria.thread_wobble} {criteria.cpu_wobble_percent}%"
  "{times}, wobbles {wobbles}{if study.detaches { ", detaches" } else { "" }}"
}

fn entry_for(study: Study, trial: Trial) -> Entry {
  Entry {
    plugins: study.names(trial.loaded),
    outcome: trial.outcome,
    command: study.command(trial.loaded),
    method: method(study),
  }
}

pub fn line_for(study: Study, trial: Trial) -> Text {
  claim result.size > 0 and result[result.size - 1] == '\n'
  claim json.spells(result.bytes[..result.size - 1], entry_for(study, trial))

  "{json.encode(entry_for(study, trial))}\n"
}

fn entry_for_watch(study: Study, watch: Watch) -> Entry {
  Entry {
    ..entry_for(study, Trial { loaded: watch.loaded, outcome: watch.outcome }),
    watch: Stay { length_ms: study.watch_time.ms(), late: watch.late },
  }
}

pub fn line_for_watch(study: Study, watch: Watch) -> Text {
  claim result.size > 0 and result[result.size - 1] == '\n'
  claim json.spells(result.bytes[..result.size - 1], entry_for_watch(study, watch))

  "{json.encode(entry_for_watch(study, watch))}\n"
}

// The line has its line break. A blank one would be skipped when it's read.
fn with_line(contents: [u8], line: [u8]) -> List<u8> {
  require line.size > 0 and not line[..line.size - 1].trim().is_empty()
  claim contents.is_prefix_of(result)
  spec text = line[..line.size - 1]
  claim if line == text + ['\n'] and not text.has('\n') {
    filled_lines(result) == filled_lines(contents) + [text]
  } by {
    one_more_line(contents, text)
  }

  var lines = copy contents
  if lines.last() is some(last) and last != '\n' { lines.push('\n') }
  lines.extend(line)
  lines
}

// Makes an empty record if there's none, so that a wrong path shows before any trial is made.
pub fn create_if_missing(path: Path) { io.update(path, contents => copy contents else []) }

pub fn add(path: Path, study: Study, trial: Trial) {
  claim if succeeds { io.update(path) returned _ }
  claim before with_line(_, added) { added == line_for(study, trial) }

  add_line(path, line_for(study, trial))
}

pub fn add_watch(path: Path, study: Study, watch: Watch) {
  claim if succeeds { io.update(path) returned _ }
  claim before with_line(_, added) { added == line_for_watch(study, watch) }

  add_line(path, line_for_watch(study, watch))
}

// Replaces the file in one step, so that a crash can't leave half a line.
fn add_line(path: Path, line: Str) {
  io.update(path, contents => {
    claim last with_line(had, _) returned longer and had == (contents else []) and result == longer

    with_line(contents else [], line)
  })
}
