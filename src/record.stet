// The file that keeps every trial, as one line of JSON each. Lines are only ever added.
import io
import json { Json }
import ./outcome { Outcome }
import ./settling { max_cpu_percent }
import ./study { Study }
import ./trials { Trial }

// The command and the method are kept so that trials made in different ways are never mixed.
data Entry { plugins: List<Text>, outcome: Outcome, command: List<Text>, method: Text }

Entry is Json { is_saved = true }

// `set_aside` counts the trials that were made before the study was changed, and no longer fit it.
pub data Record { trials: List<Trial> = [], set_aside: Size = 0 }

pub data Damaged { line_number: Int, reason: Text }

pub fn parse(study: Study, contents: [u8]) -> Record {
  var record = Record {}
  for index, line in contents.split('\n').list() {
    if line.trim().is_empty() { continue }
    entry = read_entry(line, line_number: index + 1)
    if entry.fits(study) {
      record.trials.push(Trial { loaded: Set.of(entry.plugins), outcome: entry.outcome })
    } else {
      record.set_aside += 1
    }
  }

  record
}

fn read_entry(line: [u8], line_number: Int) -> Entry {
  entry = json.decode_saved<Entry>(line) catch e { fail Damaged { line_number, reason: "{e}" } }
  if entry.outcome is :settled(usage) and usage.cpu_percent > max_cpu_percent {
    fail Damaged { line_number, reason: "its cpu_percent is more than any machine could use" }
  }

  entry
}

// Whether the study would make this trial in the same way today.
fn Entry.fits(self, study: Study) -> Bool {
  loaded = Set.of(@plugins)
  has_more_time = @outcome is :never_settled(timeout_ms) and timeout_ms < study.timeout.ms()
  study.first_unknown(@plugins) is none
    and study.rules.allows(loaded)
    and @command == study.command(loaded)
    and @method == method(study)
    and not has_more_time
}

fn method(study: Study) -> Text {
  criteria = study.criteria
  times = "warmup {criteria.warmup.ms()}ms, window {criteria.window.ms()}ms"
  wobbles = "{criteria.memory_wobble_kib}K {criteria.thread_wobble} {criteria.cpu_wobble_percent}%"
  "{times}, wobbles {wobbles}{if study.detaches { ", detaches" } else { "" }}"
}

pub fn line_for(study: Study, trial: Trial) -> Text {
  entry = Entry {
    plugins: study.names(trial.loaded),
    outcome: trial.outcome,
    command: study.command(trial.loaded),
    method: method(study),
  }

  "{json.encode(entry)}\n"
}

// Makes an empty record if there's none, so that a wrong path shows before any trial is made.
pub fn create_if_missing(path: Path) { io.update(path, contents => copy contents else []) }

// Replaces the file in one step, so that a crash can't leave half a line.
pub fn add(path: Path, study: Study, trial: Trial) {
  line = line_for(study, trial)
  io.update(path, contents => {
    var lines = copy contents else []
    if lines.last() is some(last) and last != '\n' { lines.push('\n') }
    lines.extend(line)
    lines
  })
}
