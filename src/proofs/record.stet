// What a record's bytes mean, and why a trial is read back just as it was written.
part of record

import ../rules { respects }

spec fn filled_lines(contents: [u8]) -> [[u8]] {
  contents.parts('\n').filter(line => line.trim().size > 0)
}

spec fn is_possible(outcome: Outcome) -> Bool {
  if outcome is :settled(usage) { usage.cpu_percent <= max_cpu_percent }
}

spec fn holds_entry(line: [u8], entry: Entry) -> Bool {
  is_utf8(json.unmarked(line))
    and json.means_as_saved(json.unmarked(line), entry)
    and is_possible(entry.outcome)
    and if entry.watch is some(stay) {
      (stay.late is none) == (entry.outcome is not :settled(_))
        and if stay.late is some(usage) { usage.cpu_percent <= max_cpu_percent }
    }
}

spec fn holds_entries(lines: [[u8]], entries: [Entry]) -> Bool {
  lines.size == entries.size and every at, line in lines { holds_entry(line, entries[at]) }
}

spec fn Entry.is_of(self, trial: Trial) -> Bool {
  identical(@outcome, trial.outcome)
    and every name: Text { trial.loaded.has(name) == @plugins.has(name) }
}

spec fn are_trials_of(trials: [Trial], entries: [Entry]) -> Bool {
  trials.size == entries.size and every at, entry in entries { entry.is_of(trials[at]) }
}

spec fn are_watches_of(watches: [Watch], entries: [Entry]) -> Bool {
  watches.size == entries.size and every at, entry in entries {
    identical(entry.outcome, watches[at].outcome)
      and (entry.watch is some(stay) and identical(stay.late, watches[at].late))
      and every name: Text { watches[at].loaded.has(name) == entry.plugins.has(name) }
  }
}

// The study could make this trial today, and it could end so.
spec fn could_make(study: Study, trial: Trial) -> Bool {
  respects(study.rules, trial.loaded)
    and (every name in trial.loaded { study.plugins.has(name) })
    and is_possible(trial.outcome)
    and (if trial.outcome is :never_settled(timeout_ms) { timeout_ms == study.timeout.ms() })
}

spec fn is_same(first: Trial, second: Trial) -> Bool {
  first.loaded == second.loaded and identical(first.outcome, second.outcome)
}

spec fn has_one_more(later: [Trial], earlier: [Trial], trial: Trial) -> Bool {
  later.size == earlier.size + 1
    and (every at, kept in earlier { is_same(later[at], kept) })
    and is_same(later[earlier.size], trial)
}

// Adding a trial to a record that can be read gives one that can be read. It has the earlier
// trials, and then that one, each with its plug-ins and its outcome. Nothing calls this.
pub fn added_trial_is_read_back(study: Study, contents: [u8], trial: Trial) -> ProofOnly<Bool> {
  proved require could_make(study, trial)
  claim succeeds and result

  earlier = (parse(study, contents) catch _ { return proof_only(true) }).trials
  line = line_for(study, trial)
  longer = with_line(contents, line)

  entries = read_entries(contents)
  entry = entry_for(study, trial)
  fits = entry.fits_as_trial(study)
  proof own_entry_fits(study, trial)
  prove fits and entry.is_of(trial)
  spec text = line.bytes[..line.size - 1]
  prove line == text + ['\n']
  prove holds_entry(text, entry)
  all = (copy entries) + [copy entry]
  prove holds_entries(filled_lines(longer), all)

  later = parse(study, longer).trials
  spec kept = entries.filter(other => other.fits_as_trial(study))
  prove identical(all.filter(other => other.fits_as_trial(study)), kept + [entry])
  proof same_entries_give_same_trials(earlier, later, trial, kept, entry)
  proof_only(has_one_more(later, earlier, trial))
}

proof fn same_entries_give_same_trials(
  earlier: [Trial],
  later: [Trial],
  trial: Trial,
  kept: [Entry],
  entry: Entry,
) {
  require are_trials_of(earlier, kept), are_trials_of(later, kept + [entry]), entry.is_of(trial)
  claim has_one_more(later, earlier, trial)
}

proof fn own_entry_fits(study: Study, trial: Trial) {
  require could_make(study, trial)
  claim if entry_for(study, trial) returns entry {
    entry.is_of(trial) and (if entry.fits_as_trial(study) returns fits { fits })
  }
}

proof fn one_more_line(contents: [u8], text: [u8]) {
  require not text.has('\n'), text.trim().size > 0
  claim filled_lines(contents + ['\n'] + (text + ['\n'])) == filled_lines(contents) + [text]
  claim if contents.size == 0 or contents[contents.size - 1] == '\n' {
    filled_lines(contents + (text + ['\n'])) == filled_lines(contents) + [text]
  }

  prove filled_lines([]) == []
  prove filled_lines(text + ['\n']) == [text]

  lines_join(contents, text + ['\n'])
  if contents.size > 0 and contents[contents.size - 1] == '\n' {
    start = contents[..contents.size - 1]
    prove contents == start + ['\n'] + []  // The old contents end with an empty line.
    lines_join(start, [])
    lines_join(start, text + ['\n'])

    // The new line takes that one's place.
    prove contents + (text + ['\n']) == start + ['\n'] + (text + ['\n'])
  }
}

proof fn lines_join(first: [u8], second: [u8]) {
  claim filled_lines(first + ['\n'] + second) == filled_lines(first) + filled_lines(second)
}
