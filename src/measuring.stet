// Makes one trial or watch: samples the family until it has settled, lasted or failed.
import tasks
import unix
import ./cpu_time { TrialMeter, WatchMeter }
import ./deaths { Launched }
import ./last_window { Glance }
import ./launcher { Interrupted }
import ./outcome { Outcome }
import ./procfs { Task }
import ./rules { Combination, can_run_together, respects }
import ./settling { Criteria, Sample, Usage }
import ./study { Study }
import ./watches { Watch }

pub fn run_trial(study: Study, loaded: Combination, shows_output: Bool = false) -> Outcome {
  require study.rules.allows(loaded)
  proved require study.has_plain_needs() and respects(study.rules, loaded)

  // All that's started is the study's command for just these plug-ins. None that it names lacks one
  // that it needs, and no two exclude each other.
  claim before launcher.launch(words, _) {
    words == study.command(loaded) and can_run_together(study.rules, study.names(loaded))
  }

  // The outcome is what was seen.
  claim if succeeds { last settle returned outcome and identical(result, outcome) }

  // The next trial can't begin until a look has found all of this one's family dead.
  claim if succeeds {
    after launcher.launch(_, _) returned _ { launcher.signal_until_dead returned true }
  }

  launcher.with_family(
    study.command(loaded),
    shows_output,
    (pid, strangers) => settle(study, pid, strangers),
  )
}

pub fn run_watch(study: Study, loaded: Combination) -> Watch {
  require study.rules.allows(loaded)
  proved require study.has_plain_needs() and respects(study.rules, loaded)

  // These two are as for a trial.
  claim before launcher.launch(words, _) {
    words == study.command(loaded) and can_run_together(study.rules, study.names(loaded))
  }

  claim if succeeds {
    after launcher.launch(_, _) returned _ { launcher.signal_until_dead returned true }
  }

  // It has figures only if it settled, and then lasted.
  claim if succeeds { identical(result.loaded, loaded) }
  claim if succeeds and result.late is some(late) {
    last settle returned outcome
      and identical(result.outcome, outcome)
      and last stay(stayed_for, _, _) returned ending
      and identical(stayed_for, study)
      and ending is :lasted(usage)
      and identical(usage, late)
  }

  launcher.with_family(study.command(loaded), false, (pid, strangers) => {
    outcome = settle(study, pid, strangers)
    if outcome is not :settled(_) { return Watch { loaded, outcome } }
    match stay(study, pid, strangers) {
      :lasted(late) => Watch { loaded, outcome, late }
      :crashed(how) => Watch { loaded, outcome: :crashed(how) }
    }
  })
}

fn settle(study: Study, pid: Int, strangers: [Task]) -> Outcome {
  // A trial has crashed exactly when the last look for a crash found one.
  claim if succeeds {
    last Launched.crash_in(_, _) returned found and (result is :crashed(_)) == (found is not none)
  }

  // It has settled only if the last samples did, and with their figures.
  claim if succeeds and result is :settled(usage) {
    last Criteria.settled_usage(criteria, _) returned found
      and identical(criteria, study.criteria)
      and identical(found, some(usage))
  }

  // What's judged is each sample that was taken, up to the latest.
  claim before Criteria.settled_usage(_, samples) {
    procfs.snapshot.calls.size == samples.size
      and last procfs.snapshot(_, _) returned snapshot
      and last TrialMeter.used(_) returned used
      and identical(samples.last(), some(snapshot.with_cpu(used)))
  }

  // No sample is judged until a later look at the family has found no crash.
  claim before Criteria.settled_usage(_, _) {
    after procfs.snapshot(_, _) returned _ { procfs.descendants called }
  }

  claim before Criteria.settled_usage(_, _) {
    last procfs.descendants(_, _) returned family
      and last Launched.crash_in(launched, seen) returned none
      and identical(seen, family)
      and launched.detaches == study.detaches
  }

  // It's given up on only once its time has run out.
  claim if succeeds and result is :never_settled(timeout_ms) {
    timeout_ms == study.timeout.ms()
      and last procfs.snapshot(_, at) returned _
      and at >= study.timeout
  }

  // However late the samples come, a family that's steady for the last window before its timeout,
  // and stays so, is never given up on. The window that failed began no earlier than that one.
  claim if succeeds and result is :never_settled(_) {
    last Criteria.settled_usage(_, samples) returned none
      and samples.size >= 21
      and samples[samples.size - 21].at >= study.timeout - study.criteria.window
  }

  started = Clock.monotonic()
  launched = Launched { pid, parent: Process.pid(), detaches: study.detaches }
  var samples = List<Sample>(), meter = TrialMeter()
  var family = procfs.descendants(launched.parent, strangers)
  loop {
    invariant procfs.snapshot.calls.size == samples.size

    meter.add(family, launcher.collect_dead(launched, family))
    snapshot = procfs.snapshot(family, Clock.monotonic() - started)
    samples.push(snapshot.with_cpu(meter.used()))

    // This look comes after the sample, so a family that died while it was read isn't measured.
    if launched.crash_in(procfs.descendants(launched.parent, strangers)) is some(how) {
      return :crashed(how)
    }

    if study.criteria.settled_usage(samples) is some(usage) { return :settled(usage) }
    if study.criteria.has_run_out(samples, study.timeout) {
      return :never_settled(study.timeout.ms())
    }

    if tasks.sleep(study.criteria.interval()) is not :woke { fail Interrupted {} }
    family = procfs.descendants(launched.parent, strangers)
  }
}

type StayEnding = lasted(late: Usage) | crashed(how: Text)

// Follows a family that has just settled, for the study's watch time.
fn stay(study: Study, pid: Int, strangers: [Task]) -> StayEnding {
  // It has lasted only if it was sampled after all of that time, and a later look found no crash.
  claim if succeeds and result is :lasted(_) {
    last procfs.snapshot(_, at) returned _ and at >= study.watch_time
  }

  claim if succeeds and result is :lasted(_) {
    after procfs.snapshot(_, _) returned _ { procfs.descendants called }
  }

  claim if succeeds and result is :lasted(_) {
    last procfs.descendants(_, _) returned family
      and last Launched.crash_in(launched, seen) returned none
      and identical(seen, family)
      and launched.detaches == study.detaches
  }

  launched = Launched { pid, parent: Process.pid(), detaches: study.detaches }
  var earlier = procfs.descendants(launched.parent, strangers)
  started = Clock.monotonic()
  var meter = WatchMeter(earlier, launcher.collect_dead(launched, earlier)), window = List<Glance>()
  loop {
    invariant every glance in window {
      glance.sample.at >= study.watch_time - study.criteria.window
    }

    if tasks.sleep(study.criteria.interval()) is not :woke { fail Interrupted {} }
    family = procfs.descendants(launched.parent, strangers)
    at = Clock.monotonic() - started
    meter.add(family, launcher.collect_dead(launched, family))
    snapshot = procfs.snapshot(family, at)
    later = procfs.descendants(launched.parent, strangers)
    if launched.crash_in(later) is some(how) { return :crashed(how) }

    // A stopped process does no work and gains nothing, so it would look cheap.
    if snapshot.is_paused { return :crashed("a process was stopped by a signal") }

    if at >= study.watch_time - study.criteria.window {
      window.push(Glance {
        sample: snapshot.with_cpu(meter.used()),
        is_blurred: has_changed(earlier, family) or has_changed(family, later),
      })

      // If this program was held up, the last window begins late, and so ends late too.
      if at - window[0].sample.at >= study.criteria.window {
        return :lasted(last_window.late_usage(window))
      }
    }

    earlier = later
  }
}

// Whether a process has started or ended between two looks, or is still ending.
fn has_changed(earlier: [Task], later: [Task]) -> Bool {
  living_pids(earlier) != living_pids(later)
    or later.any(task => task.is_ending and not task.is_dead())
}

fn living_pids(family: [Task]) -> Set<Int> {
  Set.of(family.filter(task => not task.is_dead()).map(task => task.pid))
}
