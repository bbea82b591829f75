// Runs one trial or watch: launches the application, follows its family, and stops all of it.
//
// This program adopts orphans, so the family is just its own descendants, even those that have
// detached themselves. It reaps only the orphans that ended well, and keeps count of their
// processor time. The rest are left until the trial is over, so /proc goes on showing how each one
// ended.
import exec
import io
import tasks
import unix { SignalKind }
import ./cpu_meter { Meter }
import ./dead_helpers { Dead, DeadHelpers }
import ./last_window { Glance }
import ./outcome { Outcome }
import ./procfs { Task }
import ./rules { Combination, can_run_together, respects }
import ./settling { Criteria, Sample, Usage }
import ./study { Study }
import ./watches { Watch }

// Something kept the trial from being made, so it says nothing about the plug-ins.
pub data CannotRun { reason: Text }

pub data Interrupted {}

// How long the family has to exit after SIGTERM, and then after SIGKILL.
const exit_grace = 2s
const kill_grace = 10s

pub fn run_trial(study: Study, loaded: Combination, shows_output: Bool = false) -> Outcome {
  require study.rules.allows(loaded)
  proved require study.has_plain_needs() and respects(study.rules, loaded)

  // All that's started is the study's command for just these plug-ins. None that it names lacks one
  // that it needs, and no two exclude each other.
  claim before launch(words, _) {
    words == study.command(loaded) and can_run_together(study.rules, study.names(loaded))
  }

  // The outcome is what was seen.
  claim if succeeds { last settle returned outcome and identical(result, outcome) }

  // The next trial can't begin until a look has found all of this one's family dead.
  claim if succeeds {
    after launch(_, _) returned _ { signal_until_dead returned true }
  }

  with_family(
    study.command(loaded),
    shows_output,
    (child, strangers) => settle(study, child, strangers),
  )
}

pub fn run_watch(study: Study, loaded: Combination) -> Watch {
  require study.rules.allows(loaded)
  proved require study.has_plain_needs() and respects(study.rules, loaded)

  // These two are as for a trial.
  claim before launch(words, _) {
    words == study.command(loaded) and can_run_together(study.rules, study.names(loaded))
  }

  claim if succeeds {
    after launch(_, _) returned _ { signal_until_dead returned true }
  }

  // It has figures only if it settled, and then lasted.
  claim if succeeds { identical(result.loaded, loaded) }
  claim if succeeds and result.late is some(late) {
    last settle returned outcome
      and identical(result.outcome, outcome)
      and last stay(stayed_for, _, _) returned ending
      and identical(stayed_for, study)
      and ending is :lasted(usage)
      and identical(usage, late)
  }

  with_family(study.command(loaded), false, (child, strangers) => {
    outcome = settle(study, child, strangers)
    if outcome is not :settled(_) { return Watch { loaded, outcome } }
    match stay(study, child, strangers) {
      :lasted(late) => Watch { loaded, outcome, late }
      :crashed(how) => Watch { loaded, outcome: :crashed(how) }
    }
  })
}

// Launches the command, and stops its whole family once `follow` has ended in any way.
fn with_family<T: Owned>(
  command: [Text],
  shows_output: Bool,
  follow: fn(exec.Child, [Task]) -> T fails Interrupted | io.Error,
) -> T {
  if Exec.adopt_orphans() is :failed(cause) {
    fail CannotRun { reason: "the application's helpers can't be followed: {cause}" }
  }

  // A shell can leave us children of its own, as with `plugcost > >(tee log)`.
  strangers = procfs.descendants(Process.pid(), [])
  child = launch(command, shows_output)
  outcome = follow(child, strangers) catch e {
    stop_family(child, strangers)
    fail e
  }

  stop_family(child, strangers)
  outcome
}

fn launch(words: [Text], shows_output: Bool) -> exec.Child {
  claim before exec.start(command, _) { identical(command, exec.any_program(words[0], words[1..])) }

  // In a session of its own, it's out of reach of the terminal's Ctrl-C and Ctrl-Z.
  options = exec.Start {
    output: if shows_output { :inherit } else { :discard },
    error: if shows_output { :inherit } else { :discard },
    group: :new_session,
  }

  match exec.start(exec.any_program(words[0], words[1..]), options) {
    :started(child) => child
    :not_runnable => fail CannotRun { reason: "{words[0]} isn't a program" }
    :failed(cause) => fail CannotRun { reason: "{words[0]} can't be started: {cause}" }
  }
}

fn settle(study: Study, child: exec.Child, strangers: [Task]) -> Outcome {
  // A trial has crashed exactly when the last look for a crash found one.
  claim if succeeds {
    last Launched.crash_in(_, _) returned found and (result is :crashed(_)) == (found is not none)
  }

  // It has settled only if the last samples did, and with their figures.
  claim if succeeds and result is :settled(usage) {
    last Criteria.settled_usage(criteria, _) returned found
      and identical(criteria, study.criteria)
      and identical(found, some(usage))
  }

  // What's judged is each sample that was taken, up to the latest.
  claim before Criteria.settled_usage(_, samples) {
    procfs.sample.calls.size == samples.size
      and last procfs.sample(_, _, _) returned sample
      and identical(samples.last(), some(sample))
  }

  // No sample is judged until a later look at the family has found no crash.
  claim before Criteria.settled_usage(_, _) {
    after procfs.sample(_, _, _) returned _ { procfs.descendants called }
  }

  claim before Criteria.settled_usage(_, _) {
    last procfs.descendants(_, _) returned family
      and last Launched.crash_in(launched, seen) returned none
      and identical(seen, family)
      and launched.detaches == study.detaches
  }

  // It's given up on only once its time has run out.
  claim if succeeds and result is :never_settled(timeout_ms) {
    timeout_ms == study.timeout.ms()
      and last procfs.sample(_, at, _) returned _
      and at >= study.timeout
  }

  // However late the samples come, a family that's steady for the last window before its timeout,
  // and stays so, is never given up on. The window that failed began no earlier than that one.
  claim if succeeds and result is :never_settled(_) {
    last Criteria.settled_usage(_, samples) returned none
      and samples.size >= 21
      and samples[samples.size - 21].at >= study.timeout - study.criteria.window
  }

  started = Clock.monotonic()
  launched = Launched { pid: Exec.pid(child), parent: Process.pid(), detaches: study.detaches }
  var samples = List<Sample>(), dead = DeadHelpers()
  var family = procfs.descendants(launched.parent, strangers)
  loop {
    invariant procfs.sample.calls.size == samples.size

    dead.add(family, launched.collect_dead(family))
    sample = procfs.sample(family, Clock.monotonic() - started, dead.beyond_look())
    samples.push(sample)

    // This look comes after the sample, so a family that died while it was read isn't measured.
    if launched.crash_in(procfs.descendants(launched.parent, strangers)) is some(how) {
      return :crashed(how)
    }

    if study.criteria.settled_usage(samples) is some(usage) { return :settled(usage) }
    if study.criteria.has_run_out(samples, study.timeout) {
      return :never_settled(study.timeout.ms())
    }

    if tasks.sleep(study.criteria.interval()) is not :woke { fail Interrupted {} }
    family = procfs.descendants(launched.parent, strangers)
  }
}

type Stay = lasted(late: Usage) | crashed(how: Text)

// Follows a family that has just settled, for the study's watch time.
fn stay(study: Study, child: exec.Child, strangers: [Task]) -> Stay {
  // It has lasted only if it was sampled after all of that time, and a later look found no crash.
  claim if succeeds and result is :lasted(_) {
    last procfs.sample(_, at, _) returned _ and at >= study.watch_time
  }

  claim if succeeds and result is :lasted(_) {
    after procfs.sample(_, _, _) returned _ { procfs.descendants called }
  }

  claim if succeeds and result is :lasted(_) {
    last procfs.descendants(_, _) returned family
      and last Launched.crash_in(launched, seen) returned none
      and identical(seen, family)
      and launched.detaches == study.detaches
  }

  launched = Launched { pid: Exec.pid(child), parent: Process.pid(), detaches: study.detaches }
  var earlier = procfs.descendants(launched.parent, strangers)
  var meter = Meter(earlier), dead = DeadHelpers(), window = List<Glance>()
  started = Clock.monotonic()
  dead.add(earlier, launched.collect_dead(earlier))
  unshown_before = dead.unshown
  loop {
    invariant every glance in window {
      glance.sample.at >= study.watch_time - study.criteria.window
    }

    if tasks.sleep(study.criteria.interval()) is not :woke { fail Interrupted {} }
    family = procfs.descendants(launched.parent, strangers)
    meter.add(family)
    at = Clock.monotonic() - started
    dead.add(family, launched.collect_dead(family))
    sample = procfs.sample(family, at)
    later = procfs.descendants(launched.parent, strangers)
    if launched.crash_in(later) is some(how) { return :crashed(how) }

    // A stopped process does no work and gains nothing, so it would look cheap.
    if sample.is_paused { return :crashed("a process was stopped by a signal") }

    if at >= study.watch_time - study.criteria.window {
      // The meter remembers the ticks of those that have gone. Rounding can leave an idle family
      // just short of where it began.
      cpu_time = max(meter.used() + dead.unshown - unshown_before, 0s)
      window.push(Glance {
        sample: Sample { ..sample, at, cpu_time },
        is_blurred: has_changed(earlier, family) or has_changed(family, later),
      })

      // If this program was held up, the last window begins late, and so ends late too.
      if at - window[0].sample.at >= study.criteria.window {
        return :lasted(last_window.late_usage(window))
      }
    }

    earlier = later
  }
}

// Whether a process has started or ended between two looks, or is still ending.
fn has_changed(earlier: [Task], later: [Task]) -> Bool {
  living_pids(earlier) != living_pids(later)
    or later.any(task => task.is_ending and not task.is_dead())
}

fn living_pids(family: [Task]) -> Set<Int> {
  Set.of(family.filter(task => not task.is_dead()).map(task => task.pid))
}

type Launched { pid: Int, parent: Int, detaches: Bool }

// The rule in NOTES.md, for a process that has ended. See wait(2) for its status.
spec fn Launched.died_badly(self, task: Task) -> Bool {
  (signal, code) = (task.wait_status & 0x7f, (task.wait_status >> 8) & 0xff)
  if task.pid == @pid { return not (@detaches and signal == 0 and code == 0) }
  if signal == 0 { return code != 0 and task.parent == @parent }
  SignalKind.of_number(signal) is not some(:term | :int | :hup | :pipe)
}

// Says how the family has crashed, if it has.
fn Launched.crash_in(self, family: [Task]) -> Text? {
  claim (result is none)
    == ((any task in family { not task.has_ended() })
      and every task in family { not (task.has_ended() and @died_badly(task)) })

  for task in family {
    if not task.has_ended() { continue }
    ending = ending_of(task.wait_status)
    if task.pid == @pid {
      if not (@detaches and ending == :exited(0)) { return "the application {ending.describe()}" }
    } else if ending.is_helper_crash(is_orphan: task.parent == @parent) {
      return "a helper {ending.describe()}"
    }
  }

  if family.all(task => task.has_ended()) { return "the application quit" }
  none
}

// What the family's dead have used, as exactly as Linux will say.
fn Launched.collect_dead(self, family: [Task]) -> List<Dead> {
  // Only the family's own dead are reaped, and never one that a later look would take for a crash.
  claim before reap(pid) {
    any task in family { task.pid == pid and task.is_dead() and not @died_badly(task) }
  }

  var dead = List<Dead>()
  for task in family {
    if not task.is_dead() { continue }
    is_orphan = task.parent == @parent and task.pid != @pid
    if is_orphan
        and not ending_of(task.wait_status).is_helper_crash(is_orphan)
        and reap(task.pid) is some(used) {
      dead.push(Dead { task, used, is_collected: true })
    } else if procfs.run_time(task) is some(own) {
      dead.push(Dead { task, used: own + settling.tick * task.waited_ticks, is_collected: false })
    }
  }

  dead
}

// Returns the processor time of a dead orphan, with that of its threads and of the children that it
// waited for. It's none if the orphan can't be had yet, which leaves it for the next look.
fn reap(pid: Int) -> Duration? {
  // If Ctrl-C cut this short, dropping the orphan would kill its group with no SIGTERM first.
  tasks.uncanceled(exit_grace, () => {
    :ok(orphan) = Exec.take_adopted(pid) else return none
    _ = Exec.wait_without_reaping(orphan)
    :ok(user_micros, system_micros, _) =
      Exec.resource_usage(orphan) else fail io.error("/proc/{pid}", :busy)
    _ = exec.wait_for_end(orphan)
    some(1us * (user_micros + system_micros))
  })
}

type Ending = exited(code: Int) | killed(signal: Int)

fn ending_of(wait_status: Int) -> Ending {
  signal = wait_status & 0x7f
  if signal == 0 { :exited((wait_status >> 8) & 0xff) } else { :killed(signal) }
}

// Helpers come and go. An exit code is an answer for the helper's parent, if it still has one, and
// these signals are how a parent sends a helper away.
fn Ending.is_helper_crash(self, is_orphan: Bool) -> Bool {
  match self {
    :exited(code) => code != 0 and is_orphan
    :killed(signal) => SignalKind.of_number(signal) is not some(:term | :int | :hup | :pipe)
  }
}

fn Ending.describe(self) -> Text {
  match self {
    :exited(code) => "exited with {code}"
    :killed(signal) if SignalKind.of_number(signal) is some(kind) =>
      "was killed by SIG{kind.name.upper_ascii()}"
    :killed(signal) => "was killed by signal {signal}"
  }
}

// Returns only once the whole family has gone, even if the run was interrupted.
fn stop_family(child: exec.Child, strangers: [Task]) {
  tasks.uncanceled(forever, () => {
    if not signal_until_dead(:term, exit_grace, strangers)
        and not signal_until_dead(:kill, kill_grace, strangers) {
      fail CannotRun { reason: "some of the application's processes can't be stopped" }
    }

    _ = exec.wait_for_end(child)
    while Exec.reap() is :exited(_, _) | :killed(_, _) {}
  })
}

// Signals each process once, including those that appear meanwhile. Returns false if any is still
// alive after the grace period.
fn signal_until_dead(signal: SignalKind, grace: Duration, strangers: [Task]) -> Bool {
  // A signal goes only to a process that the last look found in the family.
  claim before ProcessControl.signal_exact(pid, start_time, _) {
    last procfs.descendants(_, spared) returned family
      and spared == strangers
      and any task in family { task.pid == pid and task.start_time == start_time }
  }

  claim if succeeds and result {
    last procfs.descendants(_, _) returned family and every task in family { task.is_dead() }
  }

  deadline = Clock.monotonic() + grace
  var signaled = List<Task>(), last_look: List<Task>? = none
  loop {
    family = procfs.descendants(Process.pid(), strangers)
    living = family.filter(task => not task.is_dead())

    // One look can miss the child of a process that forks and exits while /proc is being read.
    if living.is_empty() and last_look == family { return true }
    if Clock.monotonic() >= deadline { return false }
    for task in living {
      if signaled.any(other => task.is_same_as(other)) { continue }
      _ = ProcessControl.signal_exact(task.pid, task.start_time, signal)  // The next look tells.
      signaled.push(task)
    }

    last_look = family
    _ = tasks.sleep(10ms)
  }
}
