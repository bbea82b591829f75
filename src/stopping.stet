// Stops the whole family, first by asking and then by force.
part of launcher

// How long the family has to exit after SIGTERM, and then after SIGKILL.
const exit_grace = 2s
const kill_grace = 10s

// Returns only once the whole family has gone, even if the run was interrupted.
fn stop_family(child: exec.Child, strangers: [Task]) {
  tasks.uncanceled(forever, () => {
    if not signal_until_dead(:term, exit_grace, strangers)
        and not signal_until_dead(:kill, kill_grace, strangers) {
      fail CannotRun { reason: "some of the application's processes can't be stopped" }
    }

    _ = exec.wait_for_end(child)
    while Exec.reap() is :exited(_, _) | :killed(_, _) {}
  })
}

// Signals each process once, including those that appear meanwhile. Returns false if any is still
// alive after the grace period.
fn signal_until_dead(signal: SignalKind, grace: Duration, strangers: [Task]) -> Bool {
  // A signal goes only to a process that the last look found in the family.
  claim before ProcessControl.signal_exact(pid, start_time, _) {
    last procfs.descendants(_, spared) returned family
      and spared == strangers
      and any task in family { task.pid == pid and task.start_time == start_time }
  }

  claim if succeeds and result {
    last procfs.descendants(_, _) returned family and every task in family { task.is_dead() }
  }

  deadline = Clock.monotonic() + grace
  var signaled = List<Task>(), last_look: List<Task>? = none
  loop {
    family = procfs.descendants(Process.pid(), strangers)
    living = family.filter(task => not task.is_dead())

    // One look can miss the child of a process that forks and exits while /proc is being read.
    if living.is_empty() and last_look == family { return true }
    if Clock.monotonic() >= deadline { return false }
    for task in living {
      if signaled.any(other => task.is_same_as(other)) { continue }
      _ = ProcessControl.signal_exact(task.pid, task.start_time, signal)  // The next look tells.
      signaled.push(task)
    }

    last_look = family
    _ = tasks.sleep(10ms)
  }
}
