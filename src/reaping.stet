// Reaps the orphans that ended well, since only that tells their exact processor time. The rest of
// the dead are left until the trial is over, so that /proc goes on showing how each one ended.
part of launcher

import ./settling

// What the family's dead have used, as exactly as Linux will say.
pub fn collect_dead(launched: Launched, family: [Task]) -> List<Dead> {
  // Only the family's own dead are reaped, and never one that a later look would take for a crash.
  claim before reap(pid) {
    any task in family {
      task.pid == pid and task.is_dead() and not launched.died_badly(task)
    }
  }

  var dead = List<Dead>()
  for task in family {
    if not task.is_dead() { continue }
    if launched.is_finished_orphan(task) and reap(task.pid) is some(used) {
      dead.push(Dead { task, used, is_collected: true })
    } else if procfs.run_time(task) is some(own) {
      dead.push(Dead { task, used: own + settling.tick * task.waited_ticks, is_collected: false })
    }
  }

  dead
}

// Returns the processor time of a dead orphan, with that of its threads and of the children that it
// waited for. It's none if the orphan can't be had yet, which leaves it for the next look.
fn reap(pid: Int) -> Duration? {
  // If Ctrl-C cut this short, dropping the orphan would kill its group with no SIGTERM first.
  tasks.uncanceled(exit_grace, () => {
    :ok(orphan) = Exec.take_adopted(pid) else return none
    _ = Exec.wait_without_reaping(orphan)
    :ok(user_micros, system_micros, _) =
      Exec.resource_usage(orphan) else fail io.error("/proc/{pid}", :busy)
    _ = exec.wait_for_end(orphan)
    some(1us * (user_micros + system_micros))
  })
}
