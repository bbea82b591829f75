// Judges which deaths in the family are crashes.
import unix { SignalKind }
import ./procfs { Task }

// `parent` is this program.
pub data Launched { pid: Int, parent: Int, detaches: Bool }

// The rule under "Trials" in NOTES.md, for a process that has ended. See wait(2) for its status.
pub spec fn Launched.died_badly(self, task: Task) -> Bool {
  (signal, code) = (task.wait_status & 0x7f, (task.wait_status >> 8) & 0xff)
  if task.pid == @pid { return not (@detaches and signal == 0 and code == 0) }
  if signal == 0 { return code != 0 and task.parent == @parent }
  SignalKind.of_number(signal) is not some(:term | :int | :hup | :pipe)
}

// Says how the family has crashed, if it has.
pub fn Launched.crash_in(self, family: [Task]) -> Text? {
  claim (result is none)
    == ((any task in family { not task.has_ended() })
      and every task in family { not (task.has_ended() and @died_badly(task)) })

  for task in family {
    if not task.has_ended() { continue }
    ending = ending_of(task.wait_status)
    if task.pid == @pid {
      if not (@detaches and ending == :exited(0)) { return "the application {ending.describe()}" }
    } else if ending.is_helper_crash(is_orphan: task.parent == @parent) {
      return "a helper {ending.describe()}"
    }
  }

  if family.all(task => task.has_ended()) { return "the application quit" }
  none
}

// Whether a dead process is a helper that was left to this program, and didn't crash.
pub fn Launched.is_finished_orphan(self, task: Task) -> Bool {
  task.parent == @parent
    and task.pid != @pid
    and not ending_of(task.wait_status).is_helper_crash(is_orphan: true)
}

type Ending = exited(code: Int) | killed(signal: Int)

fn ending_of(wait_status: Int) -> Ending {
  signal = wait_status & 0x7f
  if signal == 0 { :exited((wait_status >> 8) & 0xff) } else { :killed(signal) }
}

// Helpers come and go. An exit code is an answer for the helper's parent, if it still has one, and
// these signals are how a parent sends a helper away.
fn Ending.is_helper_crash(self, is_orphan: Bool) -> Bool {
  match self {
    :exited(code) => code != 0 and is_orphan
    :killed(signal) => SignalKind.of_number(signal) is not some(:term | :int | :hup | :pipe)
  }
}

fn Ending.describe(self) -> Text {
  match self {
    :exited(code) => "exited with {code}"
    :killed(signal) if SignalKind.of_number(signal) is some(kind) =>
      "was killed by SIG{kind.name.upper_ascii()}"
    :killed(signal) => "was killed by signal {signal}"
  }
}
