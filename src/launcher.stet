// Launches the application, and sees that none of its family outlives the trial or watch.
//
// This program adopts orphans, so the family is just its own descendants, even those that have
// detached themselves. This is the only module that may start, reap or signal a process.
part reaping, stopping

import exec
import io
import tasks
import unix { SignalKind }
import ./cpu_time { Dead }
import ./deaths { Launched }
import ./procfs { Task }

// Something kept the trial from being made, so it says nothing about the plug-ins.
pub data CannotRun { reason: Text }

pub data Interrupted {}

// Launches the command, and stops its whole family once `follow` has ended in any way. That gets
// the command's pid, and the processes that were here before it, which are no part of the family.
pub fn with_family<T: Owned>(
  command: [Text],
  shows_output: Bool,
  follow: fn(Int, [Task]) -> T fails Interrupted | io.Error,
) -> T {
  if Exec.adopt_orphans() is :failed(cause) {
    fail CannotRun { reason: "the application's helpers can't be followed: {cause}" }
  }

  // A shell can leave us children of its own, as with `plugcost > >(tee log)`.
  strangers = procfs.descendants(Process.pid(), [])
  child = launch(command, shows_output)
  outcome = follow(Exec.pid(child), strangers) catch e {
    stop_family(child, strangers)
    fail e
  }

  stop_family(child, strangers)
  outcome
}

fn launch(words: [Text], shows_output: Bool) -> exec.Child {
  claim before exec.start(command, _) { identical(command, exec.any_program(words[0], words[1..])) }

  // In a session of its own, it's out of reach of the terminal's Ctrl-C and Ctrl-Z.
  options = exec.Start {
    output: if shows_output { :inherit } else { :discard },
    error: if shows_output { :inherit } else { :discard },
    group: :new_session,
  }

  match exec.start(exec.any_program(words[0], words[1..]), options) {
    :started(child) => child
    :not_runnable => fail CannotRun { reason: "{words[0]} isn't a program" }
    :failed(cause) => fail CannotRun { reason: "{words[0]} can't be started: {cause}" }
  }
}
