const launched = Launched { pid: 11, parent: 10, detaches: false }
const detaching = Launched { pid: 11, parent: 10, detaches: true }

pub fn alive(pid: Int, parent: Int) -> Task {
  Task {
    pid,
    parent,
    session: 11,
    state: 'S',
    threads: 1,
    cpu_ticks: 0,
    start_time: 0,
    wait_status: 0,
  }
}

pub fn dead(pid: Int, parent: Int, wait_status: Int) -> Task {
  Task { ..alive(pid, parent), state: 'Z', wait_status }
}

test "an application that ends has crashed, even if its helpers live on" {
  expect launched.crash_in([dead(11, 10, 0), alive(12, 10)]) == "the application exited with 0"
  expect launched.crash_in([dead(11, 10, 139), alive(12, 10)])
    == "the application was killed by SIGSEGV"
}

test "a launcher that detaches may exit, but only cleanly, and only if something stays" {
  expect detaching.crash_in([dead(11, 10, 0), alive(12, 10)]) is none
  expect detaching.crash_in([dead(11, 10, 3 << 8), alive(12, 10)])
    == "the application exited with 3"
  expect detaching.crash_in([dead(11, 10, 0), dead(12, 10, 0)]) == "the application quit"
}

test "a helper may finish or be sent away, but not die" {
  expect launched.crash_in([alive(11, 10), dead(12, 10, 0), dead(13, 11, 15), dead(14, 11, 1 << 8)])
    is none
  expect launched.crash_in([alive(11, 10), dead(12, 11, 9)]) == "a helper was killed by SIGKILL"
  expect launched.crash_in([alive(11, 10), dead(12, 10, 1 << 8)]) == "a helper exited with 1"
}
