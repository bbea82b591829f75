// Reads processes and their usage from /proc. See proc(5) for the formats.
import io
import unix
import ./settling { Sample }

pub data Task {
  pid: Int,
  parent: Int,
  session: Int,
  state: u8,
  threads: Size,
  cpu_ticks: Size,          // Its own, and those of the children that it has waited for.
  waited_ticks: Size = 0,   // Just those children's.
  start_time: Int,          // With the pid, this names one process, even after the pid is reused.
  wait_status: Int,         // How it ended, once it has.
  is_ending: Bool = false,  // It will never run again, though it may take long to die.
}

// A process whose first thread has exited shows as a zombie too, while its others run on.
pub fn Task.is_dead(self) -> Bool { @state is 'Z' | 'X' and @threads <= 1 }

// One that's dumping its core, or is slow to free what it held, looks alive and steady meanwhile.
pub fn Task.has_ended(self) -> Bool { @is_dead() or @is_ending }

pub fn Task.is_same_as(self, other: Task) -> Bool {
  @pid == other.pid and @start_time == other.start_time
}

// A count of KiB, ticks or threads. No real process comes near this, and a family's sum fits.
type Amount = Int where 0 <= it <= 1 << 40

// A thread has one of these once it has begun to exit, or has taken a fatal signal. They're Linux's
// PF_EXITING and PF_SIGNALED.
const ending_flags = 0x4 | 0x400

// The second field is the program's name in parentheses, which may hold any bytes, even ") ".
fn parse_stat(pid: Int, line: [u8]) -> Task? {
  (_, after_name) = line.cut_last(')')
  fields = (try after_name).words().list()
  var cpu_ticks = 0, waited_ticks = 0
  for number in 14..=17 {
    ticks = try Amount.of(try field(fields, number))
    cpu_ticks += ticks
    if number >= 16 { waited_ticks += ticks }
  }

  Task {
    pid,
    parent: try field(fields, 4),
    session: try field(fields, 6),
    state: try (try fields.first()).first(),
    threads: try Amount.of(try field(fields, 20)),
    cpu_ticks,
    waited_ticks,
    start_time: try field(fields, 22),
    wait_status: try field(fields, 52),
    is_ending: (try field(fields, 9)) & ending_flags != 0,
  }
}

// Takes the field's number in proc(5), where the state is the third.
fn field(fields: [[u8]], number: Int) -> Int? { (try fields.get(number - 3)).to_int() }

// Returns none if the process has gone, or if this user may not see that file.
fn read_if_visible(path: Path) -> List<u8>? {
  io.read(path) catch e {
    if not is_out_of_sight(e) { fail e }
    none
  }
}

const no_such_process = 3  // ESRCH, from a process that exits between the open and the read.

fn is_out_of_sight(error: io.Error) -> Bool {
  error.reason is :missing | :denied or FileInfo.take_cause(error.reason)?.number == no_such_process
}

fn all_processes() -> List<Task> {
  var processes = List<Task>()
  for name in io.list_names("/proc") {
    pid = name.to_int() else continue
    process = read_stat(pid, "/proc/{pid}") else continue

    // A process's flags are only those of its first thread.
    is_ending = process.is_ending and (process.threads <= 1 or is_each_thread_ending(pid))
    processes.push(Task { ..process, is_ending })
  }

  processes
}

fn read_stat(pid: Int, folder: Path) -> Task? {
  line = try read_if_visible("{folder}/stat")
  parse_stat(pid, line) else fail io.error("{folder}/stat", :invalid)
}

fn threads_of(pid: Int) -> List<Int> {
  names = io.list_names("/proc/{pid}/task") catch e {
    if not is_out_of_sight(e) { fail e }
    []
  }

  names.filter_map(name => name.to_int())
}

// If threads come or go while they're read, it's left for the next look to tell.
fn is_each_thread_ending(pid: Int) -> Bool {
  threads = threads_of(pid)
  for thread in threads {
    stat = read_stat(pid, "/proc/{pid}/task/{thread}") else return false
    if not stat.is_ending or stat.threads != threads.size { return false }
  }

  not threads.is_empty()
}

// Every process below `ancestor`, apart from the strangers and those below them. An orphan of
// theirs is no longer below them, but is known by its session.
pub fn descendants(ancestor: Int, strangers: [Task]) -> List<Task> {
  claim if succeeds {
    every task in result {
      every other in strangers {
        not (task.pid == other.pid and task.start_time == other.start_time)
          and task.session != other.session
      }
    }
  }

  below(
    ancestor,
    all_processes().filter(
      task => not strangers.any(other => task.is_same_as(other) or task.session == other.session)
    ),
  )
}

spec fn is_in_line(pid: Int, ancestor: Int, found: [Task]) -> Bool {
  pid == ancestor or any task in found { task.pid == pid }
}

fn below(ancestor: Int, processes: [Task]) -> List<Task> {
  // No child of the ancestor or of one that's found is left out.
  claim every task in processes {
    if task.pid != ancestor and is_in_line(task.parent, ancestor, result) { result.has(task) }
  }

  // Each one that's found comes after its parent, so its line leads back to the ancestor.
  claim every at, task in result {
    processes.has(task) and task.pid != ancestor and is_in_line(task.parent, ancestor, result[..at])
  }

  var found = List<Task>(), parents: List<Int> = [ancestor]
  loop {
    invariant every pid in parents { is_in_line(pid, ancestor, found) }

    parent = parents.pop() else return found
    for done, task in processes {
      invariant is_in_line(parent, ancestor, found)
        and every pid in parents { is_in_line(pid, ancestor, found) }

      invariant every at, other in processes {
        if other.pid != ancestor and is_in_line(other.parent, ancestor, found) {
          found.has(other) or parents.has(other.parent) or (other.parent == parent and at >= done)
        }
      }

      if task.parent == parent and task.pid != ancestor {
        found.push(task)
        parents.push(task.pid)
      }
    }
  }
}

// Whether this program ignores SIGINT, which is the second lowest bit of a mask in hexadecimal.
pub fn is_ctrl_c_ignored() -> Bool {
  status = read_if_visible("/proc/self/status") else return false  // A trial will report that.
  digit = status.split('\n').first_where(line => line.starts_with("SigIgn:"))?.last()?.to_digit(16)
    else fail io.error("/proc/self/status", :invalid)
  digit & 2 != 0
}

// Reads a line such as "Pss:   785 kB". Returns none if there's no such line.
fn kib_in(text: [u8], label: Str) -> Amount? {
  for line in text.split('\n') {
    (name, some(value)) = line.cut(':') else continue
    if name != label.bytes { continue }
    if value.words().first()?.to_int() is some(number) and Amount.of(number) is some(kib) {
      return kib
    }

    fail io.error("/proc", :invalid)
  }

  none
}

// Counts the proportional set size, in which a page that several processes share is split among
// them, so that a family's total has it once. Memory that's swapped out counts too. A process that
// hides those figures, as a set-id one does, is counted by its resident size, which is no smaller.
fn memory_kib_in(folder: Path) -> Int? {
  if read_if_visible("{folder}/smaps_rollup") is some(rollup)
      and kib_in(rollup, "Pss") is some(kib) {
    return kib + (kib_in(rollup, "SwapPss") else 0)
  }

  status = try read_if_visible("{folder}/status")
  (try kib_in(status, "VmRSS")) + (kib_in(status, "VmSwap") else 0)
}

fn memory_kib(task: Task) -> Int {
  if memory_kib_in("/proc/{task.pid}") is some(kib) { return kib }

  // Once its first thread has exited, only the others show a process's memory.
  for thread in threads_of(task.pid) {
    if memory_kib_in("/proc/{task.pid}/task/{thread}") is some(kib) { return kib }
  }

  0  // It has just exited.
}

// How long a process's first thread has run, unrounded. It's none if the process has gone, or if
// this Linux doesn't keep count.
pub fn run_time(task: Task) -> Duration? {
  line = try read_if_visible("/proc/{task.pid}/schedstat")
  nanoseconds =
    line.words().first()?.to_int() else fail io.error("/proc/{task.pid}/schedstat", :invalid)
  1us * (nanoseconds / 1000)
}

// All of a sample but its processor time, which takes more than one look. See cpu_time.stet.
pub data Snapshot { at: Duration, memory_kib: Size, threads: Size, is_paused: Bool }

pub fn Snapshot.with_cpu(self, cpu_time: Duration) -> Sample {
  Sample { at: @at, memory_kib: @memory_kib, threads: @threads, cpu_time, is_paused: @is_paused }
}

pub fn snapshot(family: [Task], at: Duration) -> Snapshot {
  living = family.filter(task => not task.is_dead())
  var total_kib = 0
  for task in living { total_kib += memory_kib(task) }
  Snapshot {
    at,
    memory_kib: total_kib,
    threads: living.sum(task => task.threads),
    is_paused: living.any(task => task.state is 'T' | 't'),
  }
}
