import system { FakeDisk }
import ./cpu_time { TrialMeter }

// Each process leads a session, and has used 1 + 2 ticks itself, and 3 + 4 in its children.
fn stat_line(pid: Int, parent: Int, state: Str, threads: Int, flags: Int = 0) -> Text {
  "{pid} (a) S 1 (\nb) {state} {parent} 0 {pid} 0 -1 {flags} 0 0 0 0 1 2 3 4 20 0 {threads} 0 777{" 0".repeat(29)} 139\n"
}

fn machine() -> FakeDisk {
  files = [
    ("meminfo", ""),
    ("10/stat", stat_line(10, 1, "S", 1)),

    // The application, and a helper that hides its memory map.
    ("11/stat", stat_line(11, 10, "S", 4)),
    ("11/smaps_rollup", "Rss: 9000 kB\nPss_Anon: 5 kB\nPss:  1000 kB\nSwapPss: 200 kB\n"),
    ("9/stat", stat_line(9, 11, "R", 1)),
    ("9/status", "Name:\thelper\nVmRSS:\t 30 kB\nVmSwap:\t 4 kB\n"),

    // A dead helper, and one whose first thread has exited.
    ("13/stat", stat_line(13, 9, "Z", 1)),
    ("14/stat", stat_line(14, 10, "Z", 2)),
    ("14/task/14/status", "Name:\thelper\n"),
    ("14/task/15/smaps_rollup", "Pss: 50000 kB\n"),

    // Another program, and one that went while the folder was being read.
    ("20/stat", stat_line(20, 1, "T", 1)),
    ("20/smaps_rollup", "Pss: 600000 kB\n"),
    ("21/status", ""),
  ]

  var disk = FakeDisk.new()
  for (name, text) in files { disk.files["/proc/{name}"] = copy text.bytes }
  disk
}

with Fs, Disk, FileInfo, FileControl = machine()

test "a stat line is read whatever the program is named" {
  expect parse_stat(5, stat_line(5, 4, "Z", 1)) == Task {
    pid: 5,
    parent: 4,
    session: 5,
    state: 'Z',
    threads: 1,
    cpu_ticks: 10,
    waited_ticks: 7,
    start_time: 777,
    wait_status: 139,
  }

  expect parse_stat(5, "5 (a) S 4") is none
}

test "a sample adds up the whole family, and nothing else" {
  family = descendants(10, [])
  var meter = TrialMeter()
  meter.add(family, [])
  expect snapshot(family, 1s).with_cpu(meter.used())
    == Sample { at: 1s, memory_kib: 51_234, threads: 7, cpu_time: 400ms }
}

test "strangers and their children are left out" {
  strangers = descendants(10, []).filter(task => task.pid == 11)
  expect descendants(10, strangers).map(task => task.pid) == [14]
}

test "a stopped process is noticed" { expect snapshot(descendants(1, []), 1s).is_paused }

test "a process has ended once each of its threads is exiting or has taken a fatal signal" {
  (running, exiting, signaled) = (0x400040, 0x400044, 0x400640)
  flags = List.filled_by(each(1..=3), _ => each(running, exiting, signaled))
  Fs.files["/proc/31/stat"] = copy stat_line(31, 30, "S", flags.size, flags[0]).bytes
  for at, own in flags {
    Fs.files["/proc/31/task/{31 + at}/stat"] =
      copy stat_line(31 + at, 30, "S", flags.size, own).bytes
  }

  expect descendants(30, []).map(task => task.has_ended()) == [not flags.has(running)]
}

test "an impossible figure is refused" {
  expect parse_stat(5, stat_line(5, 4, "S", 1).replace(" 3 4 ", " 9223372036854775807 4 ")) is none
  expect kib_in("VmRSS:303030303030303030", "VmRSS") fails io.Error { reason: :invalid, .. }
}
