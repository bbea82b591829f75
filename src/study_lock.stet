// Keeps a study from being run twice at once. Two copies of an application share memory and
// compete for processors, which would spoil the figures of both.
import fnv
import io

// The study is held until the result is dropped, or this program ends in any way. Fails with :busy
// if it's held already.
pub fn hold(study: Path) -> List<io.Lock> {
  var locks = List<io.Lock>()
  if lock_file(study) is some(lock) { locks.push(lock) }

  // An editor saves by putting a new file at the study's name, so its names are locked too.
  for name in names_of(study) {
    if lock_name(name) is some(lock) { locks.push(lock) }
  }

  locks
}

// A file that this user can't write can't be locked.
fn lock_file(study: Path) -> io.Lock? {
  io.lock(study, wait: 0s) catch e {
    if e.reason is not :denied | :read_only | :not_file { fail e }
    none
  }
}

// Where the file really is, and the name that it was given by, which may be a link that an editor
// replaces. A name such as /dev/stdin stands for a different file in each run, so it's left out.
fn names_of(study: Path) -> Set<Text> {
  var names = Set<Text>()
  if real_path(study) is some(real) { names.add(real) }

  given = study.display()
  if not given.starts_with("/") {
    if real_path(".") is some(folder) { names.add("{folder}/{given}") }
  } else if not given.starts_with("/dev/") and not given.starts_with("/proc/") {
    names.add(given)
  }

  names
}

// A pipe has none.
fn real_path(path: Path) -> Text? {
  io.real_path(path) catch _ { none }
}

// The lock is on an empty folder, since any user can lock that, whoever made it. One that's left
// behind holds nobody up. If none can be made, the run goes without.
fn lock_name(name: Str) -> io.Lock? {
  folder: Path = "/tmp/plugcost-{fnv.hash_64(name)}.lock/"
  {
    io.make_folders(folder, durable: false)
    some(io.lock(folder, wait: 0s))
  } catch e {
    if e.reason is :busy { fail e }
    none
  }
}
