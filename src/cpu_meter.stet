// Adds up a family's processor time over many looks, while helpers come and go.
//
// Linux passes a helper's time on to the parent that waits for it. If the parent ignores its
// children, that time is lost, so each helper is also remembered as it was last seen.
import ./procfs { Task }
import ./settling { tick }

// The pid and the start time.
type Id = (Int, Int)

type Seen {
  task: Task,
  parent: Id?,          // It's none if that's this program.
  waited_before: Size,  // Its `waited_ticks` when the meter was started.
}

// A parent comes before its children in `seen`, as it does in a look.
pub type Meter { seen: Map<Id, Seen> = Map(), present: Set<Id> = Set(), ticks_before: Size }

fn id_of(task: Task) -> Id { (task.pid, task.start_time) }

pub fn Meter.new(family: [Task]) -> Meter {
  var meter = Meter { ticks_before: family.sum(task => task.cpu_ticks) }
  meter.add(family)
  for _, edit seen in meter.seen { seen.waited_before = seen.task.waited_ticks }
  meter
}

pub fn Meter.add(edit self, family: [Task]) {
  for task in family {
    @seen[id_of(task)] = Seen {
      task,
      parent: family.first_where(other => other.pid == task.parent).map(other => id_of(other)),
      waited_before: @seen.get(id_of(task))?.waited_before else 0,
    }
  }

  @present = Set.of(family.map(task => id_of(task)))
}

// The time that was used between the first look and the latest.
pub fn Meter.used(self) -> Duration {
  var total = 0, of_gone_children = Map<Id, Int>()
  for seen in reverse @seen.values() {
    id = id_of(seen.task)
    passed_on = seen.task.waited_ticks - seen.waited_before
    ticks = seen.task.cpu_ticks + max((of_gone_children.get(id) else 0) - passed_on, 0)
    if seen.parent is some(parent) and not @present.has(id) {
      of_gone_children.get_or_insert(parent, 0) += ticks
    } else {
      total += ticks
    }
  }

  tick * (total - @ticks_before)
}
