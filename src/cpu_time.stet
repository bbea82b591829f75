// Adds up a family's processor time, while helpers come and go.
//
// A look at /proc shows whole ticks for each process that's still there, with those of the children
// that it has waited for. That leaves out three things:
// 1. The ticks of orphans that this program has collected.
// 2. What's rounded off a dead helper, so that one which worked for 7 ms shows nothing. That's lost
//    only if no parent collects it, since Linux adds up a parent's children before rounding.
// 3. The ticks of a helper whose parent ignores its children, which Linux throws away.
//
// A trial counts the first two. The third makes its total fall, which keeps that window from
// settling. A watch can't wait for a better window, so it remembers each helper as last seen.
//
// No work counts twice. Each meter counts whole ticks in its own way, and a watch takes from the
// trial's meter only what was rounded off, which is in no process's ticks.
import ./procfs { Task }
import ./settling { tick }

// `used` is exact. One that this program has collected is in no later look.
pub data Dead { task: Task, used: Duration, is_collected: Bool }

fn ticks_of(family: [Task]) -> Int { family.sum(task => task.cpu_ticks) }

pub type TrialMeter {
  ticks: Size = 0,            // Those in the latest look, and those of orphans collected before it.
  collected_ticks: Size = 0,  // These include the orphans that were collected just after it.
  rounded_off: Duration = 0s,
  rounded_off_collected: Duration = 0s,
}

pub fn TrialMeter.new() -> TrialMeter { TrialMeter {} }

// Takes a look at the family, and the dead among them.
pub fn TrialMeter.add(edit self, family: [Task], dead: [Dead]) {
  ticks_before = replace(edit @ticks, @collected_ticks + ticks_of(family))
  var of_uncollected = 0s
  for helper in dead {
    rounded_off = max(helper.used - tick * helper.task.cpu_ticks, 0s)
    if helper.is_collected {
      @collected_ticks += helper.task.cpu_ticks
      @rounded_off_collected += rounded_off
    } else {
      of_uncollected += rounded_off
    }
  }

  // A parent that collects a helper late may show its time later still. It's kept here until then,
  // or the family's total would fall, and it could never settle.
  newly_shown = tick * max(@ticks - ticks_before, 0)
  @rounded_off = max(@rounded_off_collected + of_uncollected, @rounded_off - newly_shown)
}

// What the family has used since its launch.
pub fn TrialMeter.used(self) -> Duration { tick * @ticks + @rounded_off }

pub type WatchMeter { sightings: Sightings, rounding: TrialMeter, rounded_off_before: Duration }

// Takes the first look.
pub fn WatchMeter.new(family: [Task], dead: [Dead]) -> WatchMeter {
  var rounding = TrialMeter()
  rounding.add(family, dead)
  WatchMeter { sightings: Sightings(family), rounded_off_before: rounding.rounded_off, rounding }
}

pub fn WatchMeter.add(edit self, family: [Task], dead: [Dead]) {
  @sightings.add(family)
  @rounding.add(family, dead)
}

// What the family has used since the first look. Rounding can leave an idle one just short of where
// it began.
pub fn WatchMeter.used(self) -> Duration {
  max(@sightings.used() + @rounding.rounded_off - @rounded_off_before, 0s)
}

// The pid and the start time.
type Id = (Int, Int)

type Seen {
  task: Task,
  parent: Id?,          // It's none if that's this program.
  waited_before: Size,  // Its `waited_ticks` at the first look.
}

// Each process as it was last seen. A parent comes before its children, as it does in a look.
type Sightings { seen: Map<Id, Seen> = Map(), present: Set<Id> = Set(), ticks_before: Size }

fn id_of(task: Task) -> Id { (task.pid, task.start_time) }

fn Sightings.new(family: [Task]) -> Sightings {
  var sightings = Sightings { ticks_before: ticks_of(family) }
  sightings.add(family)
  for _, edit seen in sightings.seen { seen.waited_before = seen.task.waited_ticks }
  sightings
}

fn Sightings.add(edit self, family: [Task]) {
  for task in family {
    @seen[id_of(task)] = Seen {
      task,
      parent: family.first_where(other => other.pid == task.parent).map(other => id_of(other)),
      waited_before: @seen.get(id_of(task))?.waited_before else 0,
    }
  }

  @present = Set.of(family.map(task => id_of(task)))
}

// The whole ticks that were used between the first look and the latest. A parent's children that
// have gone count only for what Linux hasn't passed on to it.
fn Sightings.used(self) -> Duration {
  var total = 0, of_gone_children = Map<Id, Int>()
  for seen in reverse @seen.values() {
    id = id_of(seen.task)
    passed_on = seen.task.waited_ticks - seen.waited_before
    ticks = seen.task.cpu_ticks + max((of_gone_children.get(id) else 0) - passed_on, 0)
    if seen.parent is some(parent) and not @present.has(id) {
      of_gone_children.get_or_insert(parent, 0) += ticks
    } else {
      total += ticks
    }
  }

  tick * (total - @ticks_before)
}
