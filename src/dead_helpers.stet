// Keeps count of the processor time that a look at /proc doesn't show of a family's dead helpers.
//
// Each process's time is shown in whole ticks, so a helper that worked for 7 ms shows none. That
// loses nothing if its parent collects it, since Linux adds up a parent's children before rounding.
// But an orphan is left to this program, and some parents never collect theirs.
import ./procfs { Task }
import ./settling { tick }

// `used` is exact. One that this program has collected is in no later look.
pub data Dead { task: Task, used: Duration, is_collected: Bool }

pub type DeadHelpers {
  pub readonly unshown: Duration = 0s,  // What's been rounded off, for all of them.
  unshown_of_collected: Duration = 0s,
  gone_ticks: Size = 0,     // Those of helpers that were collected before the latest look,
  leaving_ticks: Size = 0,  // and of those that were collected just after it.
  shown_ticks: Size = 0,    // The whole family's so far.
}

pub fn DeadHelpers.new() -> DeadHelpers { DeadHelpers {} }

// Takes a look at the family, and the dead among them.
pub fn DeadHelpers.add(edit self, family: [Task], dead: [Dead]) {
  @gone_ticks += replace(edit @leaving_ticks, 0)
  var of_uncollected = 0s
  for helper in dead {
    rounded_off = max(helper.used - tick * helper.task.cpu_ticks, 0s)
    if helper.is_collected {
      @leaving_ticks += helper.task.cpu_ticks
      @unshown_of_collected += rounded_off
    } else {
      of_uncollected += rounded_off
    }
  }

  // A parent that collects a helper late may show its time later still. It's kept here until then,
  // or the family's total would fall, and it could never settle.
  shown_ticks = @gone_ticks + family.sum(task => task.cpu_ticks)
  newly_shown = tick * max(shown_ticks - replace(edit @shown_ticks, shown_ticks), 0)
  @unshown = max(@unshown_of_collected + of_uncollected, @unshown - newly_shown)
}

// What the family has used beyond the ticks of those in the latest look.
pub fn DeadHelpers.beyond_look(self) -> Duration { tick * @gone_ticks + @unshown }
