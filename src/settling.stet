// Decides when a process family has settled, and what it costs then.

// One look at the whole family.
pub data Sample {
  at: Duration,  // Since the launch.
  memory_kib: Size,
  threads: Size,
  cpu_time: Duration,       // All that the family has used so far.
  is_paused: Bool = false,  // A stopped process looks idle, but hasn't settled.
}

pub type Percent = F64 where it >= 0.0

pub data Usage { memory_kib: Size, threads: Size, cpu_percent: Percent }

// This is 100,000 processors, and Linux runs on at most 8,192. A far larger load would overflow the
// fit's sums of squares. It isn't part of Percent, because a saved type can't be narrowed.
pub const max_cpu_percent = 1e7

pub type Window = Duration where it >= 100ms

// What counts as settled. A wobble is how far a figure may move within the window.
pub data Criteria {
  warmup: Duration = 3s,
  window: Window = 6s,
  memory_wobble_kib: Size = 1024,
  thread_wobble: Size = 0,
  cpu_wobble_percent: Size = 2,
}

// A window is judged by at least this many intervals, so two distant looks can't pass for calm.
pub const intervals = 20

// Linux reports processor time in whole ticks.
pub const tick = 10ms

// The time to leave between samples.
pub fn Criteria.interval(self) -> Duration { @window / intervals + 1us }

// The claims spell out their numbers, so that a slip in a constant can't change them too. A window
// is 21 samples, and its last three quarters are 16.

// The processor time that was used between two samples, as a percentage of the time that passed.
spec fn true_load(from: Sample, to: Sample) -> F64 {
  100.0 * F64((to.cpu_time - from.cpu_time).micros()) / F64((to.at - from.at).micros())
}

// No processor time goes missing, and the window's halves differ by no more than the wobble, two
// ticks of rounding and a fifth of the load.
spec fn Criteria.has_steady_load(self, window: [Sample]) -> Bool {
  window.size == 21 and (every at in 1..21 { window[at - 1].cpu_time <= window[at].cpu_time }) and {
    (early, late) = (true_load(window[0], window[10]), true_load(window[10], window[20]))
    rounding = 100.0 * 20_000.0 / F64((@window / 2).micros())
    (early - late).abs() <= F64(@cpu_wobble_percent) + rounding + max(early, late) / 5.0
  }
}

// Returns the family's usage if it has settled by the last of the samples.
pub fn Criteria.settled_usage(self, samples: [Sample]) -> Usage? {
  claim if result is some(usage) {
    samples.size > intervals
      and samples[samples.size - 1 - intervals].at >= @warmup
      and samples[samples.size - 1].at - samples[samples.size - 1 - intervals].at >= @window
      and every sample in samples[samples.size - 1 - intervals..] {
        not sample.is_paused
          and (sample.memory_kib - usage.memory_kib).abs() <= @memory_wobble_kib
          and (sample.threads - usage.threads).abs() <= @thread_wobble
      }
  }

  // The figures are the last sample's, and the load over the window's last three quarters.
  claim if result is some(usage) {
    usage.memory_kib == samples[samples.size - 1].memory_kib
      and usage.threads == samples[samples.size - 1].threads
      and usage.cpu_percent == true_load(samples[samples.size - 16], samples[samples.size - 1])
      and usage.cpu_percent <= max_cpu_percent
      and @has_steady_load(samples[samples.size - 21..])
  }

  // A family that has used the processor in that time is never given a load of 0.
  claim if result is some(usage)
      and samples[samples.size - 16].at < samples[samples.size - 1].at
      and samples[samples.size - 16].cpu_time < samples[samples.size - 1].cpu_time {
    usage.cpu_percent > 0.0
  }

  // A family that holds steady for a window does settle.
  claim if samples.size >= 21 {
    (window, last) = (samples[samples.size - 21..], samples[samples.size - 1])
    if window[0].at >= @warmup
        and last.at - window[0].at >= @window
        and (every sample in window {
          not sample.is_paused
            and (sample.memory_kib - last.memory_kib).abs() <= @memory_wobble_kib
            and (sample.threads - last.threads).abs() <= @thread_wobble
        })
        and @has_steady_load(window)
        and true_load(window[5], last) <= max_cpu_percent {
      result is not none
    }
  }

  if samples.size <= intervals { return none }
  window = samples[samples.size - 1 - intervals..]
  (first, last) = (window[0], window[intervals])
  if first.at < @warmup or last.at - first.at < @window { return none }
  if not window.all(sample => @is_level(sample, last)) or not @is_load_steady(window) {
    return none
  }

  // The first window to pass may begin with the very end of starting up, which isn't idle load.
  cpu_percent = load_between(window[intervals / 4], last)
  if cpu_percent > max_cpu_percent { return none }  // The record would refuse it.
  Usage { memory_kib: last.memory_kib, threads: last.threads, cpu_percent }
}

// The clock alone can't tell, since this program may have been held up, as by Ctrl-Z. The samples
// also have to reach a window that begins as late as the last one before the timeout would have.
pub fn Criteria.has_run_out(self, samples: [Sample], timeout: Duration) -> Bool {
  samples.size > intervals
    and samples[samples.size - 1].at >= timeout
    and samples[samples.size - 1 - intervals].at >= timeout - @window
}

fn Criteria.is_level(self, sample: Sample, last: Sample) -> Bool {
  not sample.is_paused
    and (sample.memory_kib - last.memory_kib).abs() <= @memory_wobble_kib
    and (sample.threads - last.threads).abs() <= @thread_wobble
}

// A load needn't be low, since a plug-in that spins for ever is just what we're looking for. But
// both halves of the window have to agree on it.
fn Criteria.is_load_steady(self, window: [Sample]) -> Bool {
  require window.size == intervals + 1

  for at in 1..window.size {
    // A process that nobody waited for takes its time with it, which would hide others' load.
    if window[at].cpu_time < window[at - 1].cpu_time { return false }
  }

  middle = window[intervals / 2]
  (early, late) = (load_between(window[0], middle), load_between(middle, window[intervals]))
  rounding = percent(tick * 2, @window / 2)
  (early - late).abs() <= F64(@cpu_wobble_percent) + rounding + max(early, late) / 5.0
}

fn load_between(from: Sample, to: Sample) -> F64 {
  percent(to.cpu_time - from.cpu_time, to.at - from.at)
}

pub fn percent(part: Duration, whole: Duration) -> F64 {
  claim if part > 0s and whole > 0s { result > 0.0 }

  100.0 * F64(part.micros()) / F64(whole.micros())
}
