const criteria = Criteria { warmup: 1s, window: 2s }

fn quiet(at: Duration) -> Sample { Sample { at, memory_kib: 50_000, threads: 3, cpu_time: 0s } }

// Watches a family for a minute, ten times a second. Returns when it settled, and at what usage.
fn watch(sample_at: fn(Duration) -> Sample) -> (Duration, Usage)? {
  var samples = List<Sample>()
  for step in 0..600 {
    samples.push(sample_at(100ms * step))
    if criteria.settled_usage(samples) is some(usage) { return (100ms * step, usage) }
  }

  none
}

test "a quiet family settles after the warmup and one window" {
  expect watch(at => quiet(at)) == (3s, Usage { memory_kib: 50_000, threads: 3, cpu_percent: 0.0 })
}

test "a late allocation restarts the window" {
  expect watch(at => Sample { ..quiet(at), memory_kib: if at < 2.9s { 50_000 } else { 90_000 } })
    == (4.9s, Usage { memory_kib: 90_000, threads: 3, cpu_percent: 0.0 })
}

test "the work of starting up isn't taken for idle load" {
  expect watch(at => Sample { ..quiet(at), cpu_time: min(at, 2.03s) })
    == (4s, Usage { memory_kib: 50_000, threads: 3, cpu_percent: 0.0 })
}

test "a steady load settles, however high" {
  expect watch(at => Sample { ..quiet(at), cpu_time: at * 2 })
    == (3s, Usage { memory_kib: 50_000, threads: 3, cpu_percent: 200.0 })
}

test "a light load is measured, and a growing one only once it has stopped" {
  expect watch(at => Sample { ..quiet(at), cpu_time: at / 100 })
    == (3s, Usage { memory_kib: 50_000, threads: 3, cpu_percent: 1.0 })
  expect watch(at => Sample { ..quiet(at), cpu_time: 100ms * (1 << min(at.seconds(), 8)) })
    == (10s, Usage { memory_kib: 50_000, threads: 3, cpu_percent: 0.0 })
}

test "a load that the record would refuse isn't a reading" {
  expect watch(at => Sample { ..quiet(at), cpu_time: at * 100_001 }) is none
}

test "a family that leaks, keeps starting threads or is stopped never settles" {
  expect watch(at => Sample { ..quiet(at), memory_kib: 50_000 + at.ms() }) is none
  expect watch(at => Sample { ..quiet(at), threads: 3 + at.seconds() }) is none
  expect watch(at => Sample { ..quiet(at), is_paused: true }) is none
}

test "processor time that goes missing isn't taken for rest" {
  expect watch(at => Sample { ..quiet(at), cpu_time: Duration.from_ms(at.ms() % 500) }) is none
}

test "two looks that are far apart aren't enough" {
  expect criteria.settled_usage([quiet(1s), quiet(1m)]) is none
}

test "time runs out at the timeout, or a whole window after a pause that went past it" {
  (pause, expected) = each((0s, 5s), (1m, 63s))
  samples = List.filled_by(99, step => quiet(100ms * step + if step < 10 { 0s } else { pause }))
  first = samples.find_where(sample => sample.at == expected) else panic("it's among them")
  expect criteria.has_run_out(samples[..first + 1], 5s)
  expect not criteria.has_run_out(samples[..each(0..=first)], 5s)
}
