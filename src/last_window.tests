fn glance(at: Duration, memory_kib: Size, threads: Size, is_blurred: Bool = false) -> Glance {
  Glance { sample: Sample { at, memory_kib, threads, cpu_time: at - 3s }, is_blurred }
}

test "memory and threads are each at their own lowest, and the load is over the whole stay" {
  expect late_usage([glance(4s, 900, 3), glance(5s, 500, 7), glance(6s, 700, 5)])
    == Usage { memory_kib: 500, threads: 3, cpu_percent: 50.0 }
}

test "blurred memory counts only if there's no other" {
  blurred = [glance(4s, 300, 1, is_blurred: true), glance(5s, 200, 1, is_blurred: true)]
  expect late_usage([glance(3s, 600, 1)] + blurred).memory_kib == 600
  expect late_usage(blurred).memory_kib == 200
}
