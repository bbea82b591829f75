fn process(pid: Int, parent: Int, own: Size, waited: Size = 0, start_time: Int = 0) -> Task {
  Task {
    pid,
    parent,
    session: 11,
    state: 'S',
    threads: 1,
    cpu_ticks: own + waited,
    waited_ticks: waited,
    start_time,
    wait_status: 0,
  }
}

fn app(own: Size, waited: Size = 0) -> Task { process(11, 10, own, waited) }

fn used_over(looks: List<List<Task>>) -> Duration {
  var meter = Meter(looks[0])
  for look in looks[1..] { meter.add(look) }
  meter.used()
}

test "only what's used after the first look counts" {
  expect used_over([[app(50, 90), process(12, 11, 7)], [app(53, 90), process(12, 11, 9)]]) == 50ms
  expect used_over([[app(50, 90), process(12, 11, 7)], [app(50, 90)]]) == 0s
}

test "a helper that's waited for counts once and in full, seen or not" {
  expect used_over([[app(5)], [app(5), process(12, 11, 20)], [app(5, 30)]]) == 300ms
  expect used_over([[app(5)], [app(5, 30)]]) == 300ms
}

test "a helper that nobody waits for counts as it was last seen" {
  expect used_over([[app(5, 90)], [app(5, 90), process(12, 11, 20)], [app(6, 90)]]) == 210ms
  expect used_over([[app(0)], [app(0), process(12, 11, 20), process(13, 12, 4)], [app(0)]]) == 240ms
}

test "one parent's waiting hides nothing of another's helpers" {
  (careless, helper) = (process(12, 11, 0), process(13, 12, 20))
  expect used_over([[app(0), careless], [app(0), careless, helper], [app(0, 30), careless]])
    == 500ms
}

test "a helper that one look misses counts once, and one with a reused pid counts too" {
  helper = process(12, 11, 20)
  expect used_over([[app(0)], [app(0), helper], [app(0)], [app(0), process(12, 10, 25)]]) == 250ms
  expect used_over([[app(0)], [app(0), helper], [app(0), process(12, 11, 3, start_time: 9)]])
    == 230ms
}
