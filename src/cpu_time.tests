fn process(pid: Int, parent: Int, own: Size, waited: Size = 0, start_time: Int = 0) -> Task {
  Task {
    pid,
    parent,
    session: 11,
    state: 'S',
    threads: 1,
    cpu_ticks: own + waited,
    waited_ticks: waited,
    start_time,
    wait_status: 0,
  }
}

fn app(own: Size, waited: Size = 0) -> Task { process(11, 10, own, waited) }

fn used_over(looks: List<List<Task>>) -> Duration {
  var sightings = Sightings(looks[0])
  for look in looks[1..] { sightings.add(look) }
  sightings.used()
}

test "only what's used after the first look counts" {
  expect used_over([[app(50, 90), process(12, 11, 7)], [app(53, 90), process(12, 11, 9)]]) == 50ms
  expect used_over([[app(50, 90), process(12, 11, 7)], [app(50, 90)]]) == 0s
}

test "a helper that's waited for counts once and in full, seen or not" {
  expect used_over([[app(5)], [app(5), process(12, 11, 20)], [app(5, 30)]]) == 300ms
  expect used_over([[app(5)], [app(5, 30)]]) == 300ms
}

test "a helper that nobody waits for counts as it was last seen" {
  expect used_over([[app(5, 90)], [app(5, 90), process(12, 11, 20)], [app(6, 90)]]) == 210ms
  expect used_over([[app(0)], [app(0), process(12, 11, 20), process(13, 12, 4)], [app(0)]]) == 240ms
}

test "one parent's waiting hides nothing of another's helpers" {
  (careless, helper) = (process(12, 11, 0), process(13, 12, 20))
  expect used_over([[app(0), careless], [app(0), careless, helper], [app(0, 30), careless]])
    == 500ms
}

test "a helper that one look misses counts once, and one with a reused pid counts too" {
  helper = process(12, 11, 20)
  expect used_over([[app(0)], [app(0), helper], [app(0)], [app(0), process(12, 10, 25)]]) == 250ms
  expect used_over([[app(0)], [app(0), helper], [app(0), process(12, 11, 3, start_time: 9)]])
    == 230ms
}

fn showing(ms: Size) -> Task {
  Task {
    pid: 12,
    parent: 11,
    session: 11,
    state: 'Z',
    threads: 1,
    cpu_ticks: ms / 10,
    start_time: 0,
    wait_status: 0,
  }
}

type Ms = Int where 0 <= it < 40

// What happens between two looks.
type Event = orphan_ends(Ms) | child_ends(Ms) | parent_collects | parent_works(Ms)

test "a trial's total never falls, and is within a tick of the truth, however helpers end" (
  events: List<Event>,
) {
  var meter = TrialMeter(), children = List<Size>(), parent_ms = 0, true_ms = 0, total = 0s
  for event in events {
    var dead = List<Dead>()
    match event {
      :orphan_ends(ms) => dead.push(Dead { task: showing(ms), used: 1ms * ms, is_collected: true })
      :child_ends(ms) => children.push(ms)
      :parent_collects => parent_ms += children.pop() else 0
      :parent_works(ms) => parent_ms += ms
    }

    if event is :orphan_ends(ms) | :child_ends(ms) | :parent_works(ms) { true_ms += ms }
    for ms in children {
      dead.push(Dead { task: showing(ms), used: 1ms * ms, is_collected: false })
    }

    family = [showing(parent_ms)] + dead.map(helper => helper.task)
    meter.add(family, dead)

    earlier = replace(edit total, meter.used())
    expect earlier <= total and 1ms * true_ms - tick < total <= 1ms * true_ms
  }
}

test "a watch counts each collected orphan once, with what was rounded off it" {
  orphans = [12, 13, 14].map(pid => Task { ..showing(27), pid, parent: 10 })
  collected = orphans.map(task => Dead { task, used: 27ms, is_collected: true })
  var meter = WatchMeter([app(5), orphans[0]], [collected[0]])
  meter.add([app(5), orphans[1]], [collected[1]])
  meter.add([app(5), orphans[2]], [collected[2]])
  meter.add([app(6)], [])
  expect meter.used() == 64ms
}
