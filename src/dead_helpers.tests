fn showing(ms: Size) -> Task {
  Task {
    pid: 12,
    parent: 11,
    session: 11,
    state: 'Z',
    threads: 1,
    cpu_ticks: ms / 10,
    start_time: 0,
    wait_status: 0,
  }
}

type Ms = Int where 0 <= it < 40

// What happens between two looks.
type Event = orphan_ends(Ms) | child_ends(Ms) | parent_collects | parent_works(Ms)

test "the total never falls, and is within a tick of the truth, however helpers end" (
  events: List<Event>,
) {
  var helpers = DeadHelpers(), children = List<Size>(), parent_ms = 0, true_ms = 0, total = 0s
  for event in events {
    var dead = List<Dead>()
    match event {
      :orphan_ends(ms) => dead.push(Dead { task: showing(ms), used: 1ms * ms, is_collected: true })
      :child_ends(ms) => children.push(ms)
      :parent_collects => parent_ms += children.pop() else 0
      :parent_works(ms) => parent_ms += ms
    }

    if event is :orphan_ends(ms) | :child_ends(ms) | :parent_works(ms) { true_ms += ms }
    for ms in children {
      dead.push(Dead { task: showing(ms), used: 1ms * ms, is_collected: false })
    }

    family = [showing(parent_ms)] + dead.map(helper => helper.task)
    helpers.add(family, dead)

    earlier = replace(edit total, tick * family.sum(task => task.cpu_ticks) + helpers.beyond_look())
    expect earlier <= total and 1ms * true_ms - tick < total <= 1ms * true_ms
  }
}
