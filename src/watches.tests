const settled = Usage { memory_kib: 40 * 1024, threads: 3, cpu_percent: 9.0 }

fn gaining(mib: Int) -> Watch {
  Watch {
    loaded: Set(),
    outcome: :settled(settled),
    late: Usage { memory_kib: (40 + mib) * 1024, threads: 1, cpu_percent: 4.0 },
  }
}

test "memory and threads count from the settled reading, and the load doesn't" {
  expect gaining(60).gain() == Gain { memory_mib: 60.0, threads: -2.0, cpu_percent: 4.0 }
}

fn typical_mib(gained: List<Int>) -> F64? {
  crashed = Watch { loaded: Set(), outcome: :crashed("boom") }
  other = Watch { ..gaining(7), loaded: Set.of(["a"]) }
  typical_gain([crashed, other] + gained.map(mib => gaining(mib)), Set())?.memory_mib
}

test "the typical gain leaves out failures and the odd one out" {
  expect typical_mib([]) is none
  expect typical_mib([60, 61]) == 60.5
  expect typical_mib([110, 60]) == 60.0
  expect typical_mib([110, 60, 61]) == 60.5
  expect typical_mib([0, 60, 61]) == 60.5
}

test "two watches are conclusive only if they agree" {
  (low, high) = (Gain { cpu_percent: 15.0 }, Gain { cpu_percent: 30.0 })
  expect not are_conclusive([low]) and not are_conclusive([low, high])
  expect are_conclusive([low, Gain { cpu_percent: 17.0 }]) and are_conclusive([low, high, high])
}
