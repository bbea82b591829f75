import ./rules

const usage = Usage { memory_kib: 1, threads: 1, cpu_percent: 0.0 }

fn settled(names: [Text]) -> Trial { Trial { loaded: Set.of(names), outcome: :settled(usage) } }

fn crashed(names: [Text]) -> Trial { Trial { loaded: Set.of(names), outcome: :crashed("boom") } }

test "a culprit is a smallest combination that has failed twice and never settled" {
  tallies = Tallies([
    crashed(["a", "b", "c"]),
    crashed(["a", "b", "c"]),
    crashed(["a", "b"]),
    Trial { loaded: Set.of(["b", "a"]), outcome: :never_settled(5) },
    crashed(["once"]),
    crashed(["flaky"]),
    crashed(["flaky"]),
    settled(["flaky"]),
  ])

  expect tallies.culprits() == [Set<Text>.of(["a", "b"])]
  expect tallies.of(rules.only("flaky")).tries() == 3 and tallies.of(Set()).tries() == 0
  expect tallies.have_settled_together(rules.only("flaky"))
  expect not tallies.have_settled_together(rules.only("a"))
}
