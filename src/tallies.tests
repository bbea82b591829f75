import ./rules

const usage = Usage { memory_kib: 1, threads: 1, cpu_percent: 0.0 }

pub fn settled(names: [Text]) -> Trial { Trial { loaded: Set.of(names), outcome: :settled(usage) } }

pub fn crashed(names: [Text]) -> Trial {
  Trial { loaded: Set.of(names), outcome: :crashed("boom") }
}

// The application works after each of these failures.
fn crashed_apart(times: Size, names: [Text]) -> List<Trial> {
  List.filled(times, crashed(names)).flat_map(trial => [trial, settled([])])
}

test "a culprit is a smallest combination that has failed twice and never settled" {
  tallies = Tallies([
    crashed(["a", "b", "c"]),
    crashed(["a", "b"]),
    settled([]),
    crashed(["a", "b", "c"]),
    Trial { loaded: Set.of(["b", "a"]), outcome: :never_settled(5) },
    crashed(["once"]),
  ])

  expect tallies.culprits() == [Set<Text>.of(["a", "b"])]
  expect not tallies.have_settled_together(rules.only("a"))
}

test "each failure by chance makes it take one more to be blamed, up to ten" {
  (by_chance, enough) = each((0, 2), (2, 4), (8, 10), (30, 10))
  made = crashed_apart(by_chance, ["flaky"]) + [settled(["flaky"])]
  expect Tallies(made + crashed_apart(enough - 1, ["a"])).culprits() == []

  tallies = Tallies(made + crashed_apart(enough, ["a"]))
  expect tallies.culprits() == [rules.only("a")]
  expect tallies.of(rules.only("flaky")).tries() == by_chance + 1
  expect tallies.of(rules.only("b")).tries() == 0
  expect tallies.have_settled_together(rules.only("flaky"))
}

type Name = a | b | c
type Names = List<Name> where it.size <= 4

fn set_of(names: Names) -> Combination { Set.of(names.map(name => copy name.name)) }

test "tallies agree with the plain list of trials, whatever order the names came in" (
  drawn: List<(Names, Bool)>,
  asked: Names,
  others: Names,
) {
  made = List.filled_by(drawn.size, at => Trial {
    loaded: set_of(drawn[at].0),
    outcome: if drawn[at].1 {
      :settled(Usage { ..usage, memory_kib: at })
    } else {
      :crashed("{at}")
    },
  })

  tallies = Tallies(made)
  for trial in made {
    tally = tallies.of(trial.loaded)
    outcomes = made.filter(other => other.loaded == trial.loaded).map(other => other.outcome)
    expect tally.usages.map(found => Outcome.settled(found))
      == outcomes.filter(outcome => outcome is :settled(_))
    expect tally.failures == outcomes.filter(outcome => outcome is :crashed(_))
    expect tallies.all().count(listed => listed == tally) == 1
  }

  (part, whole) = (set_of(asked), set_of(asked).union(set_of(others)))
  with_part = made.filter(trial => trial.outcome is :settled(_) and trial.loaded.has_all(part))
  between = with_part.map(trial => trial.loaded).filter(loaded => whole.has_all(loaded))
  expect tallies.have_settled_together(part) == not with_part.is_empty()
  smallest = tallies.smallest_settled(part, whole)
  expect smallest?.size == between.map(loaded => loaded.size).min()
  if smallest is some(loaded) { expect between.has(loaded) }
}
