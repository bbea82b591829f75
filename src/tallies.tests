import ./rules

const usage = Usage { memory_kib: 1, threads: 1, cpu_percent: 0.0 }

fn settled(names: [Text]) -> Trial { Trial { loaded: Set.of(names), outcome: :settled(usage) } }

fn crashed(names: [Text]) -> Trial { Trial { loaded: Set.of(names), outcome: :crashed("boom") } }

// The application works after each of these failures.
fn crashed_apart(times: Size, names: [Text]) -> List<Trial> {
  List.filled(times, crashed(names)).flat_map(trial => [trial, settled([])])
}

test "a culprit is a smallest combination that has failed twice and never settled" {
  tallies = Tallies([
    crashed(["a", "b", "c"]),
    crashed(["a", "b"]),
    settled([]),
    crashed(["a", "b", "c"]),
    Trial { loaded: Set.of(["b", "a"]), outcome: :never_settled(5) },
    crashed(["once"]),
  ])

  expect tallies.culprits() == [Set<Text>.of(["a", "b"])]
  expect not tallies.have_settled_together(rules.only("a"))
}

test "each failure by chance makes it take one more to be blamed, up to ten" {
  (by_chance, enough) = each((0, 2), (2, 4), (8, 10), (30, 10))
  made = crashed_apart(by_chance, ["flaky"]) + [settled(["flaky"])]
  expect Tallies(made + crashed_apart(enough - 1, ["a"])).culprits() == []

  tallies = Tallies(made + crashed_apart(enough, ["a"]))
  expect tallies.culprits() == [rules.only("a")]
  expect tallies.of(rules.only("flaky")).tries() == by_chance + 1
  expect tallies.of(rules.only("b")).tries() == 0
  expect tallies.have_settled_together(rules.only("flaky"))
}

test "failures in a row count once, and not at all if they may have been a spell" {
  (a, b, bare) = (crashed(["a"]), crashed(["b"]), crashed([]))
  (streak, strikes): (List<Trial>, Int) =
    each(([a, a], 1), ([b, a, b], 1), ([a, bare], 0), ([bare, a], 0), ([b, b, b, a], 0))
  tally = Tallies([settled([])] + streak + [settled([])]).of(rules.only("a"))
  expect tally.strikes == strikes and tally.failures.size == streak.count(trial => trial == a)
}

type Name = a | b | c
type Names = List<Name> where it.size <= 4

fn set_of(names: Names) -> Combination { Set.of(names.map(name => copy name.name)) }

test "tallies agree with the plain list of trials, whatever order the names came in" (
  drawn: List<(Names, Bool)>,
  asked: Names,
  others: Names,
) {
  made = List.filled_by(drawn.size, at => Trial {
    loaded: set_of(drawn[at].0),
    outcome: if drawn[at].1 {
      :settled(Usage { ..usage, memory_kib: at })
    } else {
      :crashed("{at}")
    },
  })

  tallies = Tallies(made)
  for trial in made {
    tally = tallies.of(trial.loaded)
    outcomes = made.filter(other => other.loaded == trial.loaded).map(other => other.outcome)
    expect tally.usages.map(found => Outcome.settled(found))
      == outcomes.filter(outcome => outcome is :settled(_))
    expect tally.failures == outcomes.filter(outcome => outcome is :crashed(_))
    expect tallies.all().count(listed => listed == tally) == 1
  }

  (part, whole) = (set_of(asked), set_of(asked).union(set_of(others)))
  with_part = made.filter(trial => trial.outcome is :settled(_) and trial.loaded.has_all(part))
  between = with_part.map(trial => trial.loaded).filter(loaded => whole.has_all(loaded))
  expect tallies.have_settled_together(part) == not with_part.is_empty()
  smallest = tallies.smallest_settled(part, whole)
  expect smallest?.size == between.map(loaded => loaded.size).min()
  if smallest is some(loaded) { expect between.has(loaded) }
}

test "once failures are seen to spoil the next launch, just the first in a row is a strike" {
  round: List<Trial> = [settled([]), crashed(["old"]), crashed([])]
  made = [settled([]), crashed(["old"]), crashed(["a"])] + round
  expect Tallies(made + [settled([])]).culprits() == []

  tallies = Tallies(made + round)
  expect tallies.culprits() == [rules.only("old")]
  expect tallies.of(rules.only("a")).strikes == 0 and tallies.of(Set()).strikes == 0
}

test "one spell doesn't pass for failures that spoil the next launch, however long it is" {
  spell: List<Trial> = [crashed(["a"]), crashed([]), crashed(["a", "b"]), crashed([]), crashed([])]
  expect not do_failures_spoil([crashed([]), settled([])] + spell + [settled([])])
}
