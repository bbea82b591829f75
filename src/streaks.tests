import ./rules
import ./tallies { Tallies, crashed, settled }

test "failures in a row count once, and not at all if they may have been a spell" {
  (a, b, bare) = (crashed(["a"]), crashed(["b"]), crashed([]))
  (streak, strikes): (List<Trial>, Int) =
    each(([a, a], 1), ([b, a, b], 1), ([a, bare], 0), ([bare, a], 0), ([b, b, b, a], 0))
  tally = Tallies([settled([])] + streak + [settled([])]).of(rules.only("a"))
  expect tally.strikes == strikes and tally.failures.size == streak.count(trial => trial == a)
}

test "once failures are seen to spoil the next launch, just the first in a row is a strike" {
  round: List<Trial> = [settled([]), crashed(["old"]), crashed([])]
  made = [settled([]), crashed(["old"]), crashed(["a"])] + round
  expect Tallies(made + [settled([])]).culprits() == []

  tallies = Tallies(made + round)
  expect tallies.culprits() == [rules.only("old")]
  expect tallies.of(rules.only("a")).strikes == 0 and tallies.of(Set()).strikes == 0
}

test "one spell doesn't pass for failures that spoil the next launch, however long it is" {
  spell: List<Trial> = [crashed(["a"]), crashed([]), crashed(["a", "b"]), crashed([]), crashed([])]
  expect not do_failures_spoil([crashed([]), settled([])] + spell + [settled([])])
}
