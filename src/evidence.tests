import ./pretend { study_of }
import ./settling { Usage }

const start = Usage { memory_kib: 0, threads: 1, cpu_percent: 0.0 }

// A watch of these plug-ins, which gained so many MiB.
fn seen(names: Str, mib: Size, threads: Size = 0) -> Watch {
  Watch {
    loaded: Set.of(names.words().map(name => copy name)),
    outcome: :settled(start),
    late: Usage { memory_kib: 1024 * mib, threads: 1 + threads, cpu_percent: 0.0 },
  }
}

fn costing(cause: Cause, memory_mib: F64) -> SlowCost {
  SlowCost { cause, gain: Gain { memory_mib } }
}

fn earned(proposed: List<SlowCost>, made: List<Watch>) -> List<SlowCost> {
  study = study_of(["a", "b", "ink needs pen", "pen needs ink"])
  Evidence { rules: study.rules, made, proposed }.earned()
}

test "a cost has to be shown by two pairs of watches, with no watch in both" {
  cost = costing(:own("a"), 60.0)
  expect earned([cost], [seen("", 0), seen("a", 60), seen("", 0), seen("a", 58)]) == [cost]
  expect earned([cost], [seen("", 0), seen("a", 60), seen("b", 9), seen("a b", 69)]) == [cost]
  expect earned([cost], [seen("", 0), seen("a", 60), seen("a", 60)]) == []
  expect earned([cost], [seen("", 0), seen("a", 60), seen("", 0)]) == []
  expect earned([cost], [seen("", 0), seen("a", 60), seen("", 0), seen("a", 40)]) == []
}

test "a watch that failed shows nothing" {
  crashed = Watch { loaded: Set(), outcome: :crashed("boom") }
  expect earned([costing(:own("a"), 60.0)], [seen("", 0), crashed, seen("a", 60), seen("a", 60)])
    == []
}

test "the watches have to differ in just the plug-in, or its combined group" {
  made = [
    seen("", 0),
    seen("", 0),
    seen("a b", 60),
    seen("a b", 60),
    seen("ink pen", 60),
    seen("ink pen", 60),
  ]
  group = costing(:own("ink"), 60.0)
  expect earned([costing(:own("a"), 60.0), group], made) == [group]
}

test "each plug-in of a clash has to show it, beyond its own cost" {
  (own, clash) = (costing(:own("a"), 60.0), costing(:clash(["a", "b"]), 25.0))
  twice = [seen("", 0), seen("a", 60), seen("a b", 85)].flat_map(watch => [copy watch, watch])
  expect earned([own, clash], twice + [seen("b", 0), seen("b", 0)]) == [own, clash]
  expect earned([own, clash], twice + [seen("b", 0), seen("b", 25)]) == [own]
}

test "a figure that was shown only once is left out of its row" {
  cost = SlowCost { cause: :own("a"), gain: Gain { memory_mib: 60.0, threads: 4.0 } }
  expect earned([cost], [seen("", 0), seen("", 0), seen("a", 60, threads: 4), seen("a", 60)])
    == [costing(:own("a"), 60.0)]
}
