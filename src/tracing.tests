import random
import ./pretend { App, Cost, Hidden, Spell, needs, numbered_study, own, study_of }
import ./slow_pretend { SlowApp, gaining }

// Such as "p1|p2 40 0 0" for a shared cost, and with & for a clash.
fn described(cost: SlowCost) -> Text {
  names = cost.cause.plugins().sorted().join(if cost.cause is :shared(_) { "|" } else { "&" })
  "{names} {Metric.all.map(metric => "{cost.gain.of(metric).round() + 0.0}").join(" ")}"
}

// Follows the plan to its end, which has to come within `most` watches.
fn found(study: Study, app: SlowApp, most: Int = 100, seed: Int = 1) -> List<Text> {
  traced = trace(study, app.planned_watches(study, limit: most, seed: seed))
  expect traced.wanted is none
  traced.costs.map(cost => described(cost)).sorted()
}

test "three of forty plug-ins are found in well under fifty watches" {
  app = gaining([own("p3", 60), own("p17", 8), Cost { plugins: ["p38"], threads: 4 }])
  expect found(numbered_study(40), app, most: 30) == ["p17 8 0 0", "p3 60 0 0", "p38 0 4 0"]
}

test "a cost is charged to the plug-in that has it, and not to those that need it" {
  study = study_of(["a needs b", "b needs c", "c", "d needs c"])
  name = each("a", "b", "c", "d")
  expect found(study, gaining([own(name, 30)])) == ["{name} 30 0 0"]
}

test "each threshold is enough to be traced, and a row has all three of its figures" {
  expect found(numbered_study(6), gaining([own("p2", 5)])) == ["p2 5 0 0"]
  expect found(numbered_study(6), gaining([Cost { plugins: ["p2"], threads: 2 }])) == ["p2 0 2 0"]
  expect found(numbered_study(6), gaining([Cost { plugins: ["p2"], mib: 3, threads: 1, cpu: 2.0 }]))
    == ["p2 3 1 2"]
  expect found(
    numbered_study(6),
    gaining([Cost { plugins: ["p2"], mib: 4, threads: 1, cpu: 1.9 }]),
    most: 4,
  ) == []
}

test "small causes are named until less than a threshold is left" {
  costs: List<Cost> = [own("p0", 3), own("p2", 3), own("p3", 40)]
  expect found(numbered_study(6), gaining(costs + [own("p5", 2)]))
    == ["p0 3 0 0", "p2 3 0 0", "p3 40 0 0"]

  // One more of the same size has to be looked at, since it might be the same cost.
  expect found(numbered_study(6), gaining(costs + [own("p5", 3)]))
    == ["p0 3 0 0", "p2 3 0 0", "p3 40 0 0", "p5 3 0 0"]
}

test "costs that are too small to tell from noise hide no large one" {
  small = List.filled_by(40, index => own("p{index}", 1))
  expect found(numbered_study(40), gaining(small + [own("p31", 20)])) == ["p31 21 0 0"]
}

test "with no plug-in in use, there's nothing to trace" {
  expect found(study_of(["a unused"]), gaining([own("a", 60)]), most: 4) == []
}

fn clash(first: Str, second: Str, mib: Int) -> Cost {
  Cost { plugins: [first, second], at_least: 2, mib }
}

test "a clash is told from its plug-ins' own costs" {
  expect found(numbered_study(6), gaining([clash("p1", "p4", 25)])) == ["p1&p4 25 0 0"]
  expect found(numbered_study(6), gaining([clash("p1", "p4", 25), own("p1", 60), own("p4", 25)]))
    == ["p1 60 0 0", "p1&p4 25 0 0", "p4 25 0 0"]
}

test "a plug-in can be in several clashes, and with one that it doesn't need itself" {
  study = study_of(["a needs b", "b", "c needs d", "d", "e"])
  app = gaining([clash("a", "c", 25), clash("b", "c", 25), clash("c", "e", 10)])
  expect found(study, app) == ["a&c 25 0 0", "b&c 25 0 0", "c&e 10 0 0"]
  expect found(
    numbered_study(4),
    gaining([clash("p0", "p3", 9), clash("p1", "p3", 9), clash("p2", "p3", 9)]),
  ) == ["p0&p3 9 0 0", "p1&p3 9 0 0", "p2&p3 9 0 0"]
}

test "a cost that takes three plug-ins names none of them, and hides no other" {
  three = Cost { plugins: ["p0", "p2", "p3"], at_least: 3, mib: 30 }
  expect found(numbered_study(6), gaining([three])) == []
  expect found(numbered_study(6), gaining([three, own("p1", 9), clash("p4", "p5", 25)]))
    == ["p1 9 0 0", "p4&p5 25 0 0"]
}

fn sharing(names: Str, mib: Int) -> Cost {
  Cost { plugins: names.words().map(name => copy name), mib }
}

test "a shared cost is counted once, with all who share it" {
  expect found(numbered_study(6), gaining([sharing("p1 p4", 40)])) == ["p1|p4 40 0 0"]
  expect found(numbered_study(6), gaining([sharing("p0 p2 p3 p5", 40)])) == ["p0|p2|p3|p5 40 0 0"]
  expect found(numbered_study(40), gaining([sharing("p3 p9 p17 p30 p38", 40)]))
    == ["p17|p3|p30|p38|p9 40 0 0"]
}

test "a shared cost is told from own costs, even of the same size" {
  expect found(numbered_study(6), gaining([sharing("p1 p4", 40), own("p2", 40), own("p5", 40)]))
    == ["p1|p4 40 0 0", "p2 40 0 0", "p5 40 0 0"]
  expect found(numbered_study(6), gaining([sharing("p1 p4", 40), own("p1", 10), own("p4", 40)]))
    == ["p1 10 0 0", "p1|p4 40 0 0", "p4 40 0 0"]
}

test "a plug-in can share several costs" {
  expect found(numbered_study(6), gaining([sharing("p0 p1", 40), sharing("p0 p2", 40)]))
    == ["p0|p1 40 0 0", "p0|p2 40 0 0"]
  expect found(numbered_study(6), gaining([sharing("p0 p1 p2", 15), sharing("p0 p1", 25)]))
    == ["p0|p1 25 0 0", "p0|p1|p2 15 0 0"]
  expect found(numbered_study(6), gaining([sharing("p0 p1 p2", 10), own("p0", 10)]))
    == ["p0 10 0 0", "p0|p1|p2 10 0 0"]
}

test "two can share memory and clash in their load" {
  app = gaining([sharing("p1 p4", 40), Cost { plugins: ["p1", "p4"], at_least: 2, cpu: 9.0 }])
  expect found(numbered_study(6), app) == ["p1&p4 0 0 9", "p1|p4 40 0 0"]
}

test "a sharer is found though it needs a plug-in that has a cost" {
  study = study_of(["sync", "host", "brushes needs host", "tones"])
  expect found(study, gaining([own("host", 30), sharing("sync brushes", 40)]))
    == ["brushes|sync 40 0 0", "host 30 0 0"]
}

// Makes one command's watches, which mustn't be stopped by failures, nor repeat any too often.
fn found_despite(hidden: List<Hidden>, costs: List<Cost>, count: Int = 6) -> List<Text> {
  (study, app) = (numbered_study(count), SlowApp { late: App { base_mib: 0, costs, hidden } })
  var made = List<Watch>()
  expect app.run(study, edit made) and made.size <= 100
  expect Tallies(as_trials(made)).all().all(tally => tally.failures.size <= 2)
  trace(study, made).costs.map(cost => described(cost)).sorted()
}

test "a plug-in that crashes late without another hides no cost, and isn't named" {
  (crashing, needed, dear) = (each(0..5), each(0..5), each(0..5))
  expect found_despite([needs("p{crashing}", "p{needed}")], [own("p{dear}", 60)], count: 5)
    == ["p{dear} 60 0 0"]
}

test "the search gets round late crashes among forty plug-ins" {
  hidden = [needs("p1", "p39"), needs("p30", "p2")]
  expect found_despite(hidden, [own("p7", 60), sharing("p20 p39", 40)], count: 40)
    == ["p20|p39 40 0 0", "p7 60 0 0"]
}

test "two that last only together are never split, and tracing still ends" {
  expect found_despite([needs("p1", "p4"), needs("p4", "p1")], [own("p1", 60), own("p2", 9)])
    == ["p2 9 0 0"]
}

test "a spell of failed watches changes nothing that's found" {
  spell = Spell { first: each(1..=22), length: each(1, 2, 3, 7) }
  costs = [own("p1", 60), clash("p2", "p5", 25)]
  app = SlowApp { late: App { base_mib: 0, costs, spells: [spell] } }
  var made = List<Watch>()
  while not app.run(numbered_study(6), edit made) {}
  expect trace(numbered_study(6), made).costs.map(cost => described(cost))
    == ["p1 60 0 0", "p2&p5 25 0 0"]
}

// Whichever watch is odd, the same is found, and every watched combination has its true gain.
fn expect_despite_odd_watch(costs: List<Cost>, expected: List<Text>) {
  study = numbered_study(6)
  count = gaining(costs).planned_watches(study).size
  app = SlowApp { ..gaining(costs), odd_watch: each(1..=count), odd_mib: each(50, 25, -20) }
  made = app.planned_watches(study, limit: 60)
  traced = trace(study, made)
  expect traced.wanted is none and traced.costs.map(cost => described(cost)).sorted() == expected
  for watch in made {
    truth = F64(app.late.true_usage(watch.loaded).memory_kib / 1024)
    expect typical_gain(made, watch.loaded)?.memory_mib == truth
  }
}

test "one odd watch names nothing, and changes no plug-in's figure" {
  (name, mib) = each(("p0", 60), ("p1", 60), ("p3", 50), ("p5", 300))
  expect_despite_odd_watch([own(name, mib)], ["{name} {mib} 0 0"])
}

test "one odd watch changes no shared cost or clash" {
  expect_despite_odd_watch(
    [sharing("p1 p4", 50), clash("p0", "p3", 25)],
    ["p0&p3 25 0 0", "p1|p4 50 0 0"],
  )
}

test "a noisy load gets no other plug-in named" {
  costs = [
    own("p1", 60),
    Cost { plugins: ["p3"], cpu: 15.0 },
    Cost { plugins: ["p0", "p4"], cpu: 9.0 },
  ]
  app = SlowApp { late: App { base_mib: 20, costs, noise: 0.3 }, cpu_jitter: 0.05 }
  expect found(numbered_study(6), app, seed: each(1..=40)).map(cost => copy cost.cut(' ').0)
    == ["p0|p4", "p1", "p3"]
}

test "the small load of taking memory isn't taken to be shared with a large one" {
  costs = [
    Cost { plugins: ["p1"], mib: 60, cpu: 1.4 },
    Cost { plugins: ["p3"], cpu: 15.0 },
    Cost { plugins: ["p1", "p3"], at_least: 2, cpu: -1.4 },
  ]

  expect found(numbered_study(6), gaining(costs)) == ["p1 60 0 1", "p3 0 0 15"]
}

test "a small cost is found on top of a high load that's steady" {
  costs = [Cost { plugins: [], at_least: 0, cpu: 60.0 }, Cost { plugins: ["p4"], cpu: 3.0 }]
  expect found(numbered_study(6), SlowApp { late: App { costs }, cpu_jitter: 0.003 })
    == ["p4 0 0 3"]
}

test "small own costs beside a shared one are named if they add up" {
  expect found(numbered_study(6), gaining([sharing("p1 p4", 40), own("p1", 4), own("p4", 4)]))
    == ["p1 4 0 0", "p1|p4 40 0 0"]
}

type Kind = own | shared | clash

data Drawn { kind: Kind, metric: Metric, is_larger: Bool }

test "any three causes of one or two plug-ins among forty are found within fifty watches" (
  causes: [Drawn; 3],
  seed: Int,
) {
  set_time_limit(120s)
  study = numbered_study(40)
  var names = copy study.plugins, rng = random.new(seed)
  rng.shuffle(edit names)

  var costs = List<Cost>(), expected = List<Text>()
  for at, cause in causes {
    plugins = names[2 * at..][..if cause.kind is :own { 1 } else { 2 }].sorted()
    amounts = Metric.all.map(metric => if metric != cause.metric {
      0
    } else if cause.is_larger {
      30
    } else {
      6
    })

    costs.push(Cost {
      plugins,
      at_least: if cause.kind is :clash { 2 } else { 1 },
      mib: amounts[0],
      threads: amounts[1],
      cpu: F64(amounts[2]),
    })

    figures = amounts.map(amount => "{amount}").join(" ")
    expected.push("{plugins.join(if cause.kind is :shared { "|" } else { "&" })} {figures}")
  }

  expect found(study, gaining(costs), most: 50) == expected.sorted()
}
