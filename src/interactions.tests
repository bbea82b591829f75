import ./pretend { App, Cost, own, study_of }

// What's found between the plug-ins' memory, given trials of every combination.
fn found(plugins: [Text], app: App) -> List<Text> {
  study = study_of(plugins)
  fitted = explain(study, app.all_trials(study), :memory)
  described = fitted.between_plugins().map(cause => {
    amount = fitted.amount([cause]) else panic("a chosen cause has an amount")
    match cause {
      :shared(names) => "{names.join("|")} {amount.value.to_fixed(0)}"
      :clash(names) => "{names.join("&")} {amount.value.to_fixed(0)}"
      else => panic("it's between plug-ins")
    }
  })

  described.sorted()
}

const five: List<Text> = ["a", "b", "c", "d", "e"]

test "nothing is found between plug-ins whose costs add up" {
  expect found(five, App {
    costs: [own("a", 30), own("b", 5), own("e", 90)],
    noise: each(0.0, 3.0),
  }) == []
}

test "a runtime that four plug-ins share is one cost, and not six pairs" {
  costs = [own("a", 10), Cost { plugins: ["a", "b", "c", "e"], mib: 80 }]
  expect found(five, App { costs }) == ["a|b|c|e 80"]
}

test "shared costs may overlap, even with a clash beside them" {
  costs = [
    Cost { plugins: ["a", "b", "c"], mib: 80 },
    Cost { plugins: ["a", "b", "d"], mib: 30 },
    Cost { plugins: ["c", "e"], at_least: 2, mib: 50 },
  ]

  expect found(five, App { costs, noise: 0.2 }) == ["a|b|c 80", "a|b|d 30", "c&e 50"]
}

test "two shared costs of one size aren't taken for one" {
  costs = [Cost { plugins: ["a", "b"], mib: 40 }, Cost { plugins: ["b", "c"], mib: 40 }]
  expect found(five, App { costs }) == ["a|b 40", "b|c 40"]
}

test "a clash is blamed on the plug-in that has it, and not on one that needs that" {
  costs = [Cost { plugins: ["b", "c"], at_least: 2, mib: 40 }]
  expect found(["a needs b", "b", "c"], App { costs }) == ["b&c 40"]
}
