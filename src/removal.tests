import ./findings { mib, own_memory, unexplained }
import ./pretend { App, Cost, Hidden, own, study_of }
import ./trials { Trial }

// The answer before anything has been watched.
pub fn removal_of(findings: Findings, unwanted: Combination) -> Removal {
  Removal(findings, SlowCosts(findings.diagnosis.study, []), unwanted)
}

pub fn saved_memory(findings: Findings, unwanted: [Text]) -> Text {
  match removal_of(findings, Set.of(unwanted)).saving {
    :expected(figures, _) => mib(figures)
    :ends_failure(culprit) => "ends {findings.study.names(culprit).join("+")}"
    :starts_failure(_) | :leaves_failure(_) => "fails"
    :unmeasured => "?"
  }
}

test "a removal takes dependents with it, and frees a shared cost only with its last user" {
  study = study_of(["a", "b needs a", "c", "d needs e", "e needs d"])
  shared = Cost { plugins: ["b", "c", "e"], mib: 100 }
  app = App { costs: [own("a", 1), own("b", 2), own("c", 4), own("d", 8), own("e", 16), shared] }
  findings = Findings(study, app.planned_trials(study))
  expect own_memory(findings) == ["d+e 24", "c 4", "b 2", "a 1"]
  expect saved_memory(findings, ["a"]) == "3"
  expect saved_memory(findings, ["c", "d"]) == "28"
  expect saved_memory(findings, ["a", "c", "d"]) == "131"
  expect unexplained(findings) == []
}

test "a clash between two that a plug-in needs isn't promised as that plug-in's saving" {
  study = study_of(["p0", "p1 needs p3 p0", "p2 unused", "p3", "p4 excludes p0 p2 unused"])
  app = App { costs: [own("p1", 7), Cost { plugins: ["p0", "p3"], at_least: 2, mib: 31 }] }
  findings = Findings(study, app.planned_trials(study))
  expect saved_memory(findings, ["p1"]) == "7" and own_memory(findings).has("p1 7")
}

test "a clash isn't hidden by a runtime that the same two share with a third" {
  study = study_of(["a", "b", "c"])
  clash = Cost { plugins: ["a", "b"], at_least: 2, mib: 117 }
  app = App { costs: [own("b", 58), Cost { plugins: ["a", "b", "c"], mib: 102 }, clash] }
  expect saved_memory(Findings(study, app.planned_trials(study)), ["b"]) == "175"
}

test "a plug-in that fails gets no figure, and nor does ending a failure" {
  study = study_of(["a", "b", "c", "d"])
  app = App {
    costs: [own("b", 2), own("c", 4), own("d", 8)],
    crashes: [["a"]],
    leaks: [["b", "c"]],
  }

  findings = Findings(study, app.planned_trials(study))
  expect own_memory(findings) == ["d 8", "c 4", "b 2", "a ?"]
  expect saved_memory(findings, ["a"]) == "ends a"
  expect saved_memory(findings, ["c"]) == "ends b+c"
  expect saved_memory(findings, ["d"]) == "8"
  expect removal_of(findings, rules.only("d")).remaining_culprits.size == 2
}

test "a removal that leaves a set that has settled ends the failure, whatever was blamed" {
  study = study_of(["a", "b", "c needs a b", "d"])
  app = App { costs: [], hidden: [pretend.needs("a", "b")], crashes: [["c", "d"]] }
  findings = Findings(study, app.planned_trials(study))
  expect saved_memory(findings, ["d"]) == "ends a+b+c+d"
  expect removal_of(findings, rules.only("d")).remaining_culprits == []
}

test "a removal gets no figure while it may take away what a failing plug-in needs" {
  study = study_of(["a", "b", "c", "d"])
  app = App { costs: [own("a", 1), own("b", 2), own("c", 4)], hidden: [pretend.needs("a", "b")] }
  made = app.planned_trials(study)
  in_use_at = made.find_where(trial => trial.loaded == study.in_use) else panic("it's always tried")
  findings = Findings(study, made[..in_use_at + 1])
  expect saved_memory(findings, ["b"]) == "?" and saved_memory(findings, ["a"]) == "1"
}

test "a found need may be removed if something else has been seen to do instead" {
  study = study_of(["a", "b", "c", "d"])
  app = App {
    costs: [own("b", 2), own("c", 2)],
    hidden: [Hidden { plugins: ["a"], any_of: ["b", "c"] }],
  }

  findings = Findings(study, app.all_trials(study).filter(trial => trial.loaded.size != 3))
  expect saved_memory(findings, [each("b", "c")]) == "2"
  expect saved_memory(findings, ["b", "c"]) == "fails"
}

test "a spell doesn't make a removal fail if something else has been seen to do instead" {
  study = study_of(["a", "b", "c", "d"])
  app = App {
    costs: [own("b", 2), own("c", 2)],
    hidden: [Hidden { plugins: ["a"], any_of: ["b", "c"] }],
  }

  removed = each("b", "c")
  after = study.rules.without(study.in_use, rules.only(removed))
  earlier = app.all_trials(study).filter(trial => trial.loaded.size != 3)
    + [Trial { loaded: after, outcome: :crashed("no display") }]
  findings = Findings(study, earlier)
  is_needed = findings.diagnosis.found[0].missing.has(removed)
  expect saved_memory(findings, [removed]) == if is_needed { "?" } else { "2" }
  expect saved_memory(Findings(study, app.planned_trials(study, earlier)), [removed]) == "2"
}

test "plug-ins that only ever settled together get one figure" {
  study = study_of(["a needs b", "b"])
  made = App { costs: [own("a", 1), own("b", 2)] }.all_trials(study)
  findings = Findings(study, made.filter(trial => trial.loaded.size != 1))
  expect own_memory(findings) == ["a+b 3"]
  expect saved_memory(findings, ["a"]) == "?" and saved_memory(findings, ["b"]) == "3"
}

test "failed trials change no cost" (failures: List<(u8, Bool)>) {
  study = study_of(["a", "b", "c"])
  app = App { costs: [own("a", 9), Cost { plugins: ["b", "c"], mib: 50 }], noise: 1.0 }
  settled = app.all_trials(study)
  failed = failures.map(((at, crashed)) => Trial {
    loaded: settled[Int(at) % settled.size].loaded,
    outcome: if crashed { :crashed("boom") } else { :never_settled(1) },
  })

  (clean, mixed) = (Findings(study, settled), Findings(study, failed + settled))
  expect own_memory(mixed) == own_memory(clean) and mib(mixed.baseline()) == mib(clean.baseline())
  expect saved_memory(mixed, ["b", "c"]) == saved_memory(clean, ["b", "c"])
}
