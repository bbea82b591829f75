import random
import ./findings { Findings }
import ./metrics { Metric }
import ./pretend { App, Cost, Flaky, Hidden, Spell, needs, numbered, own, study_of }
import ./session
import ./trials { Trial }

fn needs_found(study: Study, made: [Trial]) -> List<Text> {
  found = Diagnosis(study, Tallies(made)).found
  found
    .map(need => "{study.names(need.failing).join("+")} > {study.names(need.missing).join(" ")}")
    .sorted()
}

fn needs_found_in(lines: [Text], hidden: [Hidden]) -> List<Text> {
  study = study_of(lines)
  needs_found(study, App { costs: [], hidden }.planned_trials(study))
}

test "a plug-in may be missing several, or need one that's missing another" {
  expect needs_found_in(numbered(8), [needs("p1", "p3"), needs("p1", "p6")]) == ["p1 > p3 p6"]
  expect needs_found_in(numbered(8), [needs("p1", "p3"), needs("p3", "p6")])
    == ["p1 > p3 p6", "p3 > p6"]
}

test "what the stated rules bring along isn't named" {
  expect needs_found_in(["a needs b", "b", "c needs d", "d"], [needs("a", "c")]) == ["a > c"]
}

test "a need is found behind another one" {
  expect needs_found_in(["a needs b", "b", "c", "d"], [needs("b", "c"), needs("a", "d")])
    == ["a > d", "b > c"]
}

test "another's found need isn't named if it can be spared" {
  hidden = [needs("p0", "p4"), Hidden { plugins: ["p4"], any_of: ["p1", "p0"] }]
  expect needs_found_in(numbered(5), hidden).has("p0 > p4")
}

test "one plug-in that's enough is found, though none of the others can go by itself" {
  joint = Hidden { plugins: ["p0", "p1"], any_of: ["p3"] }
  hidden = [needs("p3", "p0"), needs("p0", "p2"), needs("p3", "p1"), joint]
  expect needs_found_in(numbered(5), hidden).has("p0 > p2")
}

test "plug-ins that can only go together aren't taken for another's need" {
  hidden = [("p0", "p5"), ("p5", "p0"), ("p1", "p7"), ("p7", "p1"), ("p2", "p4")]
  expect needs_found_in(numbered(9), hidden.map(((a, b)) => needs(a, b)))
    == ["p0 > p5", "p1 > p7", "p2 > p4", "p5 > p0", "p7 > p1"]

  rings = List.filled_by(6, index => needs("p{index}", "p{(index + 2) % 6}"))
  expect needs_found_in(numbered(6), rings)
    == ["p0 > p2 p4", "p1 > p3 p5", "p2 > p0 p4", "p3 > p1 p5", "p4 > p0 p2", "p5 > p1 p3"]
}

test "two plug-ins may need a third only when they're together" {
  study = study_of(numbered(10) + ["old unused"])
  app = App {
    costs: [Cost { plugins: ["p2", "p7"], mib: 50 }],
    hidden: [Hidden { plugins: ["p2", "p7"], any_of: ["p4"] }],
  }

  failed = Trial { loaded: Set.of(["p1", "p2", "p7", "old"]), outcome: :crashed("boom") }
  made = app.planned_trials(study, earlier: [failed])
  findings = Findings(study, made)
  expect needs_found(study, made) == ["p2+p7 > p4"] and findings.diagnosis.culprits == []
  expect findings.joint_costs().map(cost => cost.cause) == [:shared(["p2", "p7"])]
}

test "no need is looked for if the set in use fails, or the failing plug-in is unused" {
  study = study_of(["a{each("", " unused")}", "b", "c"])
  app = App {
    costs: [],
    hidden: [needs("a", "b")],
    crashes: if study.in_use.has("a") { [["c"]] } else { [] },
  }

  diagnosis = Diagnosis(study, Tallies(app.planned_trials(study)))
  expect diagnosis.found == [] and diagnosis.culprits.has(only("a"))
}

test "a crash of a plug-in that has what it needs is still traced" {
  study = study_of(["a", "b", "c", "old unused"])
  app = App { costs: [], hidden: [needs("a", "b")], crashes: [["a", "old"]] }
  diagnosis = Diagnosis(study, Tallies(app.planned_trials(study)))
  expect diagnosis.culprits.map(culprit => study.names(culprit)) == [["a", "b", "old"]]
  expect not diagnosis.blames_part_of(diagnosis.culprits[0])
}

test "one crash by chance adds nothing to a need" {
  study = study_of(numbered(6))
  app = App { costs: [], hidden: [needs("p1", "p4")] }
  clean = app.planned_trials(study)
  at = each(0..clean.size)
  earlier = clean[..at] + [Trial { loaded: clean[at].loaded, outcome: :crashed("boom") }]
  expect needs_found(study, app.planned_trials(study, earlier)) == ["p1 > p4"]
}

test "a spell adds nothing to a need, even among plug-ins that can only go together" {
  set_time_limit(120s)
  study = study_of(numbered(6))
  (partner, needed) = each(("p5", "p4"), ("p4", "p3"))
  pairs = [("p0", partner), (partner, "p0"), ("p2", needed), ("p2", "p1")]
  app = App { costs: [], hidden: pairs.map(((a, b)) => needs(a, b)) }
  spell = Spell { first: each(1..=app.planned_trials(study).size), length: each(1, 2, 3, 6) }
  expect needs_found(study, App { ..app, spells: [spell] }.planned_trials(study))
    == ["p0 > {partner}", "p2 > p1 {needed}", "{partner} > p0"]
}

test "a plug-in that crashes now and then isn't said to need another" {
  study = study_of(numbered(12))
  app = App { costs: [], flaky: [Flaky { plugin: "p0", chance: 0.3 }] }
  expect needs_found(study, app.planned_trials(study, seed: 2)) == []
}

test "crashes by chance add no need and no culprit, and hide no real one" {
  set_time_limit(120s)
  study = study_of(numbered(each(12, 24)) + ["old unused"])
  (has_need, seed) = (each(false, true), each(0..4))
  app = App {
    costs: [],
    hidden: if has_need { [needs("p3", "p7")] } else { [] },
    crashes: [["old"]],
    flaky: [Flaky { plugin: "p{seed}", chance: each(0.1, 0.25, 0.4) }],
  }

  made = app.planned_trials(study, seed: seed)
  expect made.size <= session.usual_limit(study)
  blamed = Diagnosis(study, Tallies(made)).culprits.map(culprit => study.names(culprit).join("+"))
  if Tallies(made).have_settled_together(only("p{seed}")) {
    expect needs_found(study, made) == if has_need { ["p3 > p7"] } else { [] }
    expect blamed == ["old"]
  } else {
    // It happened to crash at every launch, so it can't be told from one that always does.
    expect needs_found(study, made) == []
    expect Set.of(blamed)
      == Set<Text>.of(["old", "p{seed}"] + app.hidden.flat_map(need => need.plugins))
  }
}

test "three needs among forty plug-ins are found within the usual limit" {
  set_time_limit(120s)
  study = study_of(numbered(40))
  var rng = random.new(each(0..3))
  chosen = rng.sample(study.plugins, 6)
  app = App {
    costs: List.filled_by(40, index => own("p{index}", 5 + index)),
    hidden: List.filled_by(3, index => needs(chosen[index], chosen[index + 3])),
    noise: 0.5,
  }

  made = app.planned_trials(study)
  expect made.size <= session.usual_limit(study)
  expect needs_found(study, made)
    == List.filled_by(3, index => "{chosen[index]} > {chosen[index + 3]}").sorted()
  measured = Findings(study, made).own_costs()
  for cost in app.costs {
    expect measured.any(
      found => found.plugins == cost.plugins
        and found.figures is some(figures)
        and (figures[Int(Metric.memory)].value - F64(cost.mib)).abs() < 2.0
    )
  }
}
