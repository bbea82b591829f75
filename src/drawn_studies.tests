// Whole studies of five plug-ins with drawn rules and faults, checked against the truth.
import random
import ./findings { Figures, Findings, mib, own_memory, unexplained }
import ./metrics { Metric }
import ./pretend { App, Cost, Hidden, Spell, numbered, own, study_of }
import ./removal { Removal, removal_of, saved_memory }
import ./rules { Combination }
import ./session
import ./study { Study }
import ./trials { Trial }

type Plugin = Int where 0 <= it < 5

// Something that's so of two plug-ins, or of one if both are the same.
type Fact =
  | stated_need(Plugin, Plugin)
  | stated_exclusion(Plugin, Plugin)
  | unused(Plugin)
  | crash(Plugin, Plugin)
  | hidden_need(Plugin, Plugin)
  | either_need(Plugin, Plugin, Plugin)  // The first needs one of the other two.
  | joint_need(Plugin, Plugin, Plugin)   // The first two together need the third.

type Facts = List<Fact> where it.size <= 6

fn studio_of(facts: Facts) -> (Study, App) {
  var lines = numbered(5)
  var app = App { costs: List.filled_by(5, index => own("p{index}", 10 << index)) }
  for fact in facts {
    match fact {
      :stated_need(a, b) => lines[a].add(" needs p{b}")
      :stated_exclusion(a, b) => lines[a].add(" excludes p{b}")
      :unused(a) => lines[a].add(" unused")
      :crash(a, b) => app.crashes.push(["p{a}", "p{b}"])
      :hidden_need(a, b) => app.hidden.push(pretend.needs("p{a}", "p{b}"))
      :either_need(a, b, c) =>
        app.hidden.push(Hidden { plugins: ["p{a}"], any_of: ["p{b}", "p{c}"] })
      :joint_need(a, b, c) =>
        app.hidden.push(Hidden { plugins: ["p{a}", "p{b}"], any_of: ["p{c}"], leaks: true })
    }
  }

  (study_of(lines), app)
}

test "a removal whose own trial failed gets no figure, though a part of what's left has settled" {
  (study, app) = studio_of([:joint_need(0, 1, 2), :either_need(4, 1, 0), :hidden_need(0, 4)])
  expect saved_memory(Findings(study, app.planned_trials(study)), ["p2"]) == "fails"
}

fn has_settled(made: [Trial], loaded: Combination) -> Bool {
  made.any(trial => trial.loaded == loaded and trial.outcome is :settled(_))
}

fn was_tried(made: [Trial], loaded: Combination) -> Bool {
  made.any(trial => trial.loaded == loaded)
}

fn expect_no_false_alarm(study: Study, made: [Trial]) {
  findings = Findings(study, made)
  for unwanted in pretend.subsets(study.names(study.in_use)) {
    removal = removal_of(findings, unwanted)
    says_still_fails = not removal.remaining_culprits.is_empty()
    if says_still_fails or removal.saving is :ends_failure(_) {
      expect was_tried(made, study.in_use) and not has_settled(made, study.in_use)
    }

    if says_still_fails { expect not has_settled(made, removal.split.left) }
  }
}

test "the set in use is tried, and no set that settled is ever said to fail" (facts: Facts) {
  set_time_limit(120s)
  (study, app) = studio_of(facts)
  made = app.planned_trials(study)
  expect made.all(trial => study.rules.allows(trial.loaded))
  if not study.rules.allows(study.in_use) { return }
  expect was_tried(made, study.in_use)
  for count in 0..=made.size { expect_no_false_alarm(study, made[..count]) }
}

fn works(app: App, loaded: Combination) -> Bool {
  var rng = random.new(1)
  app.trial(loaded, edit rng).outcome is :settled(_)
}

test "if the set in use works, each removal gets its true saving or is said to fail" (
  facts: Facts,
) {
  set_time_limit(120s)
  (study, app) = studio_of(facts)
  if not study.rules.allows(study.in_use) or not works(app, study.in_use) { return }
  made = app.planned_trials(study)
  expect made.size <= session.usual_limit(study)
  expect_true_answers(facts, made)
}

test "own costs that no trial can split get no figure, and the others still do" {
  facts: Facts = [
    :either_need(0, 1, 2),
    :hidden_need(2, 0),
    :crash(2, 1),
    :unused(1),
    :stated_need(1, 0),
  ]
  (study, app) = studio_of(facts)
  made = app.planned_trials(study)
  expect own_memory(Findings(study, made)) == ["p4 160", "p3 80", "p0 ?", "p1 ?", "p2 ?"]
  expect study.plugins.filter(name => can_be_split_off(study, app, [name])) == ["p3", "p4"]
  expect_true_answers(facts, made)
}

// Whether trials could tell what these plug-ins cost. They can't if there's a way to shift costs
// among the five that changes the sum for these, and the total of no combination that works.
fn can_be_split_off(study: Study, app: App, plugins: [Text]) -> Bool {
  working = pretend.subsets(study.plugins)
    .filter(loaded => study.rules.allows(loaded) and works(app, loaded))
  var shifts: List<List<Int>> = [[]]
  for _ in study.plugins {
    shifts = shifts.flat_map(shift => [-2, -1, 0, 1, 2].map(amount => shift + [amount]))
  }

  not shifts.any(
    shift => shifted(study, shift, Set.of(plugins)) != 0
      and working.all(loaded => shifted(study, shift, loaded) == 0)
  )
}

fn shifted(study: Study, shift: [Int], loaded: Combination) -> Int {
  var total = 0
  for at, name in study.plugins {
    if loaded.has(name) { total += shift[at] }
  }

  total
}

// The set in use works, and the study is finished.
fn expect_true_answers(facts: Facts, made: [Trial]) {
  (study, app) = studio_of(facts)
  findings = Findings(study, made)
  for cost in findings.own_costs() {
    if cost.figures is none and cost.plugins.any(name => study.in_use.has(name)) {
      expect not can_be_split_off(study, app, cost.plugins)
    }
  }

  for need in findings.diagnosis.found {
    whole = study.rules.with_needs(need.part.union(need.missing))
    expect not works(app, need.part) and works(app, whole)
    expect need.missing.all(name => not works(app, study.rules.without(whole, rules.only(name))))
  }

  for unwanted in pretend.subsets(study.names(study.in_use)) {
    after = study.rules.without(study.in_use, unwanted)
    answer = saved_memory(findings, unwanted.keys())
    truth = (app.true_usage(study.in_use).memory_kib - app.true_usage(after).memory_kib) / 1024
    expect removal_of(findings, unwanted).split.removed == study.in_use.difference(after)

    // The plan doesn't try every set. It can miss a joint need, and where there's more than one
    // answer with no plug-in to spare, removals are judged by the one that it found.
    if works(app, after) {
      may_have_other_answer = not findings.diagnosis.study.rules.allows(after)
        and facts.any(fact => fact is :either_need(_, _, _) | :joint_need(_, _, _))
      expect answer == "{truth}" or (may_have_other_answer and (answer == "fails" or answer == "?"))
    } else {
      expect answer == "fails"
        or (not was_tried(made, after) and facts.any(fact => fact is :joint_need(_, _, _)))
    }
  }
}

// Whether the answer has a figure, and no word of a failure.
fn is_offered(removal: Removal) -> Bool {
  removal.saving is :expected(_, _) and removal.remaining_culprits.is_empty()
}

test "whichever plug-ins are then marked as unused, no need is lost, and no failure is offered" (
  facts: Facts,
  is_marked: [Bool; 5],
) {
  set_time_limit(120s)
  (study, app) = studio_of(facts)
  earlier = app.planned_trials(study)
  shown = Findings(study, earlier).diagnosis.found
  marked = Set.of(List.filled_by(5, at => at).filter(at => is_marked[at]).map(at => "p{at}"))
  changed = Study { ..study, in_use: study.rules.without(study.in_use, marked) }
  if not study.rules.allows(changed.in_use) { return }

  // If one that was needed has gone, and another may do instead, the answers are looked for afresh.
  may_change = facts.any(fact => fact is :either_need(_, _, _))
    and shown.any(need => not changed.in_use.has_all(need.missing))
  kept = shown.filter(_ => not may_change)

  made = app.planned_trials(changed, earlier)
  expect was_tried(made, changed.in_use)
  for count in earlier.size..=made.size {
    findings = Findings(changed, made[..count])
    expect kept.all(need => findings.diagnosis.found.has(need))

    expect_no_false_alarm(changed, made[..count])
    for unwanted in pretend.subsets(changed.names(changed.in_use))[1..] {
      left = changed.rules.without(changed.in_use, unwanted)
      lacks = kept.any(
        need => left.has_all(need.part)
          and not left.has_all(need.missing)
          and findings.tallies.smallest_settled(need.failing, left) is none
      )
      if findings.tallies.always_fails(left) or lacks {
        expect not is_offered(removal_of(findings, unwanted))
      }
    }
  }
}

test "a need stays as it was found once its plug-in is unused, though an unused one would do too" {
  facts: Facts = [:either_need(3, 1, 0), :unused(0), :stated_need(0, 3)]
  (study, app) = studio_of(facts)
  made = app.planned_trials(study)
  marked = studio_of(facts + [:unused(3)]).0
  expect Findings(marked, made).diagnosis.found.map(need => need.missing) == [rules.only("p1")]
}

// Whatever is said to fail really does. A found need may also be met in some other way.
fn expect_true_blame(study: Study, app: App, made: [Trial]) {
  findings = Findings(study, made)
  expect findings.diagnosis.culprits.all(culprit => not works(app, culprit))
  expect findings.diagnosis.found.all(need => not works(app, need.part))
  for unwanted in pretend.subsets(study.names(study.in_use)) {
    removal = removal_of(findings, unwanted)
    if removal.saving is :ends_failure(_) or not removal.remaining_culprits.is_empty() {
      expect not works(app, study.in_use)
    }

    after = study.rules.without(study.in_use, unwanted)
    if removal.saving is :starts_failure(unmet) and works(app, after) {
      expect unmet.all(need => findings.tallies.smallest_settled(need.failing, after) is none)
    }
  }
}

type Launches = Int where 1 <= it <= 12

test "wherever a spell comes, the run ends soon, and only real failures are blamed" (
  facts: Facts,
  place: u8,
  length: Launches,
  leaks: Bool,
) {
  set_time_limit(120s)
  (study, sound) = studio_of(facts)
  if not study.rules.allows(study.in_use) { return }
  first = 1 + Int(place) % sound.planned_trials(study).size
  app = App { ..sound, spells: [Spell { first, length, leaks }] }

  var made = List<Trial>()
  loop {
    spell_from = max(made.size + 1, first)
    is_finished = app.run(study, edit made)
    expect min(made.size + 1, first + length) - spell_from <= 5
    if is_finished { break }
  }

  expect made.size >= first + length
  for count in first..=made.size { expect_true_blame(study, sound, made[..count]) }
  if works(sound, study.in_use) { expect_true_answers(facts, made) }
}

// Runs the study until it's finished, which may take five runs.
fn run_to_end(study: Study, app: App) -> List<Trial> {
  var made = List<Trial>(), runs = 1
  while not app.run(study, edit made) {
    runs += 1
    expect runs <= 5
  }

  made
}

test "whichever crashes spoil the next launch, the study finishes, and only real failures are blamed" (
  facts: Facts,
  spoils: [Bool; 5],
  place: u8,
) {
  set_time_limit(120s)
  (study, sound) = studio_of(facts)
  if not study.rules.allows(study.in_use) { return }
  spoilers = List.filled_by(5, at => at).filter(at => spoils[at]).map(at => "p{at}")
  made = run_to_end(study, App { ..sound, spoilers })
  for count in 0..=made.size { expect_true_blame(study, sound, made[..count]) }
  if works(sound, study.in_use) { expect_true_answers(facts, made) }

  // Wherever the application then breaks for good, the run still ends soon.
  var broken = copy made[..Int(place) % made.size]
  first = broken.size + 1
  expect not App { ..sound, spells: [Spell { first, length: 1000 }] }.run(study, edit broken)
  expect broken.size < first + 5
  expect_true_blame(study, sound, broken)
}

test "wherever a plug-in that spoils the next launch is listed, it alone is blamed" {
  set_time_limit(120s)
  count = each(1..=10)
  (at, clause) = (each(0..count), each("", " unused"))
  study =
    study_of(List.filled_by(count, index => if index == at { "old{clause}" } else { "p{index}" }))
  made = run_to_end(study, App { costs: [], crashes: [["old"]], spoilers: ["old"] })
  diagnosis = Findings(study, made).diagnosis
  expect diagnosis.culprits == [rules.only("old")] and diagnosis.found == []
}

test "a spoiled launch and a spell don't add up to blame" {
  set_time_limit(120s)
  study = study_of(["a", "b", "old unused", each("c", "c needs a")])
  sound = App { costs: [], crashes: [["old"]], spoilers: ["old"] }
  spell = Spell { first: each(1..=run_to_end(study, sound).size), length: each(1, 2) }
  diagnosis = Findings(study, run_to_end(study, App { ..sound, spells: [spell] })).diagnosis
  expect diagnosis.culprits == [rules.only("old")] and diagnosis.found == []
}

// A few rules, and three costs that two or three plug-ins share, or pay only if all are loaded.
fn tangled_studio(seed: Int) -> (Study, App) {
  var rng = random.new(seed)
  facts = List.filled_by(rng.below(5), _ => match rng.below(6) {
    0 => Fact.unused(rng.below(5))
    1 => Fact.stated_exclusion(rng.below(5), rng.below(5))
    2 => Fact.hidden_need(rng.below(5), rng.below(5))
    else => Fact.stated_need(rng.below(5), rng.below(5))
  })

  (study, plain) = studio_of(facts)
  costs = List.filled_by(3, at => {
    plugins = rng.sample(study.plugins, rng.between(2, 3))
    Cost { plugins, at_least: if rng.chance(0.5) { 1 } else { plugins.size }, mib: 20 + 15 * at }
  })

  (study, App { ..plain, base_mib: 10, costs })
}

test "whatever plug-ins cost together, each one's figures are true or are called rough" {
  set_time_limit(120s)
  (study, app) = tangled_studio(each(0..500))
  if not study.rules.allows(study.in_use) or not works(app, study.in_use) { return }
  findings = Findings(study, app.planned_trials(study))
  if not unexplained(findings).is_empty() { return }

  for name in study.in_use {
    if removal_of(findings, rules.only(name)).saving is :expected(figures, _) {
      expect_difference(
        figures,
        app,
        study.in_use,
        study.rules.without(study.in_use, rules.only(name)),
      )
    }
  }

  in_joint_costs = Set.of(findings.joint_costs().flat_map(cost => cost.cause.plugins()))
  for cost in findings.own_costs() {
    row = Set.of(cost.plugins)
    alone = findings.diagnosis.study.rules.with_needs(row)
    if cost.figures is some(figures)
        and works(app, alone)
        and works(app, alone.difference(row))
        and not in_joint_costs.has_any(row) {
      expect_difference(figures, app, alone, alone.difference(row))
    }
  }
}

// The fit may be five deviations, or 2 MiB here, from each of the two without being called rough.
fn expect_difference(figures: Figures, app: App, before: Combination, after: Combination) {
  truth = F64(app.true_usage(before).memory_kib - app.true_usage(after).memory_kib) / 1024.0
  expect (figures[Int(Metric.memory)].value - truth).abs() < 4.0
}

test "whichever trials were made, each plug-in is in one row, and any figure is that row's true sum" (
  facts: Facts,
  was_made: [Bool; 32],
) {
  (study, app) = studio_of(facts)
  var made = List<Trial>(), rng = random.new(1)
  for at, loaded in pretend.subsets(study.plugins) {
    if was_made[at] and study.rules.allows(loaded) { made.push(app.trial(loaded, edit rng)) }
  }

  own_costs = Findings(study, made).own_costs()
  allowed = app.all_trials(study)
  expect own_costs.flat_map(cost => cost.plugins).sorted()
    == study.plugins.filter(name => allowed.any(trial => trial.loaded.has(name)))
  for cost in own_costs {
    truth = app.costs.filter(paid => cost.plugins.has(paid.plugins[0])).sum(paid => paid.mib)
    if cost.figures is not none { expect mib(cost.figures) == "{truth}" }
  }
}
