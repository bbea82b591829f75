// The answers that a study's trials give.
import ./costs { Cause, Costs }
import ./diagnosis { Diagnosis, FoundNeed }
import ./interactions
import ./least_squares { Estimate }
import ./metrics { Metric }
import ./rows { Rows, has_settled_with, is_whole_row }
import ./rules { Combination, go_together, meets_needs }
import ./scatter { Measurement, Scatter }
import ./study { Study }
import ./trials { Tallies, Trial, is_hopeless, keep_rules, times_settled }

pub type Findings {
  pub readonly study: read Study,
  pub readonly tallies: Tallies,
  pub readonly diagnosis: Diagnosis,
  fits: List<Costs>,  // In the order of Metric.all, as the next is.
  scatters: List<Scatter>,
  pub readonly contradicted: List<Metric> = [],  // See `find_contradicted`.
}
  // These are the stated rules. Only the diagnosis has the needs that were found.
  claim @study.has_plain_needs() and keep_rules(@tallies.trials, @study.rules)
  claim every culprit in @diagnosis.culprits { is_hopeless(@tallies.trials, culprit) }
  claim every need in @diagnosis.found { is_hopeless(@tallies.trials, need.part) }

// One estimate for each metric, in the order of Metric.all.
pub type Figures = List<Estimate>

pub fn Findings.new(study: Study, made: [Trial]) -> Findings {
  proved require study.has_plain_needs() and keep_rules(made, study.rules)
  claim identical(result.study, study) and identical(result.tallies.trials, made)

  tallies = Tallies(made)
  diagnosis = Diagnosis(study, tallies)
  fits = Metric.all.map(metric => interactions.explain(diagnosis.study, made, metric))
  scatters = Metric.all.map(metric => Scatter(metric, study.criteria, tallies))
  var findings = Findings { study, tallies, diagnosis, fits, scatters }
  findings.contradicted = findings.find_contradicted()
  findings
}

fn Findings.figures(self, ask: fn(Costs) -> Estimate?) -> Figures? {
  var figures = List<Estimate>()
  for fitted in @fits { figures.push(try ask(fitted)) }
  figures
}

// What the application costs with no plug-ins.
pub fn Findings.baseline(self) -> Figures? { @figures(fitted => fitted.total(Set())) }

// What these plug-ins cost between them, apart from what they share with others or need.
pub data OwnCost { plugins: List<Text>, figures: Figures? }

// A plug-in that clearly makes the application smaller has probably broken some part of it, such as
// a helper whose crash couldn't be seen.
pub fn OwnCost.is_too_good(self) -> Bool {
  @figures is some(figures)
    and figures.any(figure => figure.value < -interactions.convincing * figure.error)
}

// Dearest first.
pub fn Findings.own_costs(self) -> List<OwnCost> {
  claim every name in @study.plugins {
    if @study.is_testable(name) {
      any cost in result { cost.plugins.has(name) }
    }
  }

  // Plug-ins that can never be tested apart are in one row.
  claim every cost in result {
    every member in cost.plugins {
      every name in @study.plugins {
        if @study.is_testable(name) and go_together(@study.rules, member, name) {
          cost.plugins.has(name)
        }
      }
    }
  }

  // A plug-in that has settled shares one figure with just those that were in the same settled
  // trials. One that never has gets no figure.
  claim every cost in result {
    every member in cost.plugins {
      if has_settled_with(@tallies.trials, member) {
        is_whole_row(@study, @tallies.trials, cost.plugins)
          and identical(cost.figures, @combined_figures(cost.plugins))
      } else {
        cost.figures is none
      }
    }
  }

  rows = Rows(@study, @tallies)
  measured = rows.measured.map(plugins => OwnCost { plugins, figures: @combined_figures(plugins) })
  measured.sorted_by(cost => cost.figures.map(figures => -figures[0].value) else F64.infinity())
    + rows.unmeasured.map(plugins => OwnCost { plugins, figures: none })
}

// The fit is asked only for the sum of these plug-ins' costs, and never for a part of it.
fn Findings.combined_figures(self, plugins: [Text]) -> Figures? {
  causes = plugins.map(plugin => Cause.own(plugin))
  @figures(fitted => fitted.amount(causes))
}

// A shared cost or a clash. It has an amount for each metric in which it was found.
pub data JointCost { cause: Cause, amounts: List<Estimate?> }

pub fn Findings.joint_costs(self) -> List<JointCost> {
  causes = Set.of(@fits.flat_map(fitted => fitted.between_plugins()))
  joint = causes.map(cause => JointCost {
    cause,
    amounts: @fits.map(fitted => if fitted.between_plugins().has(cause) {
      fitted.amount([copy cause])
    } else {
      none
    }),
  })

  joint.sorted_by(cost => cost.amounts[0].map(memory => -memory.value) else 0.0)
}

// The metrics whose readings differ from the fit by more than noise.
pub fn Findings.unexplained(self) -> List<Metric> {
  Metric.all.filter(metric => @fits[Int(metric)].leaves_unexplained())
}

// The other metrics in which the fit doesn't bear out some measured saving.
fn Findings.find_contradicted(self) -> List<Metric> {
  var metrics = Set<Metric>()
  for left in @tallies.settled_combinations() {
    if not @study.in_use.has_all(left) { continue }
    for at, found in @measured(left) else [] {
      fitted = @fits[at].saving(@study.in_use, left) else continue
      if (fitted.value - found.estimate.value).abs() > found.leeway { metrics.add(Metric.all[at]) }
    }
  }

  Metric.all.filter(metric => metrics.has(metric) and not @unexplained().has(metric))
}

// The metrics in which a measured saving rests on repeats that were far apart.
pub fn Findings.far_apart(self, left: Combination) -> List<Metric> {
  found = @measured(left) else return []
  Metric.all.filter(metric => found[Int(metric)].is_rough)
}

// What's saved in each metric by going from the set in use to this one, if both have settled.
fn Findings.measured(self, left: Combination) -> List<Measurement>? {
  (before, after) = (@tallies.of(@study.in_use), @tallies.of(left))
  if not before.has_settled() or not after.has_settled() { return none }
  @scatters.map(scatter => scatter.difference(before.usages, after.usages))
}

pub type Saving =
  | expected(figures: Figures, is_measured: Bool)
  | ends_failure(culprit: Combination)  // What a failure costs isn't known, and it isn't nothing.
  | starts_failure(unmet: List<FoundNeed>)
  | leaves_failure(left: Combination)  // It always fails, and no need or culprit says why.
  | unmeasured

// `removed` includes the plug-ins that need the unwanted ones. `remaining_culprits` would still
// make the application fail.
pub data Removal {
  removed: Combination,
  saving: Saving,
  remaining_culprits: List<Combination> = [],
}

fn Removal.warns_of_failure(self) -> Bool {
  @saving is :starts_failure(_) | :leaves_failure(_) or not @remaining_culprits.is_empty()
}

// Predicts the effect of taking plug-ins out of those in use.
pub fn Findings.removal(self, unwanted: Combination) -> Removal {
  // The unwanted plug-ins go, and so does each one that's stated to need one that goes.
  claim result.removed == @study.in_use.difference(@study.rules.without(@study.in_use, unwanted))
  claim every name in unwanted { result.removed.has(name) == @study.in_use.has(name) }
  claim every need in @study.rules.needs {
    if @study.in_use.has(need.plugin) and result.removed.has(need.needed) {
      result.removed.has(need.plugin)
    }
  }

  // Nothing goes that could have stayed.
  claim every other: Combination {
    if meets_needs(@study.rules, other)
        and (every name in other { @study.in_use.has(name) and not unwanted.has(name) }) {
      every name in other { not result.removed.has(name) }
    }
  }

  // A figure counts as measured exactly when the set in use and what's left have both settled.
  claim if result.saving is :expected(_, is_measured) {
    is_measured
      == (times_settled(@tallies.trials, @study.in_use) > 0
        and times_settled(@tallies.trials, @study.rules.without(@study.in_use, unwanted)) > 0)
  }

  // The set in use is said to fail only if it has failed beyond one spell, and has never settled.
  claim if result.saving is :ends_failure(_) or not result.remaining_culprits.is_empty() {
    is_hopeless(@tallies.trials, @study.in_use)
  }

  // What's left is never said to fail if it has settled.
  claim if result.saving is :starts_failure(_) | :leaves_failure(_)
      or not result.remaining_culprits.is_empty() {
    times_settled(@tallies.trials, @study.rules.without(@study.in_use, unwanted)) == 0
  }

  // Nor has a set that the answer blames ever settled, or failed in just one spell.
  claim if result.saving is :ends_failure(culprit) { is_hopeless(@tallies.trials, culprit) }
  claim if result.saving is :leaves_failure(left) { is_hopeless(@tallies.trials, left) }
  claim every culprit in result.remaining_culprits { is_hopeless(@tallies.trials, culprit) }

  // Rule 17 in NOTES.md. If what's left always fails, the answer says that something fails.
  claim if @tallies.always_fails(@study.rules.without(@study.in_use, unwanted)) {
    result.saving is :starts_failure(_) | :leaves_failure(_)
      or not result.remaining_culprits.is_empty()
  }

  after = @study.rules.without(@study.in_use, unwanted)
  removal = @diagnosed_removal(after)
  if removal.warns_of_failure() or not @tallies.always_fails(after) { return removal }
  Removal { removed: removal.removed, saving: :leaves_failure(after) }
}

// Goes by the needs and the culprits that have been found.
fn Findings.diagnosed_removal(self, after: Combination) -> Removal {
  before = @study.in_use
  removed = before.difference(after)
  culprits = @diagnosis.failing_parts(before)
  prove every culprit in culprits { is_hopeless(@tallies.trials, culprit) }
  if @tallies.of(before).has_settled() {
    return Removal { removed, saving: @saving_from_working(after, culprits) }
  }

  is_blamed = not culprits.is_empty() and @tallies.always_fails(before)
  ended = culprits.first_where(culprit => not after.has_all(culprit))
  if @tallies.of(after).has_settled() {
    if is_blamed {
      return Removal { removed, saving: :ends_failure(ended else before) }
    }

    return Removal { removed, saving: if ended is none { @predicted(after) } else { :unmeasured } }
  }

  unmet = @diagnosis.unmet_by(after, @tallies)
  taken_away = unmet.filter(need => before.has_all(need.missing))
  if not taken_away.is_empty() {
    return Removal { removed, saving: :starts_failure(taken_away) }
  }

  if not is_blamed {
    // A part may fail just for want of the rest, so only trials of the whole can tell.
    is_sound = ended is none and unmet.is_empty()
    return Removal { removed, saving: if is_sound { @predicted(after) } else { :unmeasured } }
  }

  Removal {
    removed,
    saving: if ended is some(culprit) { :ends_failure(culprit) } else { @predicted(after) },
    remaining_culprits: culprits.filter(culprit => after.has_all(culprit)),
  }
}

// The set in use has settled, so its culprits are parts whose needs are still being looked for.
fn Findings.saving_from_working(self, after: Combination, culprits: [Combination]) -> Saving {
  if @measured(after) is some(found) { return :expected(found.map(one => one.estimate), true) }
  unmet = @diagnosis.unmet_by(after, @tallies)
  if not unmet.is_empty() { return :starts_failure(unmet) }
  if not @diagnosis.study.rules.allows(after) and not @tallies.of(after).failures.is_empty() {
    return :unmeasured  // It may have failed for want of a found need, or only in a spell.
  }

  may_fail =
    culprits.any(part => after.has_all(part) and @tallies.smallest_settled(part, after) is none)
  if may_fail { :unmeasured } else { @predicted(after) }
}

fn Findings.predicted(self, after: Combination) -> Saving {
  figures = @figures(fitted => fitted.saving(@study.in_use, after)) else return :unmeasured
  :expected(figures, false)
}
