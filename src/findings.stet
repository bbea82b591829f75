// The answers that a study's trials give.
import ./costs { Cause, Costs }
import ./diagnosis { Diagnosis }
import ./interactions
import ./least_squares { Estimate }
import ./metrics { Metric }
import ./rows { Rows, has_settled_with, is_whole_row }
import ./rules { Combination, go_together }
import ./scatter { Measurement, Scatter }
import ./study { Study }
import ./tallies { Tallies }
import ./trials { Trial, is_hopeless, keep_rules }

pub type Findings {
  pub readonly study: read Study,
  pub readonly tallies: Tallies,
  pub readonly diagnosis: Diagnosis,
  fits: List<Costs>,  // In the order of Metric.all, as the next is.
  scatters: List<Scatter>,
  pub readonly rough_fits: List<Rough> = [],  // These hold for all of the report.
}
  // These are the stated rules. Only the diagnosis has the needs that were found.
  claim @study.has_plain_needs() and keep_rules(@tallies.trials, @study.rules)
  claim every culprit in @diagnosis.culprits { is_hopeless(@tallies.trials, culprit) }
  claim every need in @diagnosis.found { is_hopeless(@tallies.trials, need.part) }

// One estimate for each metric, in the order of Metric.all.
pub type Figures = List<Estimate>

pub fn Findings.new(study: Study, made: [Trial]) -> Findings {
  proved require study.has_plain_needs() and keep_rules(made, study.rules)
  claim identical(result.study, study) and identical(result.tallies.trials, made)

  tallies = Tallies(made)
  diagnosis = Diagnosis(study, tallies)
  fits = Metric.all.map(metric => interactions.explain(diagnosis.study, made, metric))
  scatters = Metric.all.map(metric => Scatter(metric, study.criteria, tallies))
  var findings = Findings { study, tallies, diagnosis, fits, scatters }
  findings.rough_fits = findings.judge_fits()
  findings
}

fn Findings.figures(self, ask: fn(Costs) -> Estimate?) -> Figures? {
  var figures = List<Estimate>()
  for fitted in @fits { figures.push(try ask(fitted)) }
  figures
}

// What the application costs with no plug-ins.
pub fn Findings.baseline(self) -> Figures? { @figures(fitted => fitted.total(Set())) }

// What these plug-ins cost between them, apart from what they share with others or need.
pub data OwnCost { plugins: List<Text>, figures: Figures? }

fn OwnCost.mib(self) -> F64? { (try @figures)[Int(Metric.memory)].value }

// A plug-in that clearly makes the application smaller has probably broken some part of it, such as
// a helper whose crash couldn't be seen.
pub fn OwnCost.is_too_good(self) -> Bool {
  @figures is some(figures)
    and figures.any(figure => figure.value < -interactions.convincing * figure.error)
}

// Dearest first.
pub fn Findings.own_costs(self) -> List<OwnCost> {
  claim every name in @study.plugins {
    if @study.is_testable(name) {
      any cost in result { cost.plugins.has(name) }
    }
  }

  // Plug-ins that can never be tested apart are in one row.
  claim every cost in result {
    every member in cost.plugins {
      every name in @study.plugins {
        if @study.is_testable(name) and go_together(@study.rules, member, name) {
          cost.plugins.has(name)
        }
      }
    }
  }

  // A plug-in that has settled shares one figure with just those that were in the same settled
  // trials. One that never has gets no figure.
  claim every cost in result {
    every member in cost.plugins {
      if has_settled_with(@tallies.trials, member) {
        is_whole_row(@study, @tallies.trials, cost.plugins)
          and identical(cost.figures, @combined_figures(cost.plugins))
      } else {
        cost.figures is none
      }
    }
  }

  rows = Rows(@study, @tallies)
  measured = rows.measured.map(plugins => OwnCost { plugins, figures: @combined_figures(plugins) })
  measured.sorted_by(cost => cost.mib().map(mib => -mib) else F64.infinity())
    + rows.unmeasured.map(plugins => OwnCost { plugins, figures: none })
}

// The fit is asked only for the sum of these plug-ins' costs, and never for a part of it.
fn Findings.combined_figures(self, plugins: [Text]) -> Figures? {
  causes = plugins.map(plugin => Cause.own(plugin))
  @figures(fitted => fitted.amount(causes))
}

// A shared cost or a clash. It has an amount for each metric in which it was found.
pub data JointCost { cause: Cause, amounts: List<Estimate?> }

pub fn Findings.joint_costs(self) -> List<JointCost> {
  causes = Set.of(@fits.flat_map(fitted => fitted.between_plugins()))
  joint = causes.map(cause => JointCost {
    cause,
    amounts: @fits.map(fitted => if fitted.between_plugins().has(cause) {
      fitted.amount([copy cause])
    } else {
      none
    }),
  })

  joint.sorted_by(cost => cost.amounts[Int(Metric.memory)].map(memory => -memory.value) else 0.0)
}

// Why a figure is called rough. The first two are doubts about the fit, and the last is about the
// readings that a measured saving rests on.
pub table Doubt | reason: Str {
  unexplained   | "some readings aren't explained by single plug-ins and pairs"
  contradicted  | "the report's costs don't bear out a saving that was measured"
  far_apart     | "repeated launches were far apart"
}

pub data Rough { metric: Metric, doubt: Doubt }

fn rough_where(doubt_of: fn(Metric) -> Doubt?) -> List<Rough> {
  Metric.all.filter_map(metric => Rough { metric, doubt: try doubt_of(metric) })
}

fn Findings.judge_fits(self) -> List<Rough> {
  contradicted = @contradicted_metrics()
  rough_where(metric => {
    if @fits[Int(metric)].leaves_unexplained() { return :unexplained }
    if contradicted.has(metric) { :contradicted } else { none }
  })
}

// The metrics in which the fit doesn't bear out some measured saving.
fn Findings.contradicted_metrics(self) -> Set<Metric> {
  var metrics = Set<Metric>()
  for left in @tallies.settled_combinations() {
    if not @study.in_use.has_all(left) { continue }
    for at, found in @measured(left) else [] {
      fitted = @fits[at].saving(@study.in_use, left) else continue
      if (fitted.value - found.estimate.value).abs() > found.leeway { metrics.add(Metric.all[at]) }
    }
  }

  metrics
}

// A measured saving is as rough as its readings, and a predicted one as the fit. Unexplained
// readings are left out, since every answer has a caution about those.
pub fn Findings.rough_saving(self, left: Combination) -> List<Rough> {
  found = @measured(left) else return @rough_fits.filter(rough => rough.doubt is not :unexplained)
  rough_where(metric => if found[Int(metric)].is_rough { :far_apart } else { none })
}

// What's saved in each metric by going from the set in use to this one, if both have settled.
fn Findings.measured(self, left: Combination) -> List<Measurement>? {
  (before, after) = (@tallies.of(@study.in_use), @tallies.of(left))
  if not before.has_settled() or not after.has_settled() { return none }
  @scatters.map(scatter => scatter.difference(before.usages, after.usages))
}

pub fn Findings.measured_saving(self, left: Combination) -> Figures? {
  (try @measured(left)).map(found => found.estimate)
}

// What the fit expects to be saved. It's none if the readings don't determine that.
pub fn Findings.predicted_saving(self, left: Combination) -> Figures? {
  @figures(fitted => fitted.saving(@study.in_use, left))
}
