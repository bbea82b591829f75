// Explains one metric's readings as a sum of costs.
import ./least_squares { Estimate, Fit }
import ./metrics { Metric, Noise }
import ./rules { Combination }
import ./trials { Reading }

// What a cost is paid for. The lists of plug-ins are sorted.
pub type Cause =
  | application
  | own(plugin: Text)
  | shared(plugins: List<Text>)  // Paid once if any of them is loaded, as a runtime is.
  | clash(plugins: List<Text>)   // Paid only if all of them are loaded.

pub fn Cause.applies_to(self, loaded: Combination) -> Bool {
  match self {
    :application => true
    :own(plugin) => loaded.has(plugin)
    :shared(plugins) => plugins.any(plugin => loaded.has(plugin))
    :clash(plugins) => plugins.all(plugin => loaded.has(plugin))
  }
}

pub fn Cause.plugins(self) -> List<Text> {
  match self {
    :application => []
    :own(plugin) => [plugin]
    :shared(plugins) | :clash(plugins) => plugins
  }
}

// How many times a cost counts towards what's saved by going from one combination to another.
pub fn Cause.times_saved(self, before: Combination, after: Combination) -> Int {
  claim -1 <= result <= 1
  claim if self is :shared(plugins) {
    (result == 1)
      == ((any plugin in plugins { before.has(plugin) })
        and (every plugin in plugins { not after.has(plugin) }))
  }

  (if @applies_to(before) { 1 } else { 0 }) - (if @applies_to(after) { 1 } else { 0 })
}

// The readings stay with the caller, who passes the same ones to each method that takes them.
pub type Costs { causes: List<Cause>, fit: Fit }

// Fits a cost to the application and to each plug-in, with none between plug-ins.
pub fn Costs.new(plugins: [Text], readings: [Reading], metric: Metric, noise: Noise) -> Costs {
  values = readings.map(reading => metric.of(reading.usage))
  var costs = Costs { causes: [], fit: Fit(values, values.map(value => noise.deviation(value))) }
  costs.add(:application, readings)
  for plugin in plugins { costs.add(:own(plugin), readings) }
  costs
}

pub fn Costs.add(edit self, cause: Cause, readings: [Reading]) {
  @fit.add(rows_where(readings, loaded => cause.applies_to(loaded)))
  @causes.push(cause)
}

// The cost that this cause would get if it were added, in standard errors.
pub fn Costs.score(self, cause: Cause, readings: [Reading]) -> F64 {
  @fit.score(rows_where(readings, loaded => cause.applies_to(loaded)))
}

// The same, for a cost that only these readings have.
pub fn Costs.score_of_rows(self, rows: [Int]) -> F64 { @fit.score(rows) }

pub fn rows_where(readings: [Reading], is_wanted: fn(Combination) -> Bool) -> List<Int> {
  var rows = List<Int>()
  for row, reading in readings {
    if is_wanted(reading.loaded) { rows.push(row) }
  }

  rows
}

pub fn Costs.between_plugins(self) -> List<Cause> {
  @causes.filter(cause => cause is :shared(_) | :clash(_))
}

// A circle is the plug-ins that share one cost.
pub fn Costs.circles(self) -> List<List<Text>> {
  @causes.filter_map(cause => if cause is :shared(plugins) { plugins } else { none })
}

// How many times further off the readings are than noise would explain, and at least 1.
pub fn Costs.misfit(self) -> F64 { @fit.misfit() }

// The score of a cause that would explain this share of what's still unexplained.
pub fn Costs.score_to_explain(self, share: F64) -> F64 { (share * @fit.excess_squares()).sqrt() }

// Whether the readings as a whole, or any one of them, are further off than noise is likely to be.
pub fn Costs.leaves_unexplained(self) -> Bool { @misfit() > 1.5 or @fit.largest_residual() > 5.0 }

// The sum of these causes' costs. Like the next two, it's none if the readings don't determine it.
pub fn Costs.amount(self, causes: [Cause]) -> Estimate? {
  @estimate(cause => if causes.has(cause) { 1 } else { 0 })
}

pub fn Costs.total(self, loaded: Combination) -> Estimate? {
  @estimate(cause => if cause.applies_to(loaded) { 1 } else { 0 })
}

pub fn Costs.saving(self, before: Combination, after: Combination) -> Estimate? {
  @estimate(cause => cause.times_saved(before, after))
}

// What the fit leaves unexplained widens the error.
fn Costs.estimate(self, times: fn(Cause) -> Int) -> Estimate? {
  estimate = try @fit.estimate(@causes.map(cause => F64(times(cause))))
  Estimate { ..estimate, error: estimate.error * @misfit() }
}
