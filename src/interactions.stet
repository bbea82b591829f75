// Finds the costs that lie between plug-ins: those they share, and those of a clash.
//
// Such a cost is believed only on two kinds of evidence. A pair that ran by itself has to differ
// from the sum of its parts, and the cost has to improve the fit to all the readings.
import ./costs { Cause, Costs }
import ./metrics { Metric, Noise }
import ./study { Pair, Study }
import ./trials { Reading, Tallies, Trial }

// In standard errors. Hundreds of pairs are weighed, so chance alone often reaches 3.
pub const convincing = 4.0
const still_convincing = 3.5  // Lower, so that a cost doesn't come and go on the border.
const surprising = 2.5

// A pair that costs less than the sum of its parts, or more.
pub data Surprise { pair: Pair, is_cheaper: Bool }

pub data Explanation { costs: Costs, surprises: List<Surprise> }

// What every fit of one metric starts from.
type Evidence { plugins: List<Text>, readings: List<Reading>, metric: Metric, noise: Noise }

pub fn explain(study: Study, made: [Trial], metric: Metric) -> Explanation {
  tallies = Tallies(made)
  evidence = Evidence {
    plugins: study.plugins,
    readings: trials.readings(made),
    metric,
    noise: Noise(metric, study.criteria, tallies),
  }

  surprises = evidence.surprises(study, tallies)
  Explanation { costs: evidence.select(surprises), surprises }
}

// Compares each pair that ran by itself with what its two halves cost alone.
fn Evidence.surprises(self, study: Study, tallies: Tallies) -> List<Surprise> {
  singles = study.singles()
  alone = @readings.filter(reading => reading.loaded.is_empty() or singles.has(reading.loaded))
  separate = Costs(@plugins, alone, @metric, @noise)
  study.pairs().filter_map(pair => {
    values = tallies.of(pair.loaded).usages.map(usage => @metric.of(usage))
    if values.is_empty() { return none }
    expected = try separate.total(pair.loaded)
    count = F64(values.size)
    mean = values.sum() / count
    error = (expected.error.powi(2) + @noise.deviation(mean).powi(2) / count).sqrt()
    if (mean - expected.value).abs() < surprising * error { return none }
    Surprise { pair, is_cheaper: mean < expected.value }
  })
}

// Stepwise selection: adds the cause that explains most, and drops any that this makes needless.
// That's how a shared cost grows from a pair to all the plug-ins that share it.
fn Evidence.select(self, surprises: [Surprise]) -> Costs {
  var costs = @fit([]), times_added = Map<Cause, Int>()
  loop {
    // A cause gets a second chance, since others may have hidden it, but no more, so this ends.
    open = candidates(between_plugins(costs), surprises)
      .filter(cause => (times_added.get(cause) else 0) < 2)
    scores = open.map(cause => costs.score(cause, @readings))
    best = scores.find_max_by(score => score) else return costs
    if scores[best] < threshold(costs) { return costs }

    times_added.increment(open[best])
    costs.add(open[best], @readings)
    while needless_cause(costs) is some(needless) {
      costs = @fit(between_plugins(costs).filter(cause => cause != needless))
    }
  }
}

// The score that a cause needs. While much is unexplained, almost any would explain a little of it.
pub fn threshold(costs: Costs) -> F64 { max(convincing, 2.0 * costs.misfit()) }

fn Evidence.fit(self, causes: [Cause]) -> Costs {
  var costs = Costs(@plugins, @readings, @metric, @noise)
  for cause in causes { costs.add(cause, @readings) }
  costs
}

pub fn between_plugins(costs: Costs) -> List<Cause> {
  costs.causes.filter(cause => cause is :shared(_) | :clash(_))
}

// The cause with the least support, if it has too little. A negative cost has none.
fn needless_cause(costs: Costs) -> Cause? {
  causes = between_plugins(costs)
  supports = causes.map(cause => {
    amount = costs.amount([cause]) else return 0.0
    amount.value / amount.error * costs.misfit()  // Scores leave the misfit out.
  })

  weakest = try supports.find_min_by(support => support)
  if supports[weakest] < still_convincing { causes[weakest] } else { none }
}

// The plug-ins of each shared cost.
pub fn sharers(causes: [Cause]) -> List<List<Text>> {
  causes.filter_map(cause => if cause is :shared(plugins) { plugins } else { none })
}

// Each surprising pair may have a cost of its own. A cheaper one may also bring a plug-in into a
// shared cost, or join two of those. And a shared cost may have a plug-in too many.
fn candidates(chosen: [Cause], surprises: [Surprise]) -> List<Cause> {
  circles = sharers(chosen)
  var causes = Set<Cause>()
  for surprise in surprises {
    (first, second) = (surprise.pair.first, surprise.pair.second)
    if not surprise.is_cheaper {
      causes.add(:clash(joined([first], [second])))
      continue
    }

    for left in circles_of(first, circles) {
      for right in circles_of(second, circles) { causes.add(:shared(joined(left, right))) }
    }
  }

  for circle in circles {
    if circle.size <= 2 { continue }
    for leaver in circle {
      causes.add(:shared(circle.filter(plugin => plugin != leaver)))
    }
  }

  causes.keys()
}

// The plug-in alone, and each circle that it's in.
fn circles_of(plugin: Str, circles: [List<Text>]) -> List<List<Text>> {
  var found = circles.filter(circle => circle.has(plugin))
  found.push([plugin])
  found
}

fn joined(left: [Text], right: [Text]) -> List<Text> {
  Set.of(left).union(Set.of(right)).keys().sorted()
}
