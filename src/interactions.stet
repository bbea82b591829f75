// Finds the costs that lie between plug-ins: those they share, and those of a clash.
//
// Such a cost is believed only on two kinds of evidence. A pair that ran by itself has to be
// surprising, and the cost has to improve the fit to all the readings.
import ./costs { Cause, Costs }
import ./metrics { Metric, Noise }
import ./study { Pair, Study }
import ./tallies { Tallies }
import ./trials { Reading, Trial }

// In standard errors. Hundreds of pairs are weighed, so chance alone often reaches 3.
pub const convincing = 4.0
const still_convincing = 3.5  // Lower, so that a cost doesn't come and go on the border.
const surprising = 2.5

// While much is unexplained, almost any cause would explain a little of it. Without this floor the
// fit fills up with those, which is slow and hides the real ones.
const least_share = 0.05

// A pair that has run by itself. `excess` is how far it was above the sum of its two halves, in
// standard errors, and `rows` says which readings are its own.
type TriedPair { pair: Pair, excess: F64, rows: List<Int> }

// What every fit of one metric starts from.
type FitInputs { plugins: List<Text>, readings: List<Reading>, metric: Metric, noise: Noise }

pub fn explain(study: Study, made: [Trial], metric: Metric) -> Costs {
  inputs = FitInputs {
    plugins: study.plugins,
    readings: trials.readings(made),
    metric,
    noise: Noise(metric, study.criteria, Tallies(made)),
  }

  inputs.select(inputs.tried_pairs(study))
}

fn FitInputs.tried_pairs(self, study: Study) -> List<TriedPair> {
  singles = study.singles()
  alone = @readings.filter(reading => reading.loaded.is_empty() or singles.has(reading.loaded))
  separate = Costs(@plugins, alone, @metric, @noise)
  study.pairs().filter_map(pair => {
    rows = costs.rows_where(@readings, loaded => loaded == pair.loaded)
    if rows.is_empty() { return none }
    expected = try separate.total(pair.loaded)
    count = F64(rows.size)
    mean = rows.sum(row => @metric.of(@readings[row].usage)) / count
    error = (expected.error.powi(2) + @noise.deviation(mean).powi(2) / count).sqrt()
    TriedPair { pair, excess: (mean - expected.value) / error, rows }
  })
}

// Stepwise selection: adds the cause that explains most, and drops any that this makes needless.
// That's how a shared cost grows from a pair to all the plug-ins that share it.
fn FitInputs.select(self, pairs: [TriedPair]) -> Costs {
  var fitted = @fit([]), times_added = Map<Cause, Int>()
  loop {
    // A cause gets a second chance, since others may have hidden it, but no more, so this ends.
    open = candidates(fitted, pairs).filter(cause => (times_added.get(cause) else 0) < 2)
    scores = open.map(cause => fitted.score(cause, @readings))
    best = scores.find_max_by(score => score) else return fitted
    if scores[best] < max(convincing, fitted.score_to_explain(least_share)) { return fitted }

    times_added.increment(open[best])
    fitted.add(open[best], @readings)
    while needless_cause(fitted) is some(needless) {
      fitted = @fit(fitted.between_plugins().filter(cause => cause != needless))
    }
  }
}

fn FitInputs.fit(self, causes: [Cause]) -> Costs {
  var fitted = Costs(@plugins, @readings, @metric, @noise)
  for cause in causes { fitted.add(cause, @readings) }
  fitted
}

// The cause with the least support, if it has too little. A negative cost has none.
fn needless_cause(fitted: Costs) -> Cause? {
  causes = fitted.between_plugins()
  supports = causes.map(cause => {
    amount = fitted.amount([cause]) else return 0.0
    amount.value / amount.error * fitted.misfit()  // Scores leave the misfit out.
  })

  weakest = try supports.find_min_by(support => support)
  if supports[weakest] < still_convincing { causes[weakest] } else { none }
}

// A dear pair may clash. Any surprising pair may share a new cost, bring a plug-in into a known
// one, or join two of those. And a shared cost may have a plug-in too many.
fn candidates(fitted: Costs, pairs: [TriedPair]) -> List<Cause> {
  circles = fitted.circles()
  var causes = Set<Cause>()
  for tried in pairs {
    (first, second) = (tried.pair.first, tried.pair.second)

    // A clash and a shared cost can hide each other, and then they show only against the fit.
    against_fit = fitted.score_of_rows(tried.rows)
    if max(tried.excess, against_fit) >= surprising {
      causes.add(:clash(joined([first], [second])))
    }

    if tried.excess.abs() < surprising and against_fit > -surprising { continue }
    for left in circles_of(first, circles) {
      for right in circles_of(second, circles) { causes.add(:shared(joined(left, right))) }
    }
  }

  // A cost that nearly all share can't grow from a pair, since a small circle explains none of it.
  cheap = pairs.filter(tried => tried.excess <= -surprising)
  if cheap.size > 1 {
    causes.add(
      :shared(joined(cheap.map(tried => tried.pair.first), cheap.map(tried => tried.pair.second)))
    )
  }

  for circle in circles {
    if circle.size <= 2 { continue }
    for leaver in circle {
      causes.add(:shared(circle.filter(plugin => plugin != leaver)))
    }
  }

  causes.keys()
}

// The plug-in alone, and each circle that it's in.
fn circles_of(plugin: Str, circles: [List<Text>]) -> List<List<Text>> {
  var found = circles.filter(circle => circle.has(plugin))
  found.push([plugin])
  found
}

pub fn joined(left: [Text], right: [Text]) -> List<Text> {
  Set.of(left).union(Set.of(right)).keys().sorted()
}
