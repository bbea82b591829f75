// Compares two combinations by their own readings, with no fit.
import ./least_squares { Estimate }
import ./metrics { Metric }
import ./settling { Criteria, Usage }
import ./statistics { agreement, mean, middle, variance }
import ./tallies { Tallies }

// How much one metric usually varies between repeated launches. The fit's Noise won't do here,
// since one odd launch swells it, and so does a large application.
pub type Scatter { metric: Metric, resolution: F64, variance_per_unit: F64 }

// Half of all pairs of readings show less than this share of their true variance.
const median_share = 0.455

// Two readings are this many deviations apart by chance less than once in ten thousand times.
const deviations_apart = 5.7

pub fn Scatter.new(metric: Metric, criteria: Criteria, tallies: Tallies) -> Scatter {
  variances = tallies.all().filter(tally => tally.usages.size >= 2).map(tally => {
    values = tally.usages.map(usage => metric.of(usage))
    if mean(values) > 0.0 { variance(values) / mean(values) } else { 0.0 }
  })

  Scatter {
    metric,
    resolution: metric.resolution(criteria),
    variance_per_unit: if variances.is_empty() { 0.0 } else { middle(variances) / median_share },
  }
}

// `leeway` is how far from it another figure for the same thing may be by chance. It's rough if a
// combination's own readings are further apart than that.
pub data Measurement { estimate: Estimate, leeway: F64, is_rough: Bool }

// How much more the first combination reads than the second.
pub fn Scatter.difference(self, before: [Usage], after: [Usage]) -> Measurement {
  (high, low) = (@level(before), @level(after))
  Measurement {
    estimate: Estimate {
      value: high.estimate.value - low.estimate.value,
      error: (high.estimate.error.powi(2) + low.estimate.error.powi(2)).sqrt(),
    },
    leeway: max(high.leeway, low.leeway),
    is_rough: high.is_rough or low.is_rough,
  }
}

// What one combination reads.
fn Scatter.level(self, usages: [Usage]) -> Measurement {
  require usages.size > 0

  values = usages.map(usage => @metric.of(usage))
  agreed = agreement(values, typical => @leeway(typical))
  leeway = @leeway(agreed.middle)
  Measurement {
    estimate: Estimate {
      value: mean(agreed.values),
      error: (max(@deviation(agreed.middle).powi(2), variance(values)) / F64(values.size)).sqrt(),
    },
    leeway,
    is_rough: values.any(high => values.any(low => high - low > leeway)),
  }
}

// The standard deviation of one reading of this size.
fn Scatter.deviation(self, value: F64) -> F64 {
  (@resolution.powi(2) + @variance_per_unit * value).sqrt()
}

// Launches that differ widely are far apart even if all of them do.
fn Scatter.leeway(self, value: F64) -> F64 {
  trusted_deviation = min(@deviation(value), max(@resolution, @metric.threshold))
  max(deviations_apart * trusted_deviation, @metric.precision)
}
