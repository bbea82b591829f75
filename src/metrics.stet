// The three things that are measured, and how noisy each is.
import ./settling { Criteria, Usage }
import ./statistics { mean, sum_of_squares }
import ./tallies { Tallies }

// `blur` is the share of a total that's never trusted, even if repeats agree to the last digit,
// since allocators and caches keep costs from adding up exactly. Figures that are within
// `precision` of each other always count as agreeing.
//
// The other columns are for watches. An extra of `threshold` has to be traced, and one below
// `faintest` is taken for noise. Two sound watches may also differ by a share of `jitter`.
pub table Metric | title: Str | blur: F64 | precision: F64 | threshold: F64 | faintest: F64
    | jitter: F64 {
  memory  | "Memory MiB" | 0.002 | 2.0 | 5.0 | 1.5 | 0.03
  threads | "Threads"    | 0.0   | 0.5 | 2.0 | 0.5 | 0.0
  cpu     | "Idle CPU %" | 0.02  | 3.0 | 2.0 | 1.0 | 0.2
}

// How far two watches with about this figure may differ by chance.
pub fn Metric.tolerance(self, figure: F64) -> F64 { @faintest + @jitter * figure.abs() }

pub fn Metric.of(self, usage: Usage) -> F64 {
  match self {
    :memory => F64(usage.memory_kib) / 1024.0
    :threads => F64(usage.threads)
    :cpu => usage.cpu_percent
  }
}

// The standard deviation of the quietest possible reading.
pub fn Metric.resolution(self, criteria: Criteria) -> F64 {
  match self {
    :memory => 0.25
    :threads => 0.05
    :cpu => 100.0 * settling.tick.float_seconds() / criteria.window.float_seconds()
  }
}

// Each part of an application adds its own noise, so the variance grows with the reading.
pub type Noise { metric: Metric, resolution: F64, variance_per_unit: F64 }

// Learns the noise from how far the repeats of one combination differ.
pub fn Noise.new(metric: Metric, criteria: Criteria, tallies: Tallies) -> Noise {
  var squares = 0.0, units = 0.0
  for tally in tallies.all() {
    if tally.usages.size < 2 { continue }
    values = tally.usages.map(usage => metric.of(usage))
    squares += sum_of_squares(values)
    units += mean(values) * F64(values.size - 1)
  }

  Noise {
    metric,
    resolution: metric.resolution(criteria),
    variance_per_unit: if units > 0.0 { squares / units } else { 0.0 },
  }
}

// The standard deviation of one reading of this size.
pub fn Noise.deviation(self, value: F64) -> F64 {
  (@resolution.powi(2) + (@metric.blur * value).powi(2) + @variance_per_unit * value).sqrt()
}
