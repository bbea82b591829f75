// The three figures of a watch, or a difference between them. Any of them may be negative.
import ./metrics { Metric }

pub data Gain { memory_mib: F64 = 0.0, threads: F64 = 0.0, cpu_percent: F64 = 0.0 }

pub fn Gain.by(amount: fn(Metric) -> F64) -> Gain {
  Gain { memory_mib: amount(:memory), threads: amount(:threads), cpu_percent: amount(:cpu) }
}

pub fn Gain.of(self, metric: Metric) -> F64 {
  match metric {
    :memory => @memory_mib
    :threads => @threads
    :cpu => @cpu_percent
  }
}

pub fn Gain.plus(self, other: Gain) -> Gain { Gain.by(metric => @of(metric) + other.of(metric)) }

pub fn Gain.minus(self, other: Gain) -> Gain { Gain.by(metric => @of(metric) - other.of(metric)) }

// The metrics in which it's enough to be traced.
pub fn Gain.over_threshold(self) -> List<Metric> {
  Metric.all.filter(metric => @of(metric) >= metric.threshold)
}
