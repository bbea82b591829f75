// Takes a watch's late figures from the samples of its last window.
import ./settling { Sample, Usage }

// A page that processes share is split among them. So if one starts or ends while the family is
// being read, its share can go missing, and the sample is blurred.
pub data Glance { sample: Sample, is_blurred: Bool }

// A sample's time and its processor time count from when the family settled.
pub fn late_usage(window: [Glance]) -> Usage {
  require window.size > 0

  // They're the lowest that were read, but for blurred memory.
  claim any glance in window { glance.sample.threads == result.threads }
  claim any glance in window { glance.sample.memory_kib == result.memory_kib }
  claim every glance in window {
    result.threads <= glance.sample.threads
      and (glance.is_blurred or result.memory_kib <= glance.sample.memory_kib)
  }

  has_sharp = window.any(glance => not glance.is_blurred)
  trusted = window.filter(glance => not (has_sharp and glance.is_blurred))
  last = window[window.size - 1].sample
  Usage {
    memory_kib: trusted.map(glance => glance.sample.memory_kib).min() else panic("it has some"),
    threads: window.map(glance => glance.sample.threads).min() else panic("it has some"),
    cpu_percent: settling.percent(last.cpu_time, last.at),
  }
}
