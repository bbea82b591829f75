// How a trial ends. Only one that settled has any figures.
import ./settling { Usage }

pub type Outcome = settled(Usage) | crashed(how: Text) | never_settled(timeout_ms: Int)

pub fn Outcome.describe(self) -> Text {
  match self {
    :settled(usage) => {
      memory = (F64(usage.memory_kib) / 1024.0).to_fixed(1)
      threads = usage.threads.with_noun("thread", "threads")
      "settled at {memory} MiB, {threads}, {usage.cpu_percent.to_fixed(1)}% CPU"
    }
    :crashed(how) => "crashed: {how}"
    :never_settled(timeout_ms) => "never settled in {Duration.from_ms(timeout_ms)}"
  }
}
