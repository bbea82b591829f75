// Puts what the watches have shown into words and tables.
import unicode
import ./costs { Cause }
import ./gain { Gain }
import ./metrics { Metric }
import ./slow_costs { SlowCosts }
import ./study { Study }
import ./tallies { Tallies }
import ./watches { Watch, as_trials }
import ./wording { describe_failures, figure, group_names, listed }

// The paragraphs that watches add to the  The study has the needs that were found.
pub fn costs(study: Study, made: [Watch]) -> List<Text> {
  if made.is_empty() { return [] }
  slow = SlowCosts(study, made)
  [
    cost_table(slow),
    failures(study, made),
    if slow.is_finished { "" } else { "Watching isn't finished. Run watch again to carry on.\n" },
  ]
}

pub fn untraced(slow: SlowCosts) -> Text {
  if slow.leaves_untraced() { "Some slow costs weren't traced.\n" } else { "" }
}

pub table title(metric: Metric) -> Str {
  :memory  => "Memory gained MiB"
  :threads => "Threads gained"
  :cpu     => "Average CPU %"
}

// A Duration would print two minutes as 120s.
pub fn length(time: Duration) -> Text {
  if time.round_down(1h) == time { return "{time / 1h}h" }
  if time.round_down(1m) == time { "{time / 1m}m" } else { "{time}" }
}

fn row(name: Str, gain: Gain?) -> List<Text> { [copy name] + cells(gain) }

pub fn cells(gain: Gain?) -> List<Text> {
  Metric.all.map(metric => gain.map(known => figure(known.of(metric))) else "?")
}

fn cost_table(slow: SlowCosts) -> Text {
  study = slow.study
  titles: List<Text> = Metric.all.map(metric => title(metric))
  var rows: List<List<Text>> = [["Slow costs over {length(study.watch_time)}"] + titles]
  rows.push(row("(the application)", slow.application()))
  for cost in slow.named.sorted_by(cost => places(study, cost.cause)) {
    rows.push(row(label(study, cost.cause), cost.gain))
  }

  rows.push(row("(not traced)", slow.not_traced()))
  rows.push(row("(in use)", slow.in_use()))
  unicode.format_table(rows, [:left, :right, :right, :right])
}

// Where a cause's plug-ins come in the study.
fn places(study: Study, cause: Cause) -> List<Int> {
  cause.plugins().map(plugin => study.plugins.find(plugin) else panic("it's in the study")).sorted()
}

fn label(study: Study, cause: Cause) -> Text {
  names = group_names(study, cause)
  match cause {
    :application | :own(_) => names
    :shared(_) => "any of {names}"
    :clash(_) => "both {names}"
  }
}

fn failures(study: Study, made: [Watch]) -> Text {
  failed = Tallies(as_trials(made)).all().filter(tally => not tally.failures.is_empty())
  if failed.is_empty() { return "" }
  lines = failed
    .sorted_by(tally => tally.loaded.size)
    .map(tally => "  {listed(study, tally.loaded)}: {describe_failures(tally)}\n")
  "Failed watches:\n{lines.join("")}"
}
