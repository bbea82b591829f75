// Puts the findings into the report that `run`, `watch` and `report` print.
import unicode
import ./cautions
import ./findings { Figures, Findings }
import ./metrics { Metric }
import ./record { Record }
import ./slow_report
import ./study { Study }
import ./trials { keep_rules }
import ./wording { describe_failures, group_names, left_out, listed, paragraphs, with_margin }

pub fn costs(study: Study, record: Record) -> Text {
  proved require study.has_plain_needs() and keep_rules(record.trials, study.rules)

  findings = Findings(study, record.trials)
  of_trials = [
    count_trials(record),
    own_table(findings),
    joint_table(findings, "Shared: paid once if any is loaded", wants_shared: true),
    joint_table(findings, "Clash: paid only if both are loaded", wants_shared: false),
    too_good(findings),
    failures(findings),
    found_needs(findings),
    left_out(study),
    cautions.for_report(findings, record),
  ]

  of_watches = slow_report.costs(findings.diagnosis.study, record.watches)
  paragraphs(of_trials + of_watches + [short_window(findings)])
}

fn count_trials(record: Record) -> Text {
  settled = record.trials.count(trial => trial.outcome is :settled(_))
  crashed = record.trials.count(trial => trial.outcome is :crashed(_))
  unsettled = record.trials.count(trial => trial.outcome is :never_settled(_))
  total = record.trials.size.with_noun("trial", "trials")
  "{total}: {settled} settled, {crashed} crashed, {unsettled} never settled.\n"
}

fn row(label: Str, figures: Figures?) -> List<Text> {
  cells: List<Text> =
    figures.map(known => known.map(estimate => with_margin(estimate))) else Metric.all.map(_ => "?")
  [copy label] + cells
}

fn table_of(title: Str, rows: [List<Text>]) -> Text {
  heading = [copy title] + Metric.all.map(metric => copy metric.title)
  unicode.format_table([heading] + rows, [:left, :right, :right, :right])
}

fn own_table(findings: Findings) -> Text {
  rows = findings.own_costs().map(cost => row(cost.plugins.join(" + "), cost.figures))
  table_of("Own cost", [row("(the application)", findings.baseline())] + rows)
}

fn too_good(findings: Findings) -> Text {
  suspicious = findings.own_costs().filter(cost => cost.is_too_good())
  lines = suspicious.map(
    cost => "{cost.plugins.join(" + ")} costs less than nothing. Check that it doesn't break something.\n"
  )
  lines.join("")
}

fn joint_table(findings: Findings, title: Str, wants_shared: Bool) -> Text {
  joint = findings.joint_costs().filter(cost => (cost.cause is :shared(_)) == wants_shared)
  if joint.is_empty() { return "" }
  table_of(title, joint.map(cost => {
    label = group_names(findings.diagnosis.study, cost.cause)
    [label] + cost.amounts.map(amount => amount.map(known => with_margin(known)) else "-")
  }))
}

// A combination that fails because of a smaller one inside it is only counted.
fn failures(findings: Findings) -> Text {
  failed = findings.tallies.all().filter(tally => not tally.failures.is_empty())
  if failed.is_empty() { return "" }

  var text = "Failed trials, which count towards no figure:\n", explained = 0
  for tally in failed.sorted_by(tally => tally.loaded.size) {
    if findings.diagnosis.blames_part_of(tally.loaded) {
      explained += tally.failures.size
    } else {
      text.add("  {listed(findings.study, tally.loaded)}: {describe_failures(tally)}\n")
    }
  }

  if explained > 0 {
    text.add("  and {explained} more that included one of those\n")
  }

  text
}

fn found_needs(findings: Findings) -> Text {
  study = findings.study
  lines = findings.diagnosis.found.map(
    need => "{study.names(need.failing).join(" + ")} fails without {listed(study, need.missing)}.\n"
  )
  lines.join("")
}

fn short_window(findings: Findings) -> Text {
  if findings.baseline() is none and findings.own_costs().all(cost => cost.figures is none) {
    return ""
  }

  "Each trial was measured over {findings.study.criteria.window}, so later work or rarer bursts may be missed or overstated.\n"
}
