// Puts the findings into words and tables.
import unicode
import ./costs { Cause }
import ./findings { Doubt, Figures, Findings }
import ./least_squares { Estimate }
import ./metrics { Metric }
import ./planner
import ./record { Record }
import ./removal { Removal, Saving }
import ./rules { Combination, only }
import ./slow_costs { SlowCosts }
import ./slow_report
import ./study { Study }
import ./tallies { Tally }
import ./trials { keep_rules }

pub fn costs(study: Study, record: Record) -> Text {
  proved require study.has_plain_needs() and keep_rules(record.trials, study.rules)

  findings = Findings(study, record.trials)
  of_trials = [
    count_trials(record),
    own_table(findings),
    joint_table(findings, "Shared: paid once if any is loaded", wants_shared: true),
    joint_table(findings, "Clash: paid only if both are loaded", wants_shared: false),
    too_good(findings),
    failures(findings),
    found_needs(findings),
    left_out(study),
    cautions(findings, record) + rough_fits(findings, :contradicted),
  ]

  of_watches = slow_report.costs(findings.diagnosis.study, record.watches)
  paragraphs(of_trials + of_watches + [short_window(findings)])
}

const guess = "That wasn't measured directly, so it may be off by more than its margin.\n"

pub fn savings(study: Study, record: Record, unwanted: Combination) -> Text {
  proved require study.has_plain_needs() and keep_rules(record.trials, study.rules)

  findings = Findings(study, record.trials)
  slow = SlowCosts(findings.diagnosis.study, record.watches)
  removal = Removal(findings, slow, unwanted)
  var removed = "Removing {listed(study, unwanted)}"
  dependents = removal.dependents()
  if not dependents.is_empty() {
    removed.add(" also removes {listed(study, dependents)}. That")
  }

  answer = match removal.saving {
    :expected(figures, is_measured) => "{removed} is expected to save:\n{saving_table(figures)}{if is_measured { "" } else { guess }}"
    :ends_failure(_) => "{removed} has no figure, because {why_no_figure(study, removal.saving)}. Mark a plug-in as unused to see what the others would save.\n"
    :unmeasured | :starts_failure(_) | :leaves_failure(_) =>
      "{removed} has no figure, because {why_no_figure(study, removal.saving)}.\n"
  }

  rough = why_rough(removal).map(reason => "{reason}.\n")
  remaining = removal.remaining_culprits.map(
    culprit => "The application would still fail with {listed(study, culprit)}.\n"
  )
  avoided = removal.avoided.map(known => slow_report.savings(slow, known)) else ""
  warnings = removal.failed_in_watches.map(failed => "{slow_report.warning(study, failed)}.\n")

  paragraphs([
    answer + rough.join(""),
    remaining.join(""),
    cautions(findings, record),
    avoided,
    warnings.join(""),
  ])
}

pub fn why_no_figure(study: Study, saving: Saving) -> Text {
  match saving {
    :expected(_, _) => panic("it has a figure")
    :unmeasured => "too few trials have settled to tell"
    :ends_failure(culprit) =>
      "the application fails with {listed(study, culprit)}, and this would end that"
    :leaves_failure(left) =>
      "the application fails with {listed(study, left)}, which is what would be left"
    :starts_failure(unmet) => {
      reasons = unmet.map(
        need => "with {listed(study, need.failing)} and without {listed(study, need.missing)}"
      )
      "the application would fail {reasons.join(", and also ")}"
    }
  }
}

pub fn why_rough(removal: Removal) -> List<Text> {
  removal.rough.map(rough => "{rough.metric.title} is rough, because {rough.doubt.reason}")
}

fn rough_fits(findings: Findings, doubt: Doubt) -> Text {
  findings.rough_fits
    .filter(rough => rough.doubt == doubt)
    .map(rough => "{rough.metric.title}: {doubt.reason}, so these figures are rough.\n")
    .join("")
}

pub fn paragraphs(texts: [Text]) -> Text { texts.filter(text => not text.is_empty()).join("\n") }

pub fn listed(study: Study, plugins: Combination) -> Text {
  if plugins.is_empty() { "no plug-ins" } else { study.names(plugins).join(", ") }
}

fn count_trials(record: Record) -> Text {
  settled = record.trials.count(trial => trial.outcome is :settled(_))
  crashed = record.trials.count(trial => trial.outcome is :crashed(_))
  unsettled = record.trials.count(trial => trial.outcome is :never_settled(_))
  total = record.trials.size.with_noun("trial", "trials")
  "{total}: {settled} settled, {crashed} crashed, {unsettled} never settled.\n"
}

pub fn figure(value: F64) -> Text {
  text = value.to_fixed(1)
  if text == "-0.0" { "0.0" } else { text }
}

// The margin is two standard errors.
fn cell(estimate: Estimate) -> Text {
  "{figure(estimate.value)} ±{(2.0 * estimate.error).to_fixed(1)}"
}

fn row(label: Str, figures: Figures?) -> List<Text> {
  cells: List<Text> =
    figures.map(known => known.map(estimate => cell(estimate))) else Metric.all.map(_ => "?")
  [copy label] + cells
}

fn table_of(title: Str, rows: [List<Text>]) -> Text {
  heading = [copy title] + Metric.all.map(metric => copy metric.title)
  unicode.format_table([heading] + rows, [:left, :right, :right, :right])
}

fn own_table(findings: Findings) -> Text {
  rows = findings.own_costs().map(cost => row(cost.plugins.join(" + "), cost.figures))
  table_of("Own cost", [row("(the application)", findings.baseline())] + rows)
}

fn too_good(findings: Findings) -> Text {
  suspicious = findings.own_costs().filter(cost => cost.is_too_good())
  lines = suspicious.map(
    cost => "{cost.plugins.join(" + ")} costs less than nothing. Check that it doesn't break something.\n"
  )
  lines.join("")
}

fn joint_table(findings: Findings, title: Str, wants_shared: Bool) -> Text {
  joint = findings.joint_costs().filter(cost => (cost.cause is :shared(_)) == wants_shared)
  if joint.is_empty() { return "" }
  table_of(title, joint.map(cost => {
    label = group_names(findings.diagnosis.study, cost.cause)
    [label] + cost.amounts.map(amount => amount.map(known => cell(known)) else "-")
  }))
}

pub fn group_names(study: Study, cause: Cause) -> Text {
  members = study.groups().filter(group => cause.plugins().has(group[0]))
  members.map(group => group.join(" + ")).join(", ")
}

fn saving_table(figures: Figures) -> Text {
  rows: List<List<Text>> =
    Metric.all.map(metric => ["  {metric.title}", cell(figures[Int(metric)])])
  unicode.format_table(rows, [:left, :right])
}

// A combination that fails because of a smaller one inside it is only counted.
fn failures(findings: Findings) -> Text {
  failed = findings.tallies.all().filter(tally => not tally.failures.is_empty())
  if failed.is_empty() { return "" }

  var text = "Failed trials, which count towards no figure:\n", explained = 0
  for tally in failed.sorted_by(tally => tally.loaded.size) {
    if findings.diagnosis.blames_part_of(tally.loaded) {
      explained += tally.failures.size
    } else {
      text.add("  {listed(findings.study, tally.loaded)}: {describe_failures(tally)}\n")
    }
  }

  if explained > 0 {
    text.add("  and {explained} more that included one of those\n")
  }

  text
}

pub fn describe_failures(tally: Tally) -> Text {
  endings = Set.of(tally.failures.map(failure => failure.describe())).keys()
  "{endings.join("; ")} ({tally.failures.size} of {tally.tries()})"
}

fn found_needs(findings: Findings) -> Text {
  study = findings.study
  lines = findings.diagnosis.found.map(
    need => "{study.names(need.failing).join(" + ")} fails without {listed(study, need.missing)}.\n"
  )
  lines.join("")
}

// The plug-ins that the rules keep out of every trial.
pub fn left_out(study: Study) -> Text {
  var text = ""
  for name in study.plugins {
    if study.objection(study.rules.with_needs(only(name))) is some(objection) {
      text.add("{name} can never be loaded, since {objection}.\n")
    }
  }

  text
}

pub fn cautions(findings: Findings, record: Record) -> Text {
  var text = ""
  if planner.next_step(findings.study, record.trials) is not none {
    text.add(
      "The study isn't finished, so a shared cost may still be counted as a plug-in's own.\n"
    )
  }

  text.add(rough_fits(findings, :unexplained))
  if record.set_aside > 0 {
    text.add(
      "{record.set_aside.with_noun("trial", "trials")} from before the study was changed went unused.\n"
    )
  }

  text
}

fn short_window(findings: Findings) -> Text {
  if findings.baseline() is none and findings.own_costs().all(cost => cost.figures is none) {
    return ""
  }

  "Each trial was measured over {findings.study.criteria.window}, so later work or rarer bursts may be missed or overstated.\n"
}
