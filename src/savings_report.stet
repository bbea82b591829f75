// Puts a removal into the answer of `savings`. The remarks of `rank` use the same reasons.
import unicode
import ./cautions
import ./findings { Figures, Findings }
import ./metrics { Metric }
import ./record { Record }
import ./removal { Removal, Saving }
import ./rules { Combination }
import ./slow_costs { Avoidance, SlowCosts }
import ./slow_report
import ./study { Study }
import ./trials { keep_rules }
import ./wording { figure, listed, paragraphs, with_margin }

pub fn describe(study: Study, record: Record, unwanted: Combination) -> Text {
  proved require study.has_plain_needs() and keep_rules(record.trials, study.rules)

  findings = Findings(study, record.trials)
  slow = SlowCosts(findings.diagnosis.study, record.watches)
  removal = Removal(findings, slow, unwanted)
  remaining = removal.remaining_culprits.map(
    culprit => "The application would still fail with {listed(study, culprit)}"
  )
  paragraphs([
    what_is_saved(study, removal) + sentences(why_rough(removal)),
    sentences(remaining),
    cautions.for_any_answer(findings, record),
    removal.avoided.map(avoided => what_is_avoided(slow, avoided)) else "",
    sentences(watch_warnings(study, removal)),
  ])
}

fn sentences(lines: [Text]) -> Text { lines.map(line => "{line}.\n").join("") }

const guess = "That wasn't measured directly, so it may be off by more than its margin.\n"

fn what_is_saved(study: Study, removal: Removal) -> Text {
  var subject = "Removing {listed(study, removal.unwanted)}"
  dependents = removal.dependents()
  if not dependents.is_empty() {
    subject.add(" also removes {listed(study, dependents)}. That")
  }

  match removal.saving {
    :expected(figures, is_measured) => "{subject} is expected to save:\n{saving_table(figures)}{if is_measured { "" } else { guess }}"
    :ends_failure(_) => "{subject} has no figure, because {why_no_figure(study, removal.saving)}. Mark a plug-in as unused to see what the others would save.\n"
    :unmeasured | :starts_failure(_) | :leaves_failure(_) =>
      "{subject} has no figure, because {why_no_figure(study, removal.saving)}.\n"
  }
}

fn saving_table(figures: Figures) -> Text {
  rows: List<List<Text>> =
    Metric.all.map(metric => ["  {metric.title}", with_margin(figures[Int(metric)])])
  unicode.format_table(rows, [:left, :right])
}

fn what_is_avoided(slow: SlowCosts, avoided: Avoidance) -> Text {
  rows: List<List<Text>> =
    Metric.all.map(metric => ["  {slow_report.title(metric)}", figure(avoided.gain.of(metric))])
  var text = "Over {slow_report.length(slow.study.watch_time)}, it's expected to avoid:\n"
  text.add(unicode.format_table(rows, [:left, :right]))
  if not avoided.is_watched {
    text.add("That wasn't watched directly, so it's only a prediction.\n")
  }

  text + slow_report.untraced(slow)
}

pub fn why_no_figure(study: Study, saving: Saving) -> Text {
  match saving {
    :expected(_, _) => panic("it has a figure")
    :unmeasured => "too few trials have settled to tell"
    :ends_failure(culprit) =>
      "the application fails with {listed(study, culprit)}, and this would end that"
    :leaves_failure(left) =>
      "the application fails with {listed(study, left)}, which is what would be left"
    :starts_failure(unmet) => {
      reasons = unmet.map(
        need => "with {listed(study, need.failing)} and without {listed(study, need.missing)}"
      )
      "the application would fail {reasons.join(", and also ")}"
    }
  }
}

pub fn why_rough(removal: Removal) -> List<Text> {
  removal.rough.map(rough => "{rough.metric.title} is rough, because {rough.doubt.reason}")
}

// These say only what the watches showed, since what's left may well have settled in a trial.
pub fn watch_warnings(study: Study, removal: Removal) -> List<Text> {
  removal.failed_in_watches.map(failed => {
    subject =
      "{if failed.is_empty() { "the application with " } else { "" }}{listed(study, failed)}"
    "{subject} failed in its watches and would be left, so what's avoided isn't known"
  })
}
