// Puts the ranking into a table, with remarks below it.
import unicode
import ./cautions
import ./findings { Findings }
import ./metrics { Metric }
import ./ranking { Ranking, RowCount }
import ./record { Record }
import ./removal { Removal }
import ./savings_report { watch_warnings, why_no_figure, why_rough }
import ./slow_costs { SlowCosts }
import ./slow_report
import ./study { Study }
import ./trials { keep_rules }
import ./wording { figure, listed, paragraphs }

pub fn describe(study: Study, record: Record, top: RowCount? = none) -> Text {
  proved require study.has_plain_needs() and keep_rules(record.trials, study.rules)

  findings = Findings(study, record.trials)
  slow = SlowCosts(findings.diagnosis.study, record.watches)
  ranking = Ranking(findings, slow, top)
  lines = ranking.rows.map(row => Line { label: label(study, row), row })
    + [Line { label: "(together)", row: ranking.together }]
  remarks = [
    also_removed(study, ranking.rows),
    merged_remarks(lines, row => remarks_on(study, row)),
    about_watches(slow),
    cautions.for_any_answer(findings, record),
  ]

  paragraphs([table_of(lines, slow.is_finished), remarks.join("")])
}

data Line { label: Text, row: Removal }

fn label(study: Study, row: Removal) -> Text { study.names(row.unwanted).join(" + ") }

fn table_of(lines: [Line], has_slow_columns: Bool) -> Text {
  var heading: List<Text> = ["Removing"]
  for metric in Metric.all { heading.push(metric.title) }
  if has_slow_columns {
    for metric in Metric.all { heading.push(slow_report.title(metric)) }
  }

  rows = lines.map(line => {
    var cells = [line.label] + saved_cells(line.row)
    if has_slow_columns { cells.append(slow_report.cells(line.row.avoided?.gain)) }
    cells
  })

  unicode.format_table([heading] + rows, [:left, :right, :right, :right, :right, :right, :right])
}

fn saved_cells(row: Removal) -> List<Text> {
  :expected(figures, _) = row.saving else return Metric.all.map(_ => "?")
  figures.map(estimate => figure(estimate.value))
}

// `(together)` needs no remark of its own, since it takes out just what the rows do.
fn also_removed(study: Study, rows: [Removal]) -> Text {
  var text = ""
  for row in rows {
    dependents = row.dependents()
    if not dependents.is_empty() {
      text.add("Removing {label(study, row)} also removes {listed(study, dependents)}.\n")
    }
  }

  text
}

fn remarks_on(study: Study, row: Removal) -> List<Text> {
  var remarks = List<Text>()
  if row.saving is :expected(_, is_measured) {
    if not is_measured {
      remarks.push("the saving wasn't measured directly, so it's only a prediction")
    }
  } else {
    remarks.push("no figure, because {why_no_figure(study, row.saving)}")
  }

  remarks.append(why_rough(row))
  if row.avoided is some(avoided) and not avoided.is_watched {
    remarks.push("what's avoided wasn't watched directly, so it's only a prediction")
  }

  remarks.append(watch_warnings(study, row))
  for culprit in row.remaining_culprits {
    remarks.push("the application would still fail with {listed(study, culprit)}")
  }

  remarks
}

// Makes each remark once, and says which rows have it.
fn merged_remarks(lines: [Line], remarks_of: fn(Removal) -> List<Text>) -> Text {
  var places = Map<Text, Set<Int>>()
  for at, line in lines {
    for remark in remarks_of(line.row) { places.get_or_insert(remark, Set()).add(at) }
  }

  places.map((remark, found) => "For {which_rows(lines, found)}: {remark}.\n").join("")
}

// Nearly all of forty rows are easier to tell by the few that are left.
fn which_rows(lines: [Line], places: Set<Int>) -> Text {
  var named = List<Text>(), others = List<Text>()
  for at, line in lines {
    if places.has(at) { named.push(line.label) } else { others.push(line.label) }
  }

  if others.is_empty() { return "every row" }
  if named.size > 2 * others.size { "every row but {others.join(", ")}" } else { named.join(", ") }
}

fn about_watches(slow: SlowCosts) -> Text {
  if not slow.is_finished { return "" }
  time = slow_report.length(slow.study.watch_time)
  "The last three columns are what a removal is expected to avoid over {time}.\n"
    + slow_report.untraced(slow)
}
