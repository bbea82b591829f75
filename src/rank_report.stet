// Puts the ranking into a table.
import unicode
import ./findings { Findings }
import ./metrics { Metric }
import ./ranking { Ranking, Row, RowCount }
import ./record { Record }
import ./report
import ./study { Study }
import ./trials { keep_rules }

pub fn describe(study: Study, record: Record, top: RowCount? = none) -> Text {
  proved require study.has_plain_needs() and keep_rules(record.trials, study.rules)

  findings = Findings(study, record.trials)
  ranking = Ranking(findings, top)
  lines = ranking.rows.map(row => Line { label: study.names(row.unwanted).join(" + "), row })
    + [Line { label: "(together)", row: ranking.together }]
  table_of(lines)
}

data Line { label: Text, row: Row }

fn table_of(lines: [Line]) -> Text {
  titles: List<Text> = Metric.all.map(metric => metric.title)
  var cells: List<List<Text>> = [["Removing"] + titles]
  for line in lines { cells.push([line.label] + saved_cells(line.row)) }
  unicode.format_table(cells, [:left, :right, :right, :right])
}

fn saved_cells(row: Row) -> List<Text> {
  :expected(figures, _) = row.removal.saving else return Metric.all.map(_ => "?")
  figures.map(estimate => report.figure(estimate.value))
}
