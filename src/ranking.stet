// Orders the plug-ins in use by what removing each would save.
import ./findings { Findings, Removal }
import ./metrics { Metric }
import ./report
import ./rules { Combination }
import ./slow_costs { Avoidance, SlowCosts }

// What's asked of `savings`, and its answer.
pub data Row { unwanted: Combination, removal: Removal, avoided: Avoidance? }

// `together` is one removal of all the rows' plug-ins. Their sum would miss a shared cost, and
// count a clash or a plug-in that needs another twice.
pub data Ranking { rows: List<Row>, together: Row }

pub type RowCount = Int where it >= 1

// Keeps only the first rows, if `top` says how many.
pub fn Ranking.new(findings: Findings, slow: SlowCosts, top: RowCount?) -> Ranking {
  study = findings.study
  var rows = study.groups()
    .filter(group => study.in_use.has(group[0]))
    .map(group => Row(findings, slow, Set.of(group)))
    .sorted_by(row => row.printed_mib().map(mib => -mib) else F64.infinity())
  if top is some(count) { rows.truncate(count) }
  shown = Set.of(rows.flat_map(row => row.unwanted.keys()))
  Ranking { rows, together: Row(findings, slow, shown) }
}

fn Row.new(findings: Findings, slow: SlowCosts, unwanted: Combination) -> Row {
  removal = findings.removal(unwanted)
  if not slow.is_finished or removal.saving is not :expected(_, _) {
    return Row { unwanted, removal, avoided: none }
  }

  left = findings.study.in_use.difference(removal.removed)
  Row { unwanted, removal, avoided: slow.avoided_with(left) }
}

// Rows that read the same are tied, whatever digits the fit has beyond those.
fn Row.printed_mib(self) -> F64? {
  :expected(figures, _) = @removal.saving else return none
  report.figure(figures[Int(Metric.memory)].value).to_float() else panic("a figure is a number")
}
