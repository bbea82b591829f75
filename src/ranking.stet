// Orders the plug-ins in use by what removing each would save.
import ./findings { Findings, Removal }
import ./metrics { Metric }
import ./report
import ./rules { Combination, go_together }
import ./slow_costs { Avoidance, SlowCosts }
import ./study { Study }

// What's asked of `savings`, and its answer.
pub data Row {
  unwanted: Combination,
  removal: Removal,
  avoided: Avoidance?,
  failed_in_watches: List<Combination>,
}

// `together` is one removal of all the rows' plug-ins. Their sum would miss a shared cost, and
// count a clash or a plug-in that needs another twice.
pub data Ranking { rows: List<Row>, together: Row }

pub type RowCount = Int where it >= 1

// Keeps only the first rows, if `top` says how many.
pub fn Ranking.new(findings: Findings, slow: SlowCosts, top: RowCount?) -> Ranking {
  // Rule 14 in NOTES.md. Each row is worked out as `savings` would for its plug-ins.
  claim every row in result.rows { identical(row, Row(findings, slow, row.unwanted)) }
  claim identical(result.together, Row(findings, slow, result.together.unwanted))

  // The total promises nothing for a plug-in that isn't shown, and leaves out none that is.
  claim every name: Text {
    result.together.unwanted.has(name) == any row in result.rows { row.unwanted.has(name) }
  }

  // A row has just the plug-ins that are stated to need each other.
  claim every row in result.rows { is_group(findings.study, row.unwanted) }
  claim if top is some(count) { result.rows.size <= count }

  // Unless `top` was reached, no plug-in in use is missing.
  claim if top != result.rows.size and findings.study.rules.allows(findings.study.in_use) {
    every name in findings.study.plugins {
      result.together.unwanted.has(name) == findings.study.in_use.has(name)
    }
  }

  var rows = groups_in_use(findings.study)
    .map(group => Row(findings, slow, group))
    .sorted_by(row => row.printed_mib().map(mib => -mib) else F64.infinity())
  if top is some(count) { rows.truncate(count) }
  Ranking { rows, together: Row(findings, slow, plugins_of(rows)) }
}

spec fn is_group(study: Study, plugins: Combination) -> Bool {
  every member in plugins {
    every name in study.plugins {
      if study.is_testable(name) { plugins.has(name) == go_together(study.rules, member, name) }
    }
  }
}

fn groups_in_use(study: Study) -> List<Combination> {
  claim every group in result { is_group(study, group) }
  claim if study.rules.allows(study.in_use) {
    every name in study.plugins {
      study.in_use.has(name) == any group in result { group.has(name) }
    }
  }

  groups = study.groups()
  prove every group in groups {
    every name in group {
      if study.rules.allows(study.in_use) { study.in_use.has(name) == study.in_use.has(group[0]) }
    }
  } by {
    prove go_together(study.rules, group[0], name)
  }

  groups.filter(group => study.in_use.has(group[0])).map(group => Set.of(group))
}

fn plugins_of(rows: [Row]) -> Combination {
  claim every name: Text {
    result.has(name) == any row in rows { row.unwanted.has(name) }
  }

  var plugins = Set<Text>()
  for row in rows { plugins.add_all(row.unwanted) }
  plugins
}

fn Row.new(findings: Findings, slow: SlowCosts, unwanted: Combination) -> Row {
  claim identical(result.unwanted, unwanted)
    and identical(result.removal, findings.removal(unwanted))
  spec rest = findings.study.in_use.difference(findings.removal(unwanted).removed)
  claim identical(result.failed_in_watches, slow.failing_in(rest))
  claim (result.avoided is not none)
    == (slow.is_finished
      and result.removal.saving is :expected(_, _)
      and result.failed_in_watches.is_empty())
  claim if result.avoided is not none { identical(result.avoided, slow.avoided_with(rest)) }

  removal = findings.removal(unwanted)
  left = findings.study.in_use.difference(removal.removed)
  avoided = if removal.saving is :expected(_, _) { slow.avoided_with(left) } else { none }
  Row { unwanted, removal, avoided, failed_in_watches: slow.failing_in(left) }
}

// Rows that read the same are tied, whatever digits the fit has beyond those.
fn Row.printed_mib(self) -> F64? {
  :expected(figures, _) = @removal.saving else return none
  report.figure(figures[Int(Metric.memory)].value).to_float() else panic("a figure is a number")
}
