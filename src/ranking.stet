// Orders the plug-ins in use by what removing each would save.
import ./findings { Findings }
import ./metrics { Metric }
import ./removal { Removal }
import ./rules { Combination, go_together }
import ./slow_costs { SlowCosts }
import ./study { Study }
import ./wording

// `together` is one removal of all the rows' plug-ins. Their sum would miss a shared cost, and
// count a clash or a plug-in that needs another twice.
pub data Ranking { rows: List<Removal>, together: Removal }

pub type RowCount = Int where it >= 1

// Keeps only the first rows, if `top` says how many.
pub fn Ranking.new(findings: Findings, slow: SlowCosts, top: RowCount?) -> Ranking {
  // Rule 14 in NOTES.md. Each row is worked out as `savings` would for its plug-ins.
  claim every row in result.rows { identical(row, Removal(findings, slow, row.unwanted)) }
  claim identical(result.together, Removal(findings, slow, result.together.unwanted))

  // The total promises nothing for a plug-in that isn't shown, and leaves out none that is.
  claim every name: Text {
    result.together.unwanted.has(name) == any row in result.rows { row.unwanted.has(name) }
  }

  // A row has just the plug-ins that are stated to need each other.
  claim every row in result.rows { is_group(findings.study, row.unwanted) }
  claim if top is some(count) { result.rows.size <= count }

  // Unless `top` was reached, no plug-in in use is missing.
  claim if top != result.rows.size and findings.study.rules.allows(findings.study.in_use) {
    every name in findings.study.plugins {
      result.together.unwanted.has(name) == findings.study.in_use.has(name)
    }
  }

  var rows = groups_in_use(findings.study)
    .map(group => Removal(findings, slow, group))
    .sorted_by(row => printed_mib(row).map(mib => -mib) else F64.infinity())
  if top is some(count) { rows.truncate(count) }
  Ranking { rows, together: Removal(findings, slow, plugins_of(rows)) }
}

spec fn is_group(study: Study, plugins: Combination) -> Bool {
  every member in plugins {
    every name in study.plugins {
      if study.is_testable(name) { plugins.has(name) == go_together(study.rules, member, name) }
    }
  }
}

fn groups_in_use(study: Study) -> List<Combination> {
  claim every group in result { is_group(study, group) }
  claim if study.rules.allows(study.in_use) {
    every name in study.plugins {
      study.in_use.has(name) == any group in result { group.has(name) }
    }
  }

  groups = study.groups()
  prove every group in groups {
    every name in group {
      if study.rules.allows(study.in_use) { study.in_use.has(name) == study.in_use.has(group[0]) }
    }
  } by {
    prove go_together(study.rules, group[0], name)
  }

  groups.filter(group => study.in_use.has(group[0])).map(group => Set.of(group))
}

fn plugins_of(rows: [Removal]) -> Combination {
  claim every name: Text {
    result.has(name) == any row in rows { row.unwanted.has(name) }
  }

  var plugins = Set<Text>()
  for row in rows { plugins.add_all(row.unwanted) }
  plugins
}

// Rows that read the same are tied, whatever digits the fit has beyond those.
fn printed_mib(row: Removal) -> F64? {
  :expected(figures, _) = row.saving else return none
  wording.figure(figures[Int(Metric.memory)].value).to_float() else panic("a figure is a number")
}
