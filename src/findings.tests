import ./pretend { App, Cost, own, study_of }

pub fn mib(figures: Figures?) -> Text {
  figures.map(found => found[Int(Metric.memory)].value.to_fixed(0)) else "?"
}

pub fn unexplained(findings: Findings) -> List<Metric> {
  findings.rough_fits.filter(rough => rough.doubt is :unexplained).map(rough => rough.metric)
}

pub fn own_memory(findings: Findings) -> List<Text> {
  findings.own_costs().map(cost => "{cost.plugins.join("+")} {mib(cost.figures)}")
}

test "a cost that takes three plug-ins is admitted to be unexplained" {
  study = study_of(["a", "b", "c", "d", "e", "f"])
  app = App { costs: [Cost { plugins: ["a", "b", "c"], at_least: 3, mib: 100 }] }
  expect unexplained(Findings(study, app.planned_trials(study))) == [:memory]
}

test "a plug-in that makes the application smaller is suspected, and a free one isn't" {
  study = study_of(["a", "b"])
  findings = Findings(study, App { costs: [own("a", -40)], noise: 1.0 }.planned_trials(study))
  expect findings.own_costs().filter(cost => cost.is_too_good()).map(cost => cost.plugins)
    == [["a"]]
}
