// The lines that say how far a whole answer can be trusted.
import ./findings { Doubt, Findings }
import ./planner
import ./record { Record }

pub fn for_any_answer(findings: Findings, record: Record) -> Text {
  var text = ""
  if planner.next_step(findings.study, record.trials) is not none {
    text.add(
      "The study isn't finished, so a shared cost may still be counted as a plug-in's own.\n"
    )
  }

  text.add(rough_fits(findings, :unexplained))
  if record.set_aside > 0 {
    text.add(
      "{record.set_aside.with_noun("trial", "trials")} from before the study was changed went unused.\n"
    )
  }

  text
}

// The report is all from the fit. A removal says for itself whether it's contradicted.
pub fn for_report(findings: Findings, record: Record) -> Text {
  for_any_answer(findings, record) + rough_fits(findings, :contradicted)
}

fn rough_fits(findings: Findings, doubt: Doubt) -> Text {
  findings.rough_fits
    .filter(rough => rough.doubt == doubt)
    .map(rough => "{rough.metric.title}: {doubt.reason}, so these figures are rough.\n")
    .join("")
}
