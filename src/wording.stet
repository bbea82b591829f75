// Words and figures that several answers share.
import ./costs { Cause }
import ./least_squares { Estimate }
import ./rules { Combination, only }
import ./study { Study }
import ./tallies { Tally }

pub fn paragraphs(texts: [Text]) -> Text { texts.filter(text => not text.is_empty()).join("\n") }

pub fn listed(study: Study, plugins: Combination) -> Text {
  if plugins.is_empty() { "no plug-ins" } else { study.names(plugins).join(", ") }
}

pub fn figure(value: F64) -> Text {
  text = value.to_fixed(1)
  if text == "-0.0" { "0.0" } else { text }
}

// The margin is two standard errors.
pub fn with_margin(estimate: Estimate) -> Text {
  "{figure(estimate.value)} ±{(2.0 * estimate.error).to_fixed(1)}"
}

pub fn group_names(study: Study, cause: Cause) -> Text {
  members = study.groups().filter(group => cause.plugins().has(group[0]))
  members.map(group => group.join(" + ")).join(", ")
}

pub fn describe_failures(tally: Tally) -> Text {
  endings = Set.of(tally.failures.map(failure => failure.describe())).keys()
  "{endings.join("; ")} ({tally.failures.size} of {tally.tries()})"
}

// The plug-ins that the rules keep out of every trial.
pub fn left_out(study: Study) -> Text {
  var text = ""
  for name in study.plugins {
    if study.objection(study.rules.with_needs(only(name))) is some(objection) {
      text.add("{name} can never be loaded, since {objection}.\n")
    }
  }

  text
}
