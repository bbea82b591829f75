// Tells the user how a study file was understood, before anything is launched.
import shlex
import ./rules { Combination, only }
import ./study { Study }

pub fn describe(study: Study) -> Text {
  groups = study.groups()
  var text = "{study.plugins.size.with_noun("plug-in", "plug-ins")}, which can get {groups.size.with_noun("figure", "figures")}.\n"
  for group in groups {
    if group.size > 1 {
      text.add("{group.join(" + ")} can never be tested apart, and get one figure.\n")
    }
  }

  for name in study.plugins {
    if study.objection(study.rules.with_needs(only(name))) is some(objection) {
      text.add("{name} can never be loaded, since {objection}.\n")
    }
  }

  text.add("With no plug-ins: {command_line(study, Set())}\n")
  if study.objection(study.in_use) is some(objection) {
    text.add(
      "The plug-ins in use can't be loaded together, since {objection}. Mark those that aren't in use as unused.\n"
    )
  } else {
    text.add("With those in use: {command_line(study, study.in_use)}\n")
  }

  text
}

fn command_line(study: Study, loaded: Combination) -> Text {
  words = study.command(loaded)
  shlex.join(words.map(word => word[..]))
}
