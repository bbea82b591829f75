// Tells the user how a study file was understood, before anything is launched.
import shlex
import ./rules { Combination }
import ./study { Study }
import ./wording

pub fn describe(study: Study) -> Text {
  groups = study.groups()
  var text = "{study.plugins.size.with_noun("plug-in", "plug-ins")}, which can get {groups.size.with_noun("figure", "figures")}.\n"
  for group in groups {
    if group.size > 1 {
      text.add("{group.join(" + ")} can never be tested apart, and get one figure.\n")
    }
  }

  text.add(wording.left_out(study))
  text.add("With no plug-ins: {command_line(study, Set())}\n")
  if study.in_use_problem() is some(problem) {
    text.add("No savings can be predicted: {problem}.\n")
  } else {
    text.add("With those in use: {command_line(study, study.in_use)}\n")
  }

  text
}

fn command_line(study: Study, loaded: Combination) -> Text {
  words = study.command(loaded)
  shlex.join(words.map(word => word[..]))
}
