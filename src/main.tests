// These tests run the real main on a simulated machine, as do those in end_to_end/.
import server/scenarios { CommandResult, run_command, write_file }

const study_text = """
  launch app --on=\{loaded}
  plugin ink needs pen
  plugin pen needs ink
  plugin tones
  plugin flat excludes tones unused
  plugin both needs flat tones unused
  """

pub fn with_tool(scene: fn()) {
  scenarios.run(main, autostart: false, files: [("study", study_text)], scene)
}

test "check says what can't be told apart, and what can't be loaded" with scenarios {
  with_tool(() => {
    expected = """
      5 plug-ins, which can get 3 figures.
      ink + pen can never be tested apart, and get one figure.
      both can never be loaded, since flat excludes tones.
      With no plug-ins: app '--on='
      With those in use: app '--on=ink,pen,tones'

      """
    expect run_command("check study") == CommandResult { stdout: expected }
  })
}

test "a study that's missing or has a mistake is refused" with scenarios {
  with_tool(() => {
    expect run_command("check nothing")
      == CommandResult { exit_code: 2, stderr: "plugcost: nothing: no such file or folder\n" }
    write_file("study", "\nplugin")
    expect run_command("check study") == CommandResult {
      exit_code: 2,
      stderr: "plugcost: the study, line 2: plugin needs a name\n",
    }
  })
}

// The simulated machine fails the test if any program is started.
test "once launches nothing that breaks a rule" with scenarios {
  with_tool(() => {
    expect run_command("once study flat tones") == CommandResult {
      exit_code: 2,
      stderr: "plugcost: those can't be loaded together, since flat excludes tones\n",
    }

    expect run_command("once study quill")
      == CommandResult { exit_code: 2, stderr: "plugcost: no plug-in is named quill\n" }
  })
}
