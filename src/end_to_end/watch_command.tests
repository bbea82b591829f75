// When `watch` launches nothing, and what becomes of watches when the study changes.
import server/scenarios { CommandResult, read_file, run_command, write_file }
import /src/main { with_tool }
import /src/pretend { Cost, own }
import /src/slow_pretend { gaining }
import ./fixtures {
  report_text, savings_for, six_app, six_study, six_text, studio_text, write_files, write_record,
  write_studio,
}
import ./rank_command { expect_rank_as_savings }

// The simulated machine fails the test if any program is started.
test "watch launches nothing without a finished run in which the set in use settled"
    with scenarios {
  with_tool(() => {
    refusal = CommandResult {
      exit_code: 1,
      stderr: "plugcost: watching needs a finished run in which the set in use settled\n",
    }

    expect run_command("watch study record") == refusal and read_file("record") is none
    write_studio(3)
    expect run_command("watch study record") == refusal
    write_studio(text: studio_text.replace("old unused", "old"))
    expect run_command("watch study record") == refusal
  })
}

test "watch launches nothing once it's finished, and prints the report" with scenarios {
  with_tool(() => {
    write_record(six_text(), gaining([own("fonts", 60)]).record(six_study(), six_app()))
    expect report_text().contains("\nSlow costs over 2m  ")
    expect run_command("watch study record") == CommandResult { stdout: report_text() }
  })
}

test "with another watch time, every answer is as it was without watches" with scenarios {
  with_tool(() => {
    write_files(six_text(), six_app().planned_trials(six_study()))
    before = report_text() + savings_for("fonts")
    write_record(six_text(), gaining([own("fonts", 60)]).record(six_study(), six_app()))
    expect savings_for("fonts").contains("\n  Memory gained MiB  60.0\n")
    write_file("study", "{six_text()}watch 8s")
    expect report_text() + savings_for("fonts") == before
    expect run_command("run study record") == CommandResult { stdout: report_text() }
  })
}

test "a report survives any change to a watched study" with scenarios {
  with_tool(() => {
    costs = [own("fonts", 60), Cost { plugins: ["sync", "lines"], mib: 40 }]
    write_record(six_text(), gaining(costs).record(six_study(), six_app()))
    line =
      each("fonts unused", "fonts needs lines", "fonts excludes sync", "other", "fonts\nplugin new")
    write_file("study", six_text().replace("plugin fonts", "plugin {line}"))
    expect report_text().contains("\nSlow costs over 2m  ")
    expect run_command("savings study record tones").exit_code
      == if line.contains("excludes") { 2 } else { 0 }
    if not line.contains("excludes") { _ = expect_rank_as_savings(9) }
  })
}
