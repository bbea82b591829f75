// The report, and the records that it takes.
import server/scenarios { CommandResult, run_command, write_file }
import /src/main { with_tool }
import /src/pretend { App }
import /src/settling { Usage, max_cpu_percent }
import /src/study
import /src/trials { Trial }
import ./fixtures {
  Tried, drawn_trials, report_text, savings_for, six_app, six_text, window_line, write_files,
  write_studio,
}

test "report shows own costs, shared costs, clashes and failures" with scenarios {
  with_tool(() => {
    write_studio()
    expected = """
      33 trials: 27 settled, 2 crashed, 4 never settled.

      Own cost           Memory MiB   Threads  Idle CPU %
      (the application)  200.0 ±0.4  4.0 ±0.0    1.0 ±0.1
      網点                30.0 ±0.6  0.0 ±0.0    0.0 ±0.2
      ink + pen           12.0 ±0.7  0.0 ±0.0    0.0 ±0.2
      script               2.0 ±0.7  1.0 ±0.1    0.0 ±0.2
      sync                 1.0 ±0.7  0.0 ±0.1    6.0 ±0.3
      leaky                0.0 ±0.6  0.0 ±0.1    0.0 ±0.2
      old                         ?         ?           ?

      Shared: paid once if any is loaded  Memory MiB   Threads  Idle CPU %
      ink + pen, script, sync              80.0 ±0.8  2.0 ±0.1           -

      Clash: paid only if both are loaded  Memory MiB  Threads  Idle CPU %
      網点, sync                                    -        -   20.0 ±0.5

      Failed trials, which count towards no figure:
        old: crashed: the application was killed by SIGSEGV (2 of 2)
        sync, leaky: never settled in 60s (2 of 2)
        and 2 more that included one of those

      Each trial was measured over 6s, so later work or rarer bursts may be missed or overstated.

      """
    expect run_command("report study record") == CommandResult { stdout: expected }
  })
}

test "an unfinished study says so" with scenarios {
  with_tool(() => {
    write_studio(each(0, 1, 5, 20))
    expect run_command("report study record").stdout.contains("The study isn't finished")
    expect run_command("savings study record sync").stdout.contains("The study isn't finished")
  })
}

test "a finished report ends by saying how long each trial was measured" with scenarios {
  with_tool(() => {
    text = "{six_text()}window 2s"
    write_files(text, six_app().planned_trials(study.parse(text)))
    expect report_text().lines().last() == window_line("2s")
  })
}

const pair_text = "launch app \{each}\nplugin a\nplugin b"

test "whichever trials were made, a report ends with its window just if it has a figure" (
  tried: [Tried; 4],
  is_study_changed: Bool,
) with scenarios {
  with_tool(() => {
    (line, window) = each(("", "6s"), ("window 1500ms", "1.5s"), ("window 2m\ntimeout 9m", "120s"))
    text = "{pair_text}\n{line}"
    write_files(text, drawn_trials(study.parse(text), ["a", "b"], tried))
    if is_study_changed { write_file("study", text.replace("plugin b", "")) }

    report = report_text()
    expect report.count("Each trial") == if report.contains("±") { 1 } else { 0 }
    if report.contains("±") { expect report.lines().last() == window_line(window) }
  })
}

// Two trials of each combination of a and b, which cost nothing.
fn pair_trials() -> List<Trial> { App { costs: [] }.all_trials(study.parse(pair_text)) }

test "a record with an impossible load is refused, and gives no figures" with scenarios {
  with_tool(() => {
    var made = pair_trials()
    made[2].outcome = :settled(Usage { memory_kib: 1, threads: 1, cpu_percent: 1e308 })
    write_files(pair_text, made)
    command = each("report study record", "savings study record a")
    expect run_command(command) == CommandResult {
      exit_code: 2,
      stderr: "plugcost: the record, line 3, isn't a trial: its cpu_percent is more than any machine could use\n",
    }
  })
}

test "the largest and smallest readings that a record takes give finite figures" (
  extremes: [Bool?; 8],
) with scenarios {
  with_tool(() => {
    var made = pair_trials()
    for at, extreme in extremes {
      is_largest = extreme else continue
      made[at].outcome = :settled(
        if is_largest {
          Usage { memory_kib: 1 << 56, threads: 1 << 56, cpu_percent: max_cpu_percent }
        } else {
          Usage { memory_kib: 0, threads: 0, cpu_percent: 5e-324 }
        }
      )
    }

    write_files(pair_text, made)
    text = report_text() + savings_for("a")
    expect text.starts_with("8 trials: 8 settled") and text.contains("Removing a")
    expect not text.contains("NaN") and not text.lower_ascii().contains("inf")
  })
}
