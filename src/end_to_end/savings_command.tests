// What `savings` answers and refuses, and when it calls a figure a guess.
import server/scenarios { CommandResult, run_command, write_file }
import /src/main { with_tool }
import /src/pretend { App, Cost }
import /src/study
import /src/trials { Trial }
import ./fixtures {
  Tried, drawn_trials, expect_saving, lettering_text, savings_for, six_app, six_study, six_text,
  studio_text, write_files, write_studio,
}

test "savings says what else goes, and what's saved" with scenarios {
  with_tool(() => {
    write_studio()
    expected = """
      Removing 網点 also removes script. That is expected to save:
        Memory MiB  32.0 ±0.6
        Threads      1.0 ±0.1
        Idle CPU %  20.0 ±0.4

      """
    expect run_command("savings study record 網点") == CommandResult { stdout: expected }
  })
}

test "savings refuses a question that has no answer" with scenarios {
  with_tool(() => {
    write_studio()
    expect run_command("savings study record old")
      == CommandResult { exit_code: 2, stderr: "plugcost: old is already unused\n" }
    expect run_command("savings study record").exit_code == 2
    expect run_command("savings study study ink").stderr.contains("line 1, isn't a trial")
    write_file("study", studio_text.replace("old unused", "old"))
    expect savings_for("old").contains("has no figure, because too few trials have settled")
    expect not savings_for("ink").contains("fail")
    write_studio(text: studio_text.replace("old unused", "old"))
    expect run_command("savings study record old").stdout
      .contains("has no figure, because the application fails with old")
    expect run_command("savings study record ink").stdout.contains("would still fail with old")
    write_file("study", studio_text.replace("old unused", "old excludes sync"))
    expect run_command("savings study record ink").stderr.contains("since old excludes sync")
  })
}

test "a removal isn't offered if what's left always fails, whatever is known of the set in use"
    with scenarios {
  with_tool(() => {
    parsed = study.parse(lettering_text)
    made = App { costs: [], crashes: [["lettering", "fonts"]] }.all_trials(parsed)
    write_files(lettering_text, made.filter(trial => trial.loaded != parsed.in_use))
    expect savings_for("tones").starts_with(
      "Removing tones has no figure, because the application fails with lettering, fonts, which is what would be left.\n"
    )
  })
}

const guess_line = "That wasn't measured directly, so it may be off by more than its margin."

// The answer's first line is followed by three figures.
fn is_called_a_guess(answer: Str) -> Bool { answer.lines().get(4) == guess_line }

test "a saving is called a guess once the set in use has no settled trial" with scenarios {
  with_tool(() => {
    (names, mib) = each(("tones", 30), ("tones fonts brushes sync panels lines", 105))
    parsed = six_study()
    made = six_app().planned_trials(parsed)
    write_files(six_text(), made)
    expect_saving(names, mib)
    expect not savings_for(names).contains(guess_line)

    write_files(six_text(), made.filter(trial => trial.loaded != parsed.in_use))
    expect_saving(names, mib)
    expect is_called_a_guess(savings_for(names))
  })
}

test "a saving that overlapping shared costs get wrong is called a guess, or rough" with scenarios {
  with_tool(() => {
    text =
      "launch app \{each}\n{"a b c d e f g h i".words().map(name => "plugin {name}\n").join("")}"
    circles = [("a b c d e f h", 20), ("a b c d f i", 10), ("b c f g", 10), ("a b c d e f i", 30)]
    app = App {
      base_mib: 10,
      costs: circles.map(((names, mib)) => Cost {
        plugins: names.words().map(name => copy name),
        mib,
      }),
    }

    rest = Set<Text>.of(["g", "h", "i"])
    made = app.planned_trials(study.parse(text)).filter(trial => trial.loaded != rest)
    write_files(text, made)
    expect is_called_a_guess(savings_for("a b c d e f"))

    write_files(text, made + [Trial { loaded: rest, outcome: :settled(app.true_usage(rest)) }])
    answer = savings_for("a b c d e f")
    expect not answer.contains(guess_line)
    expect answer.contains("Memory MiB  0.0 ") or answer.contains("these figures are rough")
  })
}

test "whichever trials were made, a figure is called a guess unless both its sets have settled" (
  tried: [Tried; 8],
) with scenarios {
  with_tool(() => {
    text = "launch app \{each}\nplugin a\nplugin b needs a\nplugin c\nplugin d unused"
    parsed = study.parse(text)
    made = drawn_trials(parsed, ["a", "b", "c"], tried)
    settled = made.filter(trial => trial.outcome is :settled(_)).map(trial => trial.loaded)
    write_files(text, made)
    for (names, left) in [("a", "c"), ("b", "a c"), ("c", "a b"), ("b c", "a"), ("a c", "")] {
      answer = savings_for(names)
      rest = Set.of(left.words().map(name => copy name))
      is_guess = answer.contains("±") and not (settled.has(parsed.in_use) and settled.has(rest))
      expect is_called_a_guess(answer) == is_guess and answer.contains(guess_line) == is_guess
    }
  })
}
