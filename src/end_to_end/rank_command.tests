// What `rank` prints and refuses, and that it agrees with `savings`.
import server/scenarios { CommandResult, read_file, run_command, write_file }
import /src/main { with_tool }
import /src/pretend { App, Cost, Odd, needs, own }
import /src/slow_pretend { SlowApp, gaining }
import /src/study
import ./fixtures {
  Tried, cells_of, drawn_trials, savings_for, six_app, six_study, six_text, studio_text,
  write_files, write_record, write_studio,
}

// The simulated machine fails the test if any program is started.
test "rank prints its table, and leaves the files as they were" with scenarios {
  with_tool(() => {
    write_studio()
    before = (read_file("study"), read_file("record"))
    answer = run_command("rank study record")
    expected = """
      Removing    Memory MiB  Threads  Idle CPU %
      網点              32.0      1.0        20.0
      ink + pen         12.0      0.0         0.0
      script             2.0      1.0         0.0
      sync               1.0      0.0        26.0
      (together)       125.0      3.0        26.0

      Removing 網点 also removes script.

      """
    expect answer == CommandResult { stdout: expected }
    expect (read_file("study"), read_file("record")) == before
  })
}

test "rank refuses a study or a record just as savings does" with scenarios {
  with_tool(() => {
    write_studio(3)
    (text, files) = each(
      (copy studio_text, "nothing record"),
      (copy studio_text, "study nothing"),
      (copy studio_text, "study study"),
      (studio_text + "\nplugin", "study record"),
      (studio_text.replace("plugin 網点", "plugin 網点 unused"), "study record"),
      (studio_text.replace("old unused", "old excludes sync"), "study nothing"),
    )
    write_file("study", text)
    refusal = run_command("savings {files} ink")
    expect refusal.exit_code == 2 and run_command("rank {files}") == refusal
    expect read_file("nothing") is none
  })
}

test "rank refuses a study with nothing in use" with scenarios {
  with_tool(() => {
    write_files("launch app \{each}\nplugin a unused\nplugin b needs a unused", [])
    expect run_command("rank study {each("record", "nothing")}")
      == CommandResult { exit_code: 2, stderr: "plugcost: no plug-in is in use\n" }
  })
}

test "rank keeps as many rows as it's told, and at least one" with scenarios {
  with_tool(() => {
    write_studio()
    expect run_command("rank study record --top 1").stdout.lines()[2].starts_with("(together)  ")
    refusal = run_command("rank study record --top {each("0", "-1", "1.5", "")}")
    expect refusal.exit_code == 2 and refusal.stdout == "" and refusal.stderr.contains("--top")
  })
}

// The figure under this title in an answer of savings, without its margin.
fn figure_in(answer: Str, title: Str) -> Text {
  line = answer.lines().first_where(line => line.starts_with("  {title}  ")) else return "?"
  cells_of(line)[1].cut(' ').0
}

// Whether a remark with these words is about the row.
fn is_remarked(remarks: Str, label: Str, words: Str) -> Bool {
  line = remarks.lines().first_where(line => line.contains(words)) else return false
  rows = line.cut(':').0.trim_prefix("For ")
  if rows == "every row" { return true }
  others = rows.strip_prefix("every row but ") else return rows.split_text(", ").has(label)
  not others.split_text(", ").has(label)
}

const remarked_words: List<Text> = [
  "measured directly",
  "watched directly",
  "too few trials",
  "would still fail",
  "MiB is rough, because repeated",
  "MiB is rough, because the report's",
]

// Asks savings about each row, as a user would have had to. Returns how many columns there are.
pub fn expect_rank_as_savings(top: Int) -> Int {
  (table_text, below) = run_command("rank study record --top {top}").stdout.cut_text("\n\n")
  remarks = below else ""
  expect Set.of(remarks.lines().map(line => copy line)).size == remarks.lines().size

  lines = table_text.lines().map(line => cells_of(line))
  var shown = List<Text>(), last_mib = F64.infinity()
  for cells in lines[1..] {
    names = if cells[0] == "(together)" { shown.join(" ") } else { cells[0].replace(" + ", " ") }
    answer = savings_for(names)
    expect answer.starts_with("Removing ")
    expect cells[1..] == lines[0][1..].map(title => figure_in(answer, title))
    expect (lines[0].size == 7 and cells[1] != "?") == answer.contains("expected to avoid")
    for words in remarked_words {
      expect is_remarked(remarks, cells[0], words) == answer.contains(words)
    }

    if cells[0] == "(together)" { return lines[0].size }
    shown.push(names)
    mib = cells[1].to_float() else -F64.infinity()
    expect mib <= last_mib and shown.size <= top
    last_mib = mib
  }

  panic("the table doesn't end with (together)")
}

test "whichever trials were made, rank says just what savings does" (tried: [Tried; 8])
    with scenarios {
  with_tool(() => {
    text = "launch app \{each}\nplugin c\nplugin b needs a\nplugin a\nplugin d unused"
    write_files(text, drawn_trials(study.parse(text), ["a", "b", "c"], tried))
    for top in 1..=3 { expect expect_rank_as_savings(top) == 4 }
  })
}

test "with noise, needs and watches, rank says just what savings does" with scenarios {
  with_tool(() => {
    text = "{six_text()}plugin ink needs pen\nplugin pen needs ink lines"
    parsed = study.parse(text)
    var app = App { ..six_app(), hidden: [needs("panels", "fonts")], noise: 1.0 }
    app.costs.push(Cost { plugins: ["sync", "pen"], mib: 40, threads: 2, cpu: 5.0 })
    late = [own("fonts", 60), own("ink", 9), Cost { plugins: ["sync", "tones"], cpu: 8.0 }]

    (seed, limit, columns) = each((1, 5, 4), (2, 200, 7), (3, 200, 7))
    slow = SlowApp { ..gaining(late), cpu_jitter: 0.03 }
    write_record(text, slow.record(parsed, app, limit, seed))
    for top in [2, 7] { expect expect_rank_as_savings(top) == columns }
  })
}

test "after an odd launch, rank calls rough just what savings does" with scenarios {
  with_tool(() => {
    var app = App { ..six_app(), odd: [Odd { launch: each(1, 15), mib: 50 }] }
    app.costs.push(Cost { plugins: ["sync", "lines"], mib: 20 })
    write_files(six_text(), app.planned_trials(six_study()))
    expect run_command("rank study record").stdout.contains("MiB is rough, because repeated")
    for top in [2, 6] { expect expect_rank_as_savings(top) == 4 }
  })
}
