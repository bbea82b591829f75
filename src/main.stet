// plugcost: finds out what each of an application's plug-ins costs.
import cli
import exec
import io
import sockets
import system
import tasks
import unix { SignalKind }
import ./launcher { CannotRun, Interrupted }
import ./measuring
import ./overview
import ./procfs
import ./rank_report
import ./ranking { RowCount }
import ./record { Record }
import ./report
import ./rules { Combination }
import ./savings_report
import ./session
import ./study { Study }
import ./study_lock

// Only a trial or a watch starts a program, and it has to keep the rules of a study just as that
// was read.
claim never uses exec.Exec.spawn except [launcher.launch]
claim never uses launcher.launch except [measuring.run_trial, measuring.run_watch]

claim before measuring.run_trial(used, _, _) {
  any study.parse(_) returned parsed { identical(parsed, used) }
}

claim before measuring.run_watch(used, _) {
  any study.parse(_) returned parsed { identical(parsed, used) }
}

// Finds out what each of an application's plug-ins costs in memory, threads and idle CPU.
type Command =
  | check(study: cli.File)                                      // show how the study is read
  | once(study: cli.File, plugins: List<Text>)                  // launch one combination
  | run(study: cli.File, record: cli.File, RunOptions)          // make the trials, and report
  | watch(study: cli.File, record: cli.File, WatchOptions)      // trace slow costs, and report
  | report(study: cli.File, record: cli.File)                   // show the costs
  | savings(study: cli.File, record: cli.File, plugins: Names)  // predict what removing these saves
  | rank(study: cli.File, record: cli.File, RankOptions)        // list what removing each saves

data RunOptions {
  trials: TrialCount?,  // stop after N more trials
}

RunOptions is cli.Cli { trials as "--trials N" }

data WatchOptions {
  trials: TrialCount = session.usual_watch_limit,  // stop after N more watches
}

WatchOptions is cli.Cli { trials as "--trials N" }

data RankOptions {
  top: RowCount?,  // keep the first N rows
}

RankOptions is cli.Cli { top as "--top N" }

type TrialCount = Int where it >= 1
type Names = List<Text> where it.size > 0

Command is cli.Cli

// Ends the program with a message.
type Stop { exit_code: u8, message: Text }

const failed: u8 = 1
const bad_input: u8 = 2

fn read_study(path: Path) -> Study {
  claim if succeeds { result.has_plain_needs() }

  text = io.read_text(path) catch e { fail Stop { exit_code: bad_input, message: e.unquoted() } }
  study.parse(text) catch mistake {
    place = if mistake.line_number is some(number) { ", line {number}" } else { "" }
    fail Stop { exit_code: bad_input, message: "the study{place}: {mistake.message}" }
  }
}

fn read_record(study: Study, path: Path) -> Record {
  contents = io.read(path) catch e { fail Stop { exit_code: bad_input, message: e.unquoted() } }
  record.parse(study, contents) catch damaged {
    message = "the record, line {damaged.line_number}, isn't a trial: {damaged.reason}"
    fail Stop { exit_code: bad_input, message }
  }
}

fn named_plugins(study: Study, names: [Text]) -> Combination {
  if study.first_unknown(names) is some(name) {
    fail Stop { exit_code: bad_input, message: "no plug-in is named {name}" }
  }

  Set.of(names)
}

// Lets a signal cancel the work, which then stops the application before this program ends.
fn with_launches(work: fn() fails Stop | CannotRun | Interrupted | io.Error) {
  (stop, received) = until_signal(() => {
    work() catch e {
      return some(match e {
        Stop(stop) => stop
        CannotRun(cannot) => Stop { exit_code: failed, message: cannot.reason }
        Interrupted(_) => Stop { exit_code: failed, message: "interrupted" }
        io.Error(error) => Stop { exit_code: failed, message: error.unquoted() }
      })
    }

    none
  })

  if received is some(signal) { Signals.exit_with_signal(signal) }
  if stop is some(reason) { fail reason }
}

// std's until_signal would let a second Ctrl-C end this program at once, and so leave some of the
// family running. Ctrl-C comes by a queue instead, where further presses do nothing.
fn until_signal(work: fn() -> Stop?) -> (Stop?, SignalKind?) {
  // A queue would also catch one that's meant to be ignored, as after a script's `&`.
  is_ignored = procfs.is_ctrl_c_ignored() catch e {
    fail Stop { exit_code: failed, message: e.unquoted() }
  }

  queued: List<SignalKind> = if is_ignored { [] } else { [:int] }
  ((stop, pressed), received) = sockets.until_signal([:term, :hup, :quit], 20s, () => {
    sockets.receive_signals(queued, presses => {
      var pressed: SignalKind? = none
      stop = tasks.cancel_when_with(edit pressed, work, first => { first = presses.next() })
      (stop, pressed else presses.next(wait: 0s))
    })
  })

  (stop, pressed else received)
}

fn launch_once(study_path: Path, names: [Text]) {
  study = read_study(study_path)
  loaded = study.rules.with_needs(named_plugins(study, names))
  if study.objection(loaded) is some(objection) {
    fail Stop { exit_code: bad_input, message: "those can't be loaded together, since {objection}" }
  }

  _locks = lock_study(study_path)
  outcome = measuring.run_trial(study, loaded, shows_output: true)
  if outcome is not :settled(_) { fail Stop { exit_code: failed, message: outcome.describe() } }
  print(outcome.describe())
}

fn lock_study(path: Path) -> List<io.Lock> {
  study_lock.hold(path) catch io.Error { reason: :busy, .. } {
    fail Stop { exit_code: failed, message: "this study is already being run" }
  }
}

fn run_trials(study_path: Path, record_path: Path, options: RunOptions) {
  study = read_study(study_path)
  _locks = lock_study(study_path)
  record.create_if_missing(record_path)
  earlier = read_record(study, record_path).trials
  session.run(study, record_path, earlier, options.trials else session.usual_limit(study))
  print(report.costs(study, read_record(study, record_path)))
}

fn run_watches(study_path: Path, record_path: Path, options: WatchOptions) {
  study = read_study(study_path)
  _locks = lock_study(study_path)
  earlier = if io.exists(record_path) { read_record(study, record_path) } else { Record {} }
  has_lasted = session.watch(study, record_path, earlier, options.trials)
  print(report.costs(study, read_record(study, record_path)))
  if not has_lasted {
    fail CannotRun { reason: "the application didn't last a watch. Run watch again to carry on" }
  }
}

fn print_savings(study: Study, record_path: Path, names: [Text]) {
  proved require study.has_plain_needs()

  unwanted = named_plugins(study, names)
  if names.first_where(name => not study.in_use.has(name)) is some(name) {
    fail Stop { exit_code: bad_input, message: "{name} is already unused" }
  }

  if study.in_use_problem() is some(message) { fail Stop { exit_code: bad_input, message } }
  print(savings_report.describe(study, read_record(study, record_path), unwanted))
}

fn print_ranking(study_path: Path, record_path: Path, options: RankOptions) {
  // Rule 15 in NOTES.md.
  claim never uses programs
  claim never uses files except [files.read]

  study = read_study(study_path)
  if study.in_use.is_empty() {
    fail Stop { exit_code: bad_input, message: "no plug-in is in use" }
  }

  if study.in_use_problem() is some(message) { fail Stop { exit_code: bad_input, message } }
  print(rank_report.describe(study, read_record(study, record_path), options.top))
}

fn print(text: Str) { Console.print(text.trim_suffix("\n")) }

fn perform(command: Command) {
  match command {
    :check(study_file) => print(overview.describe(read_study(study_file.path())))
    :once(study_file, names) => with_launches(() => launch_once(study_file.path(), names))
    :run(study_file, record_file, options) =>
      with_launches(() => run_trials(study_file.path(), record_file.path(), options))
    :watch(study_file, record_file, options) =>
      with_launches(() => run_watches(study_file.path(), record_file.path(), options))
    :report(study_file, record_file) => {
      study = read_study(study_file.path())
      print(report.costs(study, read_record(study, record_file.path())))
    }
    :savings(study_file, record_file, names) =>
      print_savings(read_study(study_file.path()), record_file.path(), names)
    :rank(study_file, record_file, options) =>
      print_ranking(study_file.path(), record_file.path(), options)
  }
}

fn main() -> u8 {
  command = cli.read<Command>("plugcost") catch e { return cli.report(e) }
  perform(command) catch stop {
    return io.report(stop.exit_code, "plugcost: {system.unquoted_line(stop.message)}")
  }

  0
}
