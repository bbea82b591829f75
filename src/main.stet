// plugcost: finds out what each of an application's plug-ins costs.
import cli
import io
import system
import ./overview
import ./study { Study }

// Finds out what each of an application's plug-ins costs in memory, threads and idle CPU.
type Command =
  | check(study: cli.File)  // show how the study file is understood, and launch nothing

Command is cli.Cli

// Ends the program with a message.
type Stop { exit_code: u8, message: Text }

const bad_input: u8 = 2

fn read_study(path: Path) -> Study {
  text = io.read_text(path) catch e { fail Stop { exit_code: bad_input, message: e.unquoted() } }
  study.parse(text) catch mistake {
    place = if mistake.line_number is some(number) { ", line {number}" } else { "" }
    fail Stop { exit_code: bad_input, message: "the study{place}: {mistake.message}" }
  }
}

fn print(text: Str) { Console.print(text.trim_suffix("\n")) }

fn perform(command: Command) {
  match command {
    :check(study_file) => print(overview.describe(read_study(study_file.path())))
  }
}

fn main() -> u8 {
  command = cli.read<Command>("plugcost") catch e { return cli.report(e) }
  perform(command) catch stop {
    return io.report(stop.exit_code, "plugcost: {system.unquoted_line(stop.message)}")
  }

  0
}
