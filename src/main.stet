// The command line. This is the only module that reads files or prints.
import cli
import io
import system
import ./berth { Berth, Mistake }
import ./report

// Finds the winds in which a moored ship's gangways must close and her lines part.
type Command =
  | check(file: cli.File)  // check a berth file, and count the lines on each bollard

Command is cli.Cli

fn read_berth(file: cli.File) -> Berth {
  source = io.read(file.path())
  berth.parse(source) catch e { fail Mistake { message: "{file.text()}: {e.message}" } }
}

fn answer(command: Command) -> Text {
  match command {
    :check(file) => report.bollard_use(read_berth(file))
  }
}

fn report_error(exit_code: u8, message: Str) -> u8 {
  io.report(exit_code, "berth: {system.unquoted_line(message)}")
}

fn main() -> u8 {
  command = cli.read<Command>("berth") catch e { return cli.report(e) }
  output = answer(command) catch e {
    return match e {
      Mistake(mistake) => report_error(1, mistake.message)
      io.Error(error) => report_error(2, "{error}")
    }
  }

  io.with_stdout(add => add(output)) catch e {
    return report_error(3, "the output is incomplete: {e}")
  }

  0
}
