// The command that drives the library. It reads a group from a JSON file, and prints an answer.
import cli
import io
import json
import system
import ./group { Group }
import ./report { Report }
import ./tables

// Shares tax losses within a group of companies.
data Options {
  json: Bool,  // print JSON in place of tables
  command: Command,
}

type Command =
  | schedule(file: cli.FileOrDash)  // list the transfers, the compensation and the losses left

Options is cli.Cli { command as "COMMAND" }

fn read_group(file: cli.FileOrDash) -> Group {
  Group.from_json(io.reader_or_stdin(file.path()).read_all())
}

fn answer(options: Options) -> Text {
  match options.command {
    :schedule(file) => {
      outcome = Report.of(read_group(file))
      if options.json { as_json(outcome) } else { tables.of_report(outcome) }
    }
  }
}

fn as_json<T: json.Json>(value: T) -> Text { json.pretty(json.encode(value)) + "\n" }

fn report_error(exit_code: u8, message: Str) -> u8 {
  io.report(exit_code, "relief: {system.unquoted_line(message)}")
}

fn main() -> u8 {
  options = cli.read<Options>("relief") catch e { return cli.report(e) }
  output = answer(options) catch e {
    return match e {
      io.Error(problem) => report_error(2, "{problem}")
      json.Error(problem) => report_error(1, "{problem}")
      group.Problem(problem) => report_error(1, "{problem}")
    }
  }

  io.with_stdout(add => add(output)) catch e {
    return report_error(3, "the output is incomplete: {e}")
  }

  0
}
