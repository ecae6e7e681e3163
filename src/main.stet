// The command that drives the library. It reads a group from a JSON file, and prints an answer.
import cli
import io
import json
import system
import time
import ./filing
import ./group { Group }
import ./report { Report }
import ./tables
import ./workings

// Shares tax losses within a group of companies.
data Options {
  json: Bool,  // print JSON in place of tables
  command: Command,
}

type Command =
  | schedule(file: cli.FileOrDash)  // list the transfers, the compensation and the losses left
  | filing(file: cli.FileOrDash)  // list all the relief as entries, for the next run's `filed`
  | pairs(file: cli.FileOrDash)  // list the days when each pair of companies qualified
  | stakes(file: cli.FileOrDash, When)  // list direct and indirect ownership on one day

data When {
  on: time.Date,  // the day, as in 2025-12-31
}

Options is cli.Cli { command as "COMMAND" }
When is cli.Cli { on as "--on DATE" }

fn read_group(file: cli.FileOrDash) -> Group {
  Group.from_json(io.reader_or_stdin(file.path()).read_all())
}

fn answer(options: Options) -> Text {
  match options.command {
    :schedule(file) => {
      outcome = Report.of(read_group(file))
      if options.json { as_json(outcome) } else { tables.of_report(outcome) }
    }
    :filing(file) => {
      entries = filing.entries_of(read_group(file))
      if options.json { as_json(entries) } else { tables.of_filing(entries) }
    }
    :pairs(file) => {
      rows = workings.qualifying_pairs(read_group(file))
      if options.json { as_json(rows) } else { tables.of_pairs(rows) }
    }
    :stakes(file, day) => {
      rows = workings.stakes_on(read_group(file), day.on)
      if options.json { as_json(rows) } else { tables.of_stakes(rows) }
    }
  }
}

fn as_json<T: json.Json>(value: T) -> Text { json.pretty(json.encode(value)) + "\n" }

fn report_error(exit_code: u8, message: Str) -> u8 {
  io.report(exit_code, "relief: {system.unquoted_line(message)}")
}

fn main() -> u8 {
  options = cli.read<Options>("relief") catch e { return cli.report(e) }
  output = answer(options) catch e {
    return match e {
      io.Error(problem) => report_error(2, "{problem}")
      json.Error(problem) => report_error(1, "{problem}")
      group.Problem(problem) => report_error(1, "{problem}")
    }
  }

  io.with_stdout(add => add(output)) catch e {
    return report_error(3, "the output is incomplete: {e}")
  }

  0
}
