// The command line: it reads the files, and prints what the other modules make of them.
import cli
import io
import scan
import system
import ./mapping { Mapping }
import ./sql

// Lowers a model of entities to tables, and takes sample objects there and back.
data Options { command: Command }

type Command =
  | tables(model: cli.File)  // print the SQL that creates the model's tables

Options is cli.Cli { command as "COMMAND" }

table Cause   | exit_code: u8 {
  refused     | 1
  unreadable  | 2
  output_lost | 3
}

data Failure { cause: Cause, message: Text }

fn read_model(file: cli.File) -> Mapping {
  source = io.read_text(file.path()) catch e {
    fail Failure { cause: :unreadable, message: e.unquoted() }
  }

  mapping.compile(source) catch mistake {
    at = scan.position(source, mistake.offset)
    fail Failure {
      cause: :refused,
      message: "{file.path()}:{at.line}:{at.column}: {mistake.message}",
    }
  }
}

fn run(command: Command) {
  output = match command {
    :tables(model) => sql.definitions(read_model(model).tables)
  }

  io.with_stdout(add => add(output)) catch e {
    fail Failure { cause: :output_lost, message: "the output is incomplete: {e.text()}" }
  }
}

fn main() -> u8 {
  options = cli.read<Options>("tablemap") catch e { return cli.report(e) }
  run(options.command) catch failure {
    return io.report(failure.cause.exit_code, "tablemap: {system.unquoted_line(failure.message)}")
  }

  0
}
