// The command line: it reads the files, and prints what the other modules make of them.
import cli
import io
import scan
import system
import ./indexes
import ./mapping { Mapping }
import ./objects_json
import ./rebuild
import ./rows_json
import ./samples { Samples }
import ./split
import ./sql
import ./trip
import ./values { Problem }

// Lowers a model of entities to tables, and takes sample objects there and back.
data Options { command: Command }

type Command =
  | tables(model: cli.File)                                 // print the SQL that creates the tables
  | split(model: cli.File, objects: cli.FileOrDash, Split)  // print the objects' rows
  | rebuild(model: cli.File, rows: cli.FileOrDash)          // print the objects that the rows hold
  | check(model: cli.File, objects: cli.FileOrDash)         // show the objects' trip there and back

data Split {
  sql: Bool,  // print INSERT statements, and not JSON
}

Split is cli.Cli
Options is cli.Cli { command as "COMMAND" }

table Cause   | exit_code: u8 {
  refused     | 1
  unreadable  | 2
  output_lost | 3
  trip_failed | 4
}

data Failure { cause: Cause, message: Text }

fn read_model(file: cli.File) -> Mapping {
  text = io.read_text(file.path()) catch e {
    fail Failure { cause: :unreadable, message: e.unquoted() }
  }

  // The scanner only ends a comment, or counts a line, at LF.
  source = text.replace("\r\n", "\n").replace("\r", "\n")
  mapping.compile(source) catch mistake {
    at = scan.position(source, mistake.offset)
    fail Failure {
      cause: :refused,
      message: "{file.path()}:{at.line}:{at.column}: {mistake.message}",
    }
  }
}

// Has `read` make sense of a file or of standard input, and names it in any refusal.
fn read_input<T: Owned>(file: cli.FileOrDash, read: fn([u8]) -> T fails Problem) -> T {
  source = io.reader_or_stdin(file.path()).read_all() catch e {
    fail Failure { cause: :unreadable, message: e.unquoted() }
  }

  read(source) catch problem {
    name = if file.path() is some(path) { "{path}" } else { "standard input" }
    fail Failure { cause: :refused, message: "{name}: {problem.message}" }
  }
}

fn read_objects(mapped: Mapping, file: cli.FileOrDash) -> Samples {
  read_input(file, source => objects_json.read(mapped.model, source))
}

fn read_rows(mapped: Mapping, file: cli.FileOrDash) -> Samples {
  read_input(file, source => rebuild.from_rows(mapped, rows_json.read(mapped.tables, source)))
}

fn run(command: Command) {
  output = match command {
    :tables(model) => {
      mapped = read_model(model)
      sql.definitions(mapped.tables, indexes.of(mapped))
    }
    :split(model, objects, options) => {
      mapped = read_model(model)
      rows = split.into_rows(mapped, read_objects(mapped, objects))
      if options.sql {
        sql.inserts(mapped.tables, rows)
      } else {
        rows_json.write(mapped.tables, rows)
      }
    }
    :rebuild(model, rows) => {
      mapped = read_model(model)
      objects_json.write(mapped.model, read_rows(mapped, rows))
    }
    :check(model, objects) => {
      mapped = read_model(model)
      made = trip.make(mapped, read_objects(mapped, objects)) catch Problem(problem) {
        fail Failure {
          cause: :trip_failed,
          message: "this is a bug in tablemap: {problem.message}",
        }
      }

      made.report(mapped)
    }
  }

  io.with_stdout(add => add(output)) catch e {
    fail Failure { cause: :output_lost, message: "the output is incomplete: {e.text()}" }
  }
}

fn main() -> u8 {
  options = cli.read<Options>("tablemap") catch e { return cli.report(e) }
  run(options.command) catch failure {
    return io.report(failure.cause.exit_code, "tablemap: {system.unquoted_line(failure.message)}")
  }

  0
}
