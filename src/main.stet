// The command: reads a van file, and prints its weight report.
import cli
import io
import system
import ./contributors { Count, Detail }
import ./reader
import ./report

// Reports a camper conversion's axle loads and remaining payload for each trip.
// Exits with 0 if every trip is within limits, 1 if any isn't,
// 2 if the input is refused, or 3 if the report can't be written.
data Options {
  file: cli.FileOrDash,  // the van file, or - for standard input
  top: Count = 5,        // name the N heaviest items at each level
  depth: Count = 1,      // list N levels of nested assemblies
}

Options is cli.Cli { file as "FILE" }

const program = "camper-weight"

table Outcome    | exit_code: u8 {
  within_limits  | 0
  outside_limits | 1
  bad_input      | 2
  output_lost    | 3
}

fn complain(outcome: Outcome, message: Str) -> u8 {
  io.report(outcome.exit_code, system.unquoted_line("{program}: {message}"))
}

fn main() -> u8 {
  // Given a valid command line, 0 and 1 are only ever the verdict on the plan that was read. These
  // claims spell out the codes, so that they don't share a slip in the table.
  claim if result <= 1 and cli.read never failed {
    any reader.read(_) returned plan { (result == 0) == plan.is_within_limits() }
  }

  claim if reader.read failed _ { result == 2 and io.with_stdout never called }
  claim not (reader.read returned _) or io.with_stdout called
  claim if io.with_stdout returned _ { result <= 1 }
  claim if io.with_stdout failed _ { result == 3 }

  options = cli.read<Options>(program) catch e { return cli.report(e) }
  source = options.file.text()
  bytes = io.reader_or_stdin(options.file.path()).read_all() catch e {
    return complain(:bad_input, "{e}")
  }

  plan = reader.read(bytes) catch mistake {
    place = if mistake.line is some(line) { "{source}:{line}" } else { "{source}" }
    return complain(:bad_input, "{place}: {mistake.message}")
  }

  output = report.render(plan, Detail { top: options.top, depth: options.depth })
  io.with_stdout(add => add(output)) catch e {
    return complain(:output_lost, "the report is incomplete: {e}")
  }

  outcome: Outcome = if plan.is_within_limits() { :within_limits } else { :outside_limits }
  outcome.exit_code
}
