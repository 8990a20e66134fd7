// The command: reads a list of dependencies, and prints its report.
import cli
import io
import system
import ./listing
import ./report
import ./solver

// Finds the shortest period at which a network of flights can repeat.
//
// FILE, or standard input, has a line for each dependency: KIND FROM TO MINUTES BACK.
// Flight TO leaves at least MINUTES after flight FROM left, BACK repetitions earlier.
// KIND is aircraft, crew or passengers. A # starts a comment.
data Options { file: cli.FileOrDash? }

Options is cli.Cli { file as "FILE" }

const exit_impossible: u8 = 1
const exit_bad_input: u8 = 2
const exit_output_lost: u8 = 3

fn main() -> u8 {
  options = cli.read<Options>("timetable") catch e { return cli.report(e) }
  input = read_input(options.file) catch e { return complain(exit_bad_input, "{e}") }
  network = listing.parse(input) catch e { return complain(exit_bad_input, describe(e)) }

  outcome = solver.solve(network)
  output = match outcome {
    :impossible(circle) => report.impossible(network, circle)
    :workable(solution) => report.workable(network, solution)
  }

  io.with_stdout(print => print(output)) catch e {
    return complain(exit_output_lost, "the output is incomplete: {e}")
  }

  if outcome is :impossible(_) { exit_impossible } else { 0 }
}

fn read_input(file: cli.FileOrDash?) -> List<u8> {
  reader = if file is some(named) { io.reader_or_stdin(named.path()) } else { io.stdin() }
  reader.read_all()
}

fn describe(error: listing.Error) -> Text {
  match error {
    :empty => "no dependencies are listed"
    :on_line(line, mistake) => "line {line}: {mistake.message}"
  }
}

fn complain(exit_code: u8, message: Str) -> u8 {
  io.report(exit_code, "timetable: {system.unquoted_line(message)}")
}
