// The command: reads a list of dependencies, and prints its report.
import cli
import io
import system
import ./changes { Change }
import ./days { Hours }
import ./grids { Grid }
import ./listing
import ./plans
import ./report
import ./requests { ChosenPeriod, Request }
import ./slots

// Finds the shortest period at which a network of flights can repeat.
//
// FILE, or standard input, has a line for each dependency: KIND FROM TO MINUTES BACK.
// Flight TO leaves at least MINUTES after flight FROM left, BACK repetitions earlier.
// KIND is aircraft, crew or passengers. A # starts a comment.
//
// To catch mistyped names, say which flights there are, on any lines: declare NAME...
// If a list declares any flight, each FROM and TO must be declared.
//
// For a timetable to publish, use --grid, --period and --day, in any mix with the other options.
// Each of the three may be given only once.
// P, and the day's start in minutes from midnight, must be multiples of any G.
// The day has as many whole repetitions as leave by its end, and take at most 24 hours.
// It needs --grid or --period, and needs --period if no circuit limits the period.
// The exit code is 4 if P is too short, or if no repetition fits in the day.
//
// With --grid or --period, --slot fixes a flight's minute, and the rest leave as early as they can.
// MINUTE is from 0 to 10080, and a multiple of any G. A day starts at minute 0.
// If a flight can't be ready by its slot, there's no timetable, and the exit code is 4.
// The report then says whether a longer period would keep the slots, or no period can.
data Options {
  file: cli.FileOrDash?,
  add_aircraft: List<Size>,     // add an aircraft at the connection on this line of the list
  drop: List<Size>,             // leave out the connection on this line of the list
  grid: Grid?,                  // keep departures and the period to multiples of G minutes
  period: ChosenPeriod?,        // repeat every P minutes, in place of the shortest period
  day: Hours?,                  // list each flight's clock times, as for 06:00-22:00
  slot: List<slots.NamedSlot>,  // make this flight leave at this minute of the timetable
  no_what_if: Bool,             // skip the table of single changes, which is the slow part
}

Options is cli.Cli {
  file as "FILE",
  add_aircraft as "--add-aircraft LINE",
  drop as "--drop LINE",
  grid as "--grid G",
  period as "--period P",
  day as "--day HH:MM-HH:MM",
  slot as "--slot FLIGHT=MINUTE"
}

fn Options.requested_changes(self) -> List<Change> {
  @add_aircraft.map(line => Change { action: :add_aircraft, line })
    + @drop.map(line => Change { action: :drop, line })
}

const exit_impossible: u8 = 1
const exit_bad_input: u8 = 2
const exit_output_lost: u8 = 3
const exit_falls_short: u8 = 4

fn main() -> u8 {
  // The report is about the list that was read, after the changes that were asked for.
  claim before changes.apply_all(original, asked) {
    listing.parse returned original and Options.requested_changes returned asked
  }

  claim before report.answer(shown, _, _) { changes.apply_all returned shown }

  options = cli.read<Options>("timetable", reject_repeats: true) catch e { return cli.report(e) }
  request = Request(options.grid, options.period, options.day, options.slot) catch e {
    return complain(exit_bad_input, e.message)
  }

  input = read_input(options.file) catch e { return complain(exit_bad_input, "{e}") }
  listed = listing.parse(input) catch e { return complain(exit_bad_input, describe_mistake(e)) }
  assigned = slots.assign(listed.flights, request.slots) catch e {
    return complain(exit_bad_input, describe_slot_refusal(e))
  }

  requested = options.requested_changes()
  network = changes.apply_all(listed, requested) catch e {
    return complain(exit_bad_input, describe_refusal(e))
  }

  answer = plans.answer(network, request, assigned) catch e {
    return complain(exit_bad_input, e.message)
  }

  preface = if requested.is_empty() { "" } else { report.preface(listed, request.grid, requested) }
  output = preface + report.answer(network, answer, with_effects: not options.no_what_if)
  io.with_stdout(print => print(output)) catch e {
    return complain(exit_output_lost, "the output is incomplete: {e}")
  }

  match answer {
    :impossible(_) => exit_impossible
    :workable(plan) => if plan.falls_short() { exit_falls_short } else { 0 }
  }
}

fn read_input(file: cli.FileOrDash?) -> List<u8> {
  reader = if file is some(named) { io.reader_or_stdin(named.path()) } else { io.stdin() }
  reader.read_all()
}

fn describe_mistake(error: listing.Error) -> Text {
  match error {
    :empty => "no dependencies are listed"
    :on_line(line, mistake) => "line {line}: {mistake.message}"
    :undeclared(line, name) => "line {line}: {name} isn't declared"
  }
}

fn describe_refusal(refusal: changes.Refusal) -> Text {
  match refusal {
    :no_such_line(line) => "there's no connection on line {line}"
    :not_an_aircraft(line) => "line {line} isn't an aircraft connection"
  }
}

fn describe_slot_refusal(refusal: slots.Refusal) -> Text {
  match refusal {
    :unknown_flight(name) => "--slot names {name}, which isn't in the list"
    :second_slot(name) => "--slot is given twice for {name}"
  }
}

fn complain(exit_code: u8, message: Str) -> u8 {
  io.report(exit_code, "timetable: {system.unquoted_line(message)}")
}
