// Words an answer for the planner. Each section ends with a line break.
import unicode { Align, format_table }
import ./changes { Action, Change, Effect }
import ./days { Day, as_clock }
import ./grids { Grid, Limit }
import ./network { Count, Dependency, Flight, Network, max_added }
import ./plans { Answer, Period, Plan }
import ./ratio { Ratio }
import ./schedules { Miss }
import ./solver { has_no_deadlock }
import ./times { as_hours, as_minutes, lined_up }
import ./timetable { Timetable }

pub fn answer(network: Network, found: Answer, with_effects: Bool) -> Text {
  proved require network.is_valid(max_added)
  proved require found.is_right_for(network)

  match found {
    :impossible(circle) => impossible(network, circle)
    :workable(plan) => workable(network, plan, with_effects)
  }
}

// Goes above the answer for a changed network, so that the two can be compared.
pub fn preface(listed: Network, grid: Grid?, requested: [Change]) -> Text {
  proved require listed.is_valid(added_aircraft: 0)

  summary = match solver.solve(listed) {
    :impossible(_) => "the network is impossible"
    :workable(solution) if solution.critical is none => "no circuit limits the period"
    :workable(_) if grid is some(step) and grids.limit(listed, step) is some(limit) =>
      "the shortest period on the grid is {whole_in_words(limit.period)}"
    :workable(solution) => "the shortest period is {in_words(solution.timetable.ratio())}"
  }

  lines = requested.map(change => match change.action {
    :add_aircraft => "- line {change.line} has one more aircraft\n"
    :drop => "- line {change.line} is dropped\n"
  })

  "As listed, {summary}. In this report:\n{lines.join("")}\n"
}

fn impossible(network: Network, circle: [Dependency]) -> Text {
  "Impossible: these flights wait on each other within one repetition.\n"
    + dependency_table(network, circle, [])
    + "One of these connections has to be dropped, or has to reach back a repetition.\n"
}

fn workable(network: Network, plan: Plan, with_effects: Bool) -> Text {
  proved require network.is_valid(max_added), plan.is_right_for(network)

  var sections: List<Text> = [period_section(network, plan)]
  if plan.on_grid is some(limit) { sections.push(grid_section(network, limit)) }
  if plan.request.period is some(minutes) {
    verdict = if plan.schedule is :too_short { " is too short." } else { "" }
    sections.push("Chosen period: {whole_in_words(minutes)}{verdict}\n")
  }

  match plan.schedule {
    :ready(timetable) => {
      sections.push(timetable_section(network, timetable))
      sections.push(slack_section(network, timetable))
      if plan.day is some(day) { sections.push(day_section(network, timetable, day)) }
    }
    :misses_slots(miss) => sections.push(missed_section(network, plan, miss))
    :too_short => {}
  }

  if with_effects and (plan.on_grid?.critical else plan.exact.critical) is some(circuit) {
    sections.push(effects_section(network, plan.request.grid, circuit))
  }

  sections.join("\n")
}

fn period_section(network: Network, plan: Plan) -> Text {
  if plan.period is :any_at_all and plan.schedule is :ready(_) {
    return "No circuit limits the period, so the timetable works at any period.\n"
      + "The slack shown is the least that each connection can have.\n"
  }

  circuit = plan.exact.critical else return "No circuit limits the period.\n"
  "Shortest period: {in_words(plan.exact.timetable.ratio())}\n\n"
    + "Critical circuit: {totals_in_words(circuit)}\n"
    + dependency_table(network, circuit, [])
}

fn grid_section(network: Network, limit: Limit) -> Text {
  rounded = limit.critical.map(step => grids.rounded(step, limit.grid))
  column = Column { title: "Rounded", cells: lined_up(rounded.map(step => "{step.minutes}")) }
  "Shortest period on a {limit.grid}-minute grid: {whole_in_words(limit.period)}\n\n"
    + "Critical circuit on the grid: {totals_in_words(rounded)}\n"
    + dependency_table(network, limit.critical, [column])
}

fn totals_in_words(circuit: [Dependency]) -> Text {
  minutes = circuit.sum(step => step.minutes).with_noun("minute", "minutes")
  repetitions = circuit.sum(step => step.back).with_noun("repetition", "repetitions")
  "{minutes} over {repetitions}"
}

fn whole_in_words(minutes: Count) -> Text { in_words(Ratio { minutes, repetitions: 1 }) }

fn in_words(period: Ratio) -> Text {
  Ratio { minutes, repetitions } = period
  unit = if minutes == repetitions { "minute" } else { "minutes" }
  "{as_minutes(minutes, repetitions)} {unit} ({as_hours(minutes, repetitions)})"
}

fn timetable_section(network: Network, timetable: Timetable) -> Text {
  Timetable { departures, ticks_per_minute, .. } = timetable
  flights = in_order(network, timetable)
  minutes = lined_up(flights.map(flight => as_minutes(departures[flight], ticks_per_minute)))
  hours = lined_up(flights.map(flight => as_hours(departures[flight], ticks_per_minute)))

  var rows: List<List<Text>> = [["Flight", "Minute", "Time"]]
  for i, flight in flights { rows.push([network.flights[flight], minutes[i], hours[i]]) }
  "Timetable: each flight leaves at this time, and again every period\n" + format_table(rows, [])
}

fn missed_section(network: Network, plan: Plan, miss: Miss) -> Text {
  var rows: List<List<Text>> = [["Flight", "Slot", "Earliest"]]
  for flight in in_order(network, miss.earliest) {
    time = miss.earliest.departures[flight]
    if plan.slots.get(flight) is some(minute) and time > minute {
      rows.push([network.flights[flight], "{minute}", "{time}"])
    }
  }

  "Slots can't be kept: these flights aren't ready in time\n"
    + format_table(rows, [:left, :right, :right])
    + advice(plan.period, miss)
}

fn advice(period: Period, miss: Miss) -> Str {
  if not miss.longer_period_helps {
    "No period can keep them all.\n"
  } else if period is :any_at_all {
    "That's for a timetable that works at any period. Choosing one with --period may help.\n"
  } else {
    "A longer period would keep them. Choose one with --period.\n"
  }
}

fn in_order(network: Network, timetable: Timetable) -> List<Flight> {
  flights = List.filled_by(timetable.departures.size, flight => Flight(flight))
  flights.sorted_by(flight => (timetable.departures[flight], network.appearances[flight]))
}

fn slack_section(network: Network, timetable: Timetable) -> Text {
  slacks = network.dependencies.map(d => as_minutes(timetable.slack(d), timetable.ticks_per_minute))
  column = Column { title: "Slack", cells: lined_up(slacks) }
  "Slack: the minutes that each connection has to spare\n"
    + dependency_table(network, network.dependencies, [column])
}

fn day_section(network: Network, timetable: Timetable, day: Day) -> Text {
  proved require day.is_right_for(timetable)

  hours = "from {as_clock(day.hours.start)} to {as_clock(day.hours.end)}"
  if day.repetitions == 0 { return "Day: no repetition fits {hours}.\n" }

  var rows: List<List<Text>> = [["Flight", "Departures"]]
  for flight in in_order(network, timetable) {
    rows.push([network.flights[flight], day.departures(timetable, flight).map(as_clock).join(" ")])
  }

  "Day: {day.repetitions.with_noun("repetition", "repetitions")} {hours}\n" + format_table(rows, [])
}

fn effects_section(network: Network, grid: Grid?, critical: [Dependency]) -> Text {
  proved require network.is_valid(max_added), has_no_deadlock(network.dependencies)
  proved require every d in critical { network.dependencies.has(d) }

  columns = [
    effects_column("Add aircraft", effects(network, grid, :add_aircraft, critical)),
    effects_column("Drop", effects(network, grid, :drop, critical)),
  ]
  on_grid = if grid is none { "" } else { " on the grid" }
  "What if: the shortest period{on_grid}, in minutes, after one change\n"
    + dependency_table(network, critical, columns)
    + "A change to any other line leaves the period as it is.\n"
}

fn effects(network: Network, grid: Grid?, action: Action, critical: [Dependency]) -> List<Effect> {
  proved require network.is_valid(max_added), has_no_deadlock(network.dependencies)
  proved require every d in critical { network.dependencies.has(d) }

  step = grid else return changes.effects(network, action, critical)
  grids.effects(network, step, action, critical)
}

fn effects_column(title: Str, found: [Effect]) -> Column {
  cells = found.map(effect => match effect {
    :period(ratio) => as_minutes(ratio.minutes, ratio.repetitions)
    :no_circuit_left => "any"
    :not_applicable => "-"
  })

  Column { title, cells: lined_up(cells) }
}

data Column { title: Text, cells: List<Text> }

// Shows each dependency as it was listed, followed by its cell of each extra column.
fn dependency_table(network: Network, dependencies: [Dependency], extras: [Column]) -> Text {
  titles: List<Text> = ["Line", "Kind", "From", "To", "Minutes", "Back"]
  alignments: List<Align> = [:right, :left, :left, :left, :right, :right]

  var rows: List<List<Text>> = [titles + extras.map(column => copy column.title)]
  for i, Dependency { line, kind, from, to, minutes, back } in dependencies {
    listed: List<Text> = [
      "{line}",
      kind.name,
      network.flights[from],
      network.flights[to],
      "{minutes}",
      "{back}",
    ]
    rows.push(listed + extras.map(column => copy column.cells[i]))
  }

  format_table(rows, alignments)
}
