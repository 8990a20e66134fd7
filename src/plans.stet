// Works out all that a planner asked for, before it's put into words.
import graph
import ./circuits { has_no_circuit, positions_around }
import ./days { Day, Hours }
import ./grids { Grid, Limit }
import ./network { Dependency, Network, links, max_added, max_total }
import ./optimality { is_too_short }
import ./solver { Solution, has_no_deadlock }
import ./timetable { Timetable }

pub type ChosenPeriod = Int where 1 <= it <= max_total

pub table Mistake    | message: Str {
  period_off_grid    | "--period must be a multiple of --grid"
  day_alone          | "--day needs --grid or --period"
  day_off_grid       | "--day must start at a multiple of --grid, in minutes from midnight"
  day_without_period | "--day needs --period, since no circuit limits the period"
}

pub type Request {
  pub readonly grid: Grid?,
  pub readonly period: ChosenPeriod?,
  pub readonly hours: Hours?,
}
  claim if @grid is some(grid) and @period is some(period) { period % grid == 0 }
  claim @hours is none or @grid is not none or @period is not none

pub fn Request.new(grid: Grid?, period: ChosenPeriod?, hours: Hours?) -> Request {
  if grid is some(step) and period is some(minutes) and minutes % step != 0 {
    fail Mistake.period_off_grid
  }

  if hours is some(Hours { start, .. }) {
    if grid is none and period is none { fail Mistake.day_alone }
    if grid is some(step) and start % step != 0 { fail Mistake.day_off_grid }
  }

  Request { grid, period, hours }
}

pub type Answer =
  | impossible(List<Dependency>)  // These wait on each other within one repetition.
  | workable(Plan)

pub data Plan {
  request: Request,
  exact: Solution,
  on_grid: Limit?,        // There's none without a grid, or without a circuit.
  timetable: Timetable?,  // The one to print. There's none if the chosen period is too short.
  day: Day?,              // There's none without hours, or without a timetable.
}

pub spec fn Answer.is_right_for(self, network: Network) -> Bool {
  match self {
    :impossible(circle) => solver.is_deadlock(network.dependencies, circle)
    :workable(plan) => plan.is_right_for(network)
  }
}

pub spec fn Plan.is_right_for(self, network: Network) -> Bool {
  has_no_deadlock(network.dependencies)
    and @exact.solves(network.dependencies)
    and @exact.is_earliest_for(network)
    and @has_right_limit(network.dependencies)
    and @has_right_timetable(network)
    and @has_right_day()
}

pub spec fn Plan.has_right_limit(self, dependencies: [Dependency]) -> Bool {
  match @on_grid {
    some(limit) => @request.grid == limit.grid and limit.is_right_for(dependencies)
    none => @request.grid is none or has_no_circuit(dependencies)
  }
}

pub spec fn Plan.has_right_timetable(self, network: Network) -> Bool {
  if @request.grid is some(grid) {
    period = @request.period else @on_grid?.period else 0
    timetable = @timetable else return @request.period is not none
      and not grids.can_repeat(network.dependencies, grid, period)
    return timetable.repeats_every(period) and grids.is_best_on(grid, network, Map(), timetable)
  }

  period = @request.period else return @timetable == @exact.timetable
  timetable = @timetable else return is_too_short(network.dependencies, period)
  timetable.repeats_every(period) and solver.is_best_for(network, Map(), timetable)
}

pub spec fn Plan.has_right_day(self) -> Bool {
  day = @day else return @request.hours is none or @timetable is none
  @request.hours == day.hours and @timetable is some(timetable) and day.is_right_for(timetable)
}

pub fn answer(network: Network, request: Request) -> Answer {
  proved require network.is_valid(max_added)

  claim never panics except [links, positions_around, graph.Graph.checked]
  claim terminates
  claim if succeeds { result.is_right_for(network) }
  claim if succeeds and result is :workable(plan) { plan.request == request }
  claim fails
    == (request.hours is not none
      and request.period is none
      and has_no_circuit(network.dependencies))

  match solver.solve(network) {
    :impossible(circle) => :impossible(circle)
    :workable(exact) => :workable(make_plan(network, exact, request))
  }
}

fn make_plan(network: Network, take exact: Solution, request: Request) -> Plan {
  proved require network.is_valid(max_added), has_no_deadlock(network.dependencies)
  proved require exact.solves(network.dependencies), exact.is_earliest_for(network)

  claim if succeeds { result.request == request and result.is_right_for(network) }
  claim fails
    == (request.hours is not none
      and request.period is none
      and has_no_circuit(network.dependencies))

  on_grid = if request.grid is some(grid) { grids.limit(network, grid) } else { none }
  timetable = if request.grid is some(grid) {
    // With no circuit, the timetable for a period of 0 works at any period.
    grids.timetable_at(network, grid, request.period else on_grid?.period else 0)
  } else if request.period is some(period) {
    solver.timetable_at(network, period)
  } else {
    exact.timetable
  }

  var day: Day? = none
  if request.hours is some(hours) and timetable is some(flown) {
    if flown.period == 0 { fail Mistake.day_without_period }
    day = days.fit(flown, hours)
  }

  Plan { request, exact, on_grid, timetable, day }
}

// The network works, but not as the planner asked.
pub fn Plan.falls_short(self) -> Bool { @timetable is none or @day?.repetitions == 0 }
