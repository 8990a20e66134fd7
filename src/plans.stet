// Works out all that a planner asked for, before it's put into words.
part proofs/plans

import graph
import ./circuits { has_no_circuit, positions_around }
import ./days { Day }
import ./grids { Limit }
import ./network { Count, Dependency, Network, links, max_added }
import ./optimality { Rival, is_too_short }
import ./requests { ChosenPeriod, Mistake, Request }
import ./schedules { Schedule, can_keep, is_flyable }
import ./slots { Slots, is_assigned }
import ./solver { Solution, has_no_deadlock }
import ./timetable { Timetable }

pub type Answer =
  | impossible(List<Dependency>)  // These wait on each other within one repetition.
  | workable(Plan)

// The period that a plan's timetable is made for.
pub type Period =
  | exact         // The critical circuit's ratio, since there's no grid and none was chosen.
  | whole(Count)  // These minutes were chosen, or else are the shortest on the grid.
  | any_at_all    // No circuit limits it and none was chosen, so it has to work at each.

pub data Plan {
  request: Request,
  slots: Slots,
  exact: Solution,
  on_grid: Limit?,  // There's none without a grid, or without a circuit.
  period: Period,
  schedule: Schedule,
  day: Day?,  // There's none without hours, or unless the schedule is ready.
}

pub spec fn Answer.is_right_for(self, network: Network) -> Bool {
  match self {
    :impossible(circle) => solver.is_deadlock(network.dependencies, circle)
    :workable(plan) => plan.is_right_for(network)
  }
}

pub spec fn Plan.is_right_for(self, network: Network) -> Bool {
  has_no_deadlock(network.dependencies)
    and @exact.solves(network.dependencies)
    and @exact.is_earliest_for(network)
    and @has_right_limit(network.dependencies)
    and @has_right_period(network.dependencies)
    and is_assigned(network.flights, @request.slots, @slots)
    and @has_right_schedule(network)
    and @has_right_day()
}

pub spec fn Plan.has_right_limit(self, dependencies: [Dependency]) -> Bool {
  match @on_grid {
    some(limit) => @request.grid == limit.grid and limit.is_right_for(dependencies)
    none => @request.grid is none or has_no_circuit(dependencies)
  }
}

pub spec fn Plan.has_right_period(self, dependencies: [Dependency]) -> Bool {
  match @period {
    :exact => @request.period is none and @request.grid is none and not has_no_circuit(dependencies)
    :whole(minutes) => (@request.period else @on_grid?.period) == minutes
    :any_at_all => @request.period is none and has_no_circuit(dependencies)
  }
}

pub spec fn Plan.has_right_schedule(self, network: Network) -> Bool {
  match @schedule {
    :ready(timetable) => @is_best(network, timetable) and timetable.keeps(@slots)
    :misses_slots(miss) => @is_best(network, miss.earliest)
      and not miss.earliest.keeps(@slots)
      and miss.longer_period_helps == can_keep(network.dependencies, @request.grid, @slots)
    :too_short => @request.period is some(period) and match @request.grid {
      some(grid) => not grids.can_repeat(network.dependencies, grid, period)
      none => is_too_short(network.dependencies, period)
    }
  }
}

// It has the right period, and is the earliest in which no flight leaves before its slot. A
// timetable for any period at all has a period of 0.
pub spec fn Plan.is_best(self, network: Network, timetable: Timetable) -> Bool {
  if @request.grid is some(grid) {
    return timetable.repeats_every(@request.period else @on_grid?.period else 0)
      and grids.is_best_on(grid, network, @slots, timetable)
  }

  period = @request.period else return @slots.is_empty() and timetable == @exact.timetable
  timetable.repeats_every(period) and solver.is_best_for(network, @slots, timetable)
}

pub spec fn Plan.has_right_day(self) -> Bool {
  day = @day else return @request.hours is none or @schedule is not :ready(_)
  @request.hours == day.hours and @schedule is :ready(timetable) and day.is_right_for(timetable)
}

pub fn answer(network: Network, request: Request, slots: Slots) -> Answer {
  proved require network.is_valid(max_added), is_assigned(network.flights, request.slots, slots)

  claim never panics except [links, positions_around, graph.Graph.checked]
  claim terminates
  claim if succeeds { result.is_right_for(network) }
  claim if succeeds and result is :workable(plan) {
    plan.request == request and plan.slots == slots
  }

  claim fails
    == (request.hours is not none
      and request.period is none
      and has_no_circuit(network.dependencies))

  match solver.solve(network) {
    :impossible(circle) => :impossible(circle)
    :workable(exact) => :workable(make_plan(network, exact, request, slots))
  }
}

fn make_plan(network: Network, take exact: Solution, request: Request, slots: Slots) -> Plan {
  proved require network.is_valid(max_added), has_no_deadlock(network.dependencies)
  proved require exact.solves(network.dependencies), exact.is_earliest_for(network)
  proved require is_assigned(network.flights, request.slots, slots)

  claim if succeeds {
    result.request == request and result.slots == slots and result.is_right_for(network)
  }

  claim fails
    == (request.hours is not none
      and request.period is none
      and has_no_circuit(network.dependencies))

  on_grid = if request.grid is some(grid) { grids.limit(network, grid) } else { none }
  period = period_to_fly(request.period, on_grid, exact)
  if request.hours is not none and period is :any_at_all { fail Mistake.day_without_period }

  schedule: Schedule = match period {
    :whole(minutes) => schedules.at_period(network, request.grid, minutes, slots)

    // A timetable that works at a period of 0 works at every longer one.
    :any_at_all if request.grid is not none => schedules.at_period(network, request.grid, 0, slots)

    // With no grid and no chosen period there are no slots, so the solver's timetable will do.
    :exact | :any_at_all => :ready(exact.timetable)
  }

  var day: Day? = none
  if request.hours is some(hours) and schedule is :ready(flown) { day = days.fit(flown, hours) }

  Plan { request, slots, exact, on_grid, period, schedule, day }
}

fn period_to_fly(chosen: ChosenPeriod?, on_grid: Limit?, exact: Solution) -> Period {
  if chosen is some(minutes) { return :whole(minutes) }
  if on_grid is some(limit) { return :whole(limit.period) }
  if exact.critical is none { :any_at_all } else { :exact }
}

// The network works, but not as the planner asked.
pub fn Plan.falls_short(self) -> Bool { @schedule is not :ready(_) or @day?.repetitions == 0 }
