// Works out all that a planner asked for, before it's put into words.
import graph
import ./circuits { has_no_circuit, positions_around }
import ./days { Day }
import ./grids { Grid, Limit }
import ./network { Count, Dependency, Network, links, max_added }
import ./optimality { Rival, is_too_short }
import ./requests { Mistake, Request }
import ./slots { Slots, is_assigned }
import ./solver { Solution, has_no_deadlock }
import ./timetable { Timetable }

pub type Answer =
  | impossible(List<Dependency>)  // These wait on each other within one repetition.
  | workable(Plan)

pub type Schedule =
  | ready(Timetable)
  | too_short  // No timetable works at the chosen period.
  | misses_slots(Miss)

pub data Miss {
  earliest: Timetable,        // Even in this, some flight leaves after its slot.
  longer_period_helps: Bool,  // If it's false, no period at all keeps the slots.
}

pub data Plan {
  request: Request,
  slots: Slots,
  exact: Solution,
  on_grid: Limit?,  // There's none without a grid, or without a circuit.
  schedule: Schedule,
  day: Day?,  // There's none without hours, or unless the schedule is ready.
}

pub spec fn Answer.is_right_for(self, network: Network) -> Bool {
  match self {
    :impossible(circle) => solver.is_deadlock(network.dependencies, circle)
    :workable(plan) => plan.is_right_for(network)
  }
}

pub spec fn Plan.is_right_for(self, network: Network) -> Bool {
  has_no_deadlock(network.dependencies)
    and @exact.solves(network.dependencies)
    and @exact.is_earliest_for(network)
    and @has_right_limit(network.dependencies)
    and is_assigned(network.flights, @request.slots, @slots)
    and @has_right_schedule(network)
    and @has_right_day()
}

pub spec fn Plan.has_right_limit(self, dependencies: [Dependency]) -> Bool {
  match @on_grid {
    some(limit) => @request.grid == limit.grid and limit.is_right_for(dependencies)
    none => @request.grid is none or has_no_circuit(dependencies)
  }
}

pub spec fn Plan.has_right_schedule(self, network: Network) -> Bool {
  match @schedule {
    :ready(timetable) => @is_best(network, timetable) and timetable.keeps(@slots)
    :misses_slots(miss) => @is_best(network, miss.earliest)
      and not miss.earliest.keeps(@slots)
      and miss.longer_period_helps == can_keep(network.dependencies, @request.grid, @slots)
    :too_short => @request.period is some(period) and match @request.grid {
      some(grid) => not grids.can_repeat(network.dependencies, grid, period)
      none => is_too_short(network.dependencies, period)
    }
  }
}

// It has the right period, and is the earliest in which no flight leaves before its slot.
pub spec fn Plan.is_best(self, network: Network, timetable: Timetable) -> Bool {
  if @request.grid is some(grid) {
    return timetable.repeats_every(@request.period else @on_grid?.period else 0)
      and grids.is_best_on(grid, network, @slots, timetable)
  }

  period = @request.period else return @slots.is_empty() and timetable == @exact.timetable
  timetable.repeats_every(period) and solver.is_best_for(network, @slots, timetable)
}

pub spec fn Plan.has_right_day(self) -> Bool {
  day = @day else return @request.hours is none or @schedule is not :ready(_)
  @request.hours == day.hours and @schedule is :ready(timetable) and day.is_right_for(timetable)
}

pub fn answer(network: Network, request: Request, slots: Slots) -> Answer {
  proved require network.is_valid(max_added), is_assigned(network.flights, request.slots, slots)

  claim never panics except [links, positions_around, graph.Graph.checked]
  claim terminates
  claim if succeeds { result.is_right_for(network) }
  claim if succeeds and result is :workable(plan) {
    plan.request == request and plan.slots == slots
  }

  claim fails
    == (request.hours is not none
      and request.period is none
      and has_no_circuit(network.dependencies))

  match solver.solve(network) {
    :impossible(circle) => :impossible(circle)
    :workable(exact) => :workable(make_plan(network, exact, request, slots))
  }
}

fn make_plan(network: Network, take exact: Solution, request: Request, slots: Slots) -> Plan {
  proved require network.is_valid(max_added), has_no_deadlock(network.dependencies)
  proved require exact.solves(network.dependencies), exact.is_earliest_for(network)
  proved require is_assigned(network.flights, request.slots, slots)

  claim if succeeds {
    result.request == request and result.slots == slots and result.is_right_for(network)
  }

  claim fails
    == (request.hours is not none
      and request.period is none
      and has_no_circuit(network.dependencies))

  on_grid = if request.grid is some(grid) { grids.limit(network, grid) } else { none }
  if request.hours is not none and request.period is none and on_grid is none {
    fail Mistake.day_without_period
  }

  earliest = if request.grid is none and request.period is none {
    exact.timetable
  } else {
    // With no circuit, the timetable for a period of 0 works at any period.
    earliest_at(network, request.grid, request.period else on_grid?.period else 0, slots)
  }

  schedule: Schedule = match earliest {
    none => :too_short
    some(found) if is_on_time(found, slots) => :ready(found)
    some(found) => :misses_slots(Miss {
      earliest: found,
      longer_period_helps: some_period_keeps(network, request.grid, slots),
    })
  }

  var day: Day? = none
  if request.hours is some(hours) and schedule is :ready(flown) { day = days.fit(flown, hours) }

  Plan { request, slots, exact, on_grid, schedule, day }
}

fn earliest_at(network: Network, grid: Grid?, period: Count, slots: Slots) -> Timetable? {
  proved require network.is_valid(max_added), has_no_deadlock(network.dependencies)
  proved require suits(network, grid, slots), if grid is some(step) { period % step == 0 }

  step = grid else return solver.timetable_at(network, period, slots)
  grids.timetable_at(network, step, period, slots)
}

fn is_on_time(timetable: Timetable, slots: Slots) -> Bool {
  slots.all((flight, minute) => timetable.departures[flight] == minute)
}

// Each slot is for one of the network's flights, and is on any grid.
spec fn suits(network: Network, grid: Grid?, slots: Slots) -> Bool {
  every flight, minute in slots {
    flight < network.flights.size and if grid is some(step) { minute % step == 0 }
  }
}

// It works, on any grid, from minute 0, and each flight with a slot leaves exactly at it.
pub spec fn is_flyable(
  dependencies: [Dependency],
  grid: Grid?,
  slots: Slots,
  rival: Rival,
) -> Bool {
  rival.meets(dependencies)
    and (if grid is some(step) { grids.is_on(step, rival) })
    and every time in rival.departures { time >= 0 }
    and every flight, minute in slots { rival.departure(flight) == minute * rival.ticks_per_minute }
}

// Some timetable keeps all of the slots, at some period, however long.
pub spec fn can_keep(dependencies: [Dependency], grid: Grid?, slots: Slots) -> Bool {
  any rival: Rival { is_flyable(dependencies, grid, slots, rival) }
}

// A long enough period meets every dependency that reaches back, and no period eases the others.
fn some_period_keeps(network: Network, grid: Grid?, slots: Slots) -> Bool {
  proved require network.is_valid(max_added), has_no_deadlock(network.dependencies)
  proved require suits(network, grid, slots)

  claim result == can_keep(network.dependencies, grid, slots)

  immediate = Network { ..network, dependencies: network.dependencies.filter(d => d.back == 0) }
  earliest = earliest_at(immediate, grid, 0, slots) else panic("the network is impossible")
  proof if earliest.keeps(slots) {
    a_long_period_keeps(network.dependencies, grid, slots, earliest)
  }

  // At any period, a timetable meets the immediate dependencies, so it's no earlier than this one.
  prove every rival: Rival {
    if is_flyable(network.dependencies, grid, slots, rival) { earliest.keeps(slots) }
  } by {
    prove is_flyable(immediate.dependencies, grid, slots, Rival { ..rival, period: 0 })
  }

  is_on_time(earliest, slots)
}

proof fn a_long_period_keeps(
  dependencies: [Dependency],
  grid: Grid?,
  slots: Slots,
  timetable: Timetable,
) {
  require timetable.repeats_every(0), timetable.keeps(slots)
  require every d in dependencies { d.back > 0 or timetable.satisfies(d) }
  require every time in timetable.departures { time >= 0 and time % (grid else 1) == 0 }

  claim can_keep(dependencies, grid, slots)

  // This period is on the grid, and longer than any departure and any MINUTES together.
  period = (grid else 1) * (1 << 128)
  departures = timetable.departures.map(time => Int(time))
  prove is_flyable(dependencies, grid, slots, Rival { ticks_per_minute: 1, period, departures })
}

// The network works, but not as the planner asked.
pub fn Plan.falls_short(self) -> Bool { @schedule is not :ready(_) or @day?.repetitions == 0 }

// The planner could fly this one instead, at the same period.
pub spec fn Plan.allows(self, network: Network, timetable: Timetable, rival: Rival) -> Bool {
  is_flyable(network.dependencies, @request.grid, @slots, rival)
    and rival.period * timetable.ticks_per_minute == timetable.period * rival.ticks_per_minute
}

pub proof fn slots_delay_no_flight_needlessly(network: Network, plan: Plan, rival: Rival) {
  require plan.is_right_for(network)

  claim if plan.schedule is :ready(timetable) and plan.allows(network, timetable, rival) {
    rival.is_nowhere_ahead_of(timetable)
  }
}

pub proof fn no_timetable_keeps_missed_slots(network: Network, plan: Plan, rival: Rival) {
  require plan.is_right_for(network)

  claim if plan.schedule is :misses_slots(miss) { not plan.allows(network, miss.earliest, rival) }
}

pub proof fn only_a_longer_period_keeps_missed_slots(network: Network, plan: Plan, rival: Rival) {
  require plan.is_right_for(network)
  require is_flyable(network.dependencies, plan.request.grid, plan.slots, rival)

  claim if plan.schedule is :misses_slots(miss) {
    miss.longer_period_helps and rival.period > miss.earliest.period * rival.ticks_per_minute
  }

  // If its period were no longer, it would work at the one that was tried.
  :misses_slots(miss) = plan.schedule else return
  slower = Rival { ..rival, period: miss.earliest.period * rival.ticks_per_minute }
  no_timetable_keeps_missed_slots(network, plan, slower)
}
