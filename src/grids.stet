// Timetables whose departures and period are all multiples of a few minutes.
//
// Any wait in such a timetable is a multiple too. So it works exactly when it works for the network
// whose minutes are rounded up to the grid, and the ordinary solver can be given that network.
part proofs/grids

import ./changes { Action, Change, Effect, apply, edited, has_room }
import ./circuits { has_no_circuit, is_circuit }
import ./network {
  Count, Dependency, Network, is_in_line_order, max_added, max_grid, max_list_size, max_rounding,
}
import ./optimality { Rival, excess, is_earliest, is_greatest_ratio }
import ./ratio { Positive, Ratio, ordered_through }
import ./slots { Slots }
import ./solver { Solution, has_no_deadlock, is_deadlock }
import ./timetable { Timetable }

pub type Grid = Int where 1 <= it <= max_grid

pub spec fn is_on(grid: Grid, rival: Rival) -> Bool {
  rival.ticks_per_minute == 1
    and rival.period % grid == 0
    and every time in rival.departures { time % grid == 0 }
}

// Some timetable on the grid works at this period.
pub spec fn can_repeat(dependencies: [Dependency], grid: Grid, period: Int) -> Bool {
  any rival: Rival {
    is_on(grid, rival) and rival.period == period and rival.meets(dependencies)
  }
}

pub spec fn is_shortest_on(grid: Grid, dependencies: [Dependency], period: Int) -> Bool {
  period >= grid
    and can_repeat(dependencies, grid, period)
    and every shorter in grid..period { not can_repeat(dependencies, grid, shorter) }
}

// It's on the grid and works, every flight has a time, and none could leave earlier on the grid,
// unless some flight left before its slot.
pub spec fn is_best_on(grid: Grid, network: Network, slots: Slots, timetable: Timetable) -> Bool {
  timetable.departures.size == network.flights.size
    and timetable.waits_for(slots)
    and timetable.period % grid == 0
    and every time in timetable.departures { time >= 0 and time % grid == 0 }
    and every dependency in network.dependencies { timetable.satisfies(dependency) }
    and every rival: Rival {
      if is_on(grid, rival) and rival.competes_with(timetable, network.dependencies, slots) {
        rival.is_nowhere_ahead_of(timetable)
      }
    }
}

pub fn rounded(dependency: Dependency, grid: Grid) -> Dependency {
  require dependency.minutes <= Int.max_value() - max_grid

  claim never panics
  claim result.minutes % grid == 0, dependency.minutes <= result.minutes < dependency.minutes + grid

  Dependency { ..dependency, minutes: dependency.minutes.round_up(grid) }
}

pub spec fn can_round(dependencies: [Dependency]) -> Bool {
  every d in dependencies { d.minutes <= Int.max_value() - max_grid }
}

pub spec fn all_rounded(dependencies: [Dependency], grid: Grid) -> [Dependency] {
  require can_round(dependencies)

  dependencies.map(d => rounded(d, grid))
}

fn rounded_network(network: Network, grid: Grid) -> Network {
  proved require network.is_valid(max_added), has_no_deadlock(network.dependencies)

  claim never panics
  claim result.flights == network.flights
  claim can_round(network.dependencies)
    and result.dependencies == all_rounded(network.dependencies, grid)
  claim result.is_within(max_added, max_rounding), has_no_deadlock(result.dependencies)

  dependencies = network.dependencies.map(d => rounded(d, grid))
  after = Network { ..network, dependencies }
  proof rounding_keeps_it_valid(network, grid, after)
  proof rounding_closes_no_circle(network.dependencies, grid)
  after
}

// The period is the least multiple of the grid that's at least this ratio, and isn't 0.
pub spec fn is_period_for(ratio: Ratio, grid: Grid, period: Int) -> Bool {
  period >= grid
    and period % grid == 0
    and period * ratio.repetitions >= ratio.minutes
    and (period == grid or (period - grid) * ratio.repetitions < ratio.minutes)
}

fn period_for(ratio: Ratio, grid: Grid) -> Count {
  claim is_period_for(ratio, grid, result)

  max(ratio.minutes.ceil_div(ratio.repetitions), 1).round_up(grid)
}

// The shortest period on a grid, and the circuit that sets it, with its minutes as listed.
pub data Limit { grid: Grid, period: Count, critical: List<Dependency> }

pub spec fn Limit.is_right_for(self, dependencies: [Dependency]) -> Bool {
  is_shortest_on(@grid, dependencies, @period)
    and is_circuit(dependencies, @critical)
    and can_round(dependencies)
    and any ratio: Ratio {
      is_greatest_ratio(all_rounded(dependencies, @grid), ratio)
        and all_rounded(@critical, @grid).sum(step => step.back) > 0
        and excess(all_rounded(@critical, @grid), ratio) == 0
        and is_period_for(ratio, @grid, @period)
    }
}

pub fn limit(network: Network, grid: Grid) -> Limit? {
  proved require network.is_valid(max_added), has_no_deadlock(network.dependencies)

  claim match result {
    some(found) => found.grid == grid and found.is_right_for(network.dependencies)
    none => has_no_circuit(network.dependencies)
  }

  :workable(solution) =
    solver.solve(rounded_network(network, grid)) else panic("rounding never closes a circle")
  proof rounding_keeps_each_circuit(network.dependencies, grid)
  circuit = try solution.critical
  critical = circuit.map(step => on_line(network.dependencies, step.line))
  period = period_for(solution.timetable.ratio(), grid)
  prove all_rounded(critical, grid) == circuit
  proof optimality.period_is_the_greatest_ratio(all_rounded(network.dependencies, grid), solution)
  proof period_is_the_shortest(network.dependencies, grid, solution, period)
  Limit { grid, period, critical }
}

fn on_line(dependencies: [Dependency], line: Size) -> Dependency {
  proved require is_in_line_order(dependencies), any d in dependencies { d.line == line }

  claim never panics
  claim dependencies.has(result)
  claim every d in dependencies { (d.line == line) == (d == result) }

  dependencies[dependencies.partition_point(d => d.line < line)]
}

// Each slot is for one of the network's flights, and is on any grid.
pub spec fn suits(network: Network, grid: Grid?, slots: Slots) -> Bool {
  every flight, minute in slots {
    flight < network.flights.size and if grid is some(step) { minute % step == 0 }
  }
}

// The earliest timetable on the grid at this period, or none if that's too short. No flight leaves
// before its slot, but one that isn't ready by then leaves after it.
pub fn timetable_at(
  network: Network,
  grid: Grid,
  period: Count,
  slots: Slots = Map(),
) -> Timetable? {
  proved require network.is_valid(max_added), has_no_deadlock(network.dependencies)
  proved require suits(network, grid, slots), period % grid == 0

  claim match result {
    some(timetable) =>
      timetable.repeats_every(period) and is_best_on(grid, network, slots, timetable)
    none => not can_repeat(network.dependencies, grid, period)
      and not has_no_circuit(network.dependencies)
  }

  on_grid = rounded_network(network, grid)
  found = solver.timetable_at(on_grid, period, slots)
  proof rivals_meet_rounded(network.dependencies, grid)
  proof rounding_makes_no_circuit(network.dependencies, grid)
  proof if found is some(timetable) {
    earliest_is_on_the_grid(network.dependencies, grid, slots, timetable)
  }

  found
}

pub spec fn is_figure_for(dependencies: [Dependency], grid: Grid, effect: Effect) -> Bool {
  match effect {
    :period(shown) => shown.repetitions == 1 and can_round(dependencies) and any ratio: Ratio {
      is_greatest_ratio(all_rounded(dependencies, grid), ratio)
        and is_period_for(ratio, grid, shown.minutes)
    }
    :no_circuit_left => has_no_circuit(dependencies)
    :not_applicable => false
  }
}

// This is what the planner would get on the grid by editing that connection's line.
pub spec fn is_effect_on(
  grid: Grid,
  effect: Effect,
  dependencies: [Dependency],
  action: Action,
  connection: Dependency,
) -> Bool {
  if action == :add_aircraft and connection.kind != :aircraft { return effect == :not_applicable }
  change = Change { action, line: connection.line }
  has_room(dependencies, [change]) and is_figure_for(edited(dependencies, [change]), grid, effect)
}

// What the action would do to the shortest period on the grid, at each of these connections.
pub fn effects(
  network: Network,
  grid: Grid,
  action: Action,
  connections: [Dependency],
) -> List<Effect> {
  proved require network.is_valid(max_added), every d in connections { network.dependencies.has(d) }
  proved require has_no_deadlock(network.dependencies)

  claim result.size == connections.size
  claim every i, d in connections {
    is_effect_on(grid, result[i], network.dependencies, action, d)
  }

  on_grid = rounded_network(network, grid)
  exact = changes.effects(on_grid, action, connections.map(d => rounded(d, grid)))
  found = exact.map(effect => rounded_effect(effect, grid))
  prove every i, d in connections {
    is_effect_on(grid, found[i], network.dependencies, action, d)
  } by {
    effect_carries_over(network.dependencies, grid, action, d, exact[i], found[i])
  }

  found
}

fn rounded_effect(exact: Effect, grid: Grid) -> Effect {
  claim is_rounded_from(exact, grid, result)

  :period(ratio) = exact else return exact
  :period(Ratio { minutes: period_for(ratio, grid), repetitions: 1 })
}

// A figure in the what-if table is the period in the report for the edited list.
pub proof fn an_effect_agrees_with_solving(
  dependencies: [Dependency],
  effect: Effect,
  found: Limit,
) {
  require is_figure_for(dependencies, found.grid, effect), found.is_right_for(dependencies)

  claim effect == :period(Ratio { minutes: found.period, repetitions: 1 })

  :period(shown) = effect else return
  periods_agree(all_rounded(dependencies, found.grid), found.grid, shown.minutes, found.period)
}

pub proof fn no_list_of_changes_lengthens_the_period(
  dependencies: [Dependency],
  requested: [Change],
  before: Limit,
  after: Limit,
) {
  require has_room(dependencies, requested), before.grid == after.grid
  require before.is_right_for(dependencies), after.is_right_for(edited(dependencies, requested))

  claim after.period <= before.period

  prove every rival: Rival {
    if rival.meets(dependencies) and rival.period >= 0 {
      rival.meets(edited(dependencies, requested))
    }
  }
}

// This is why the report only tries changes to the grid's critical circuit.
pub proof fn a_change_elsewhere_leaves_the_period(
  network: Network,
  change: Change,
  before: Limit,
  after: Limit,
) {
  require has_room(network.dependencies, [change]), before.grid == after.grid
  require before.is_right_for(network.dependencies),
    after.is_right_for(apply(network, change).dependencies)
  require every step in before.critical { step.line != change.line }

  claim after.period == before.period

  no_list_of_changes_lengthens_the_period(network.dependencies, [change], before, after)
  changed = apply(network, change).dependencies
  circuit = all_rounded(before.critical, before.grid)
  prove is_circuit(all_rounded(changed, before.grid), circuit)
  a_circuit_needs_its_period(
    all_rounded(changed, before.grid),
    circuit,
    before.grid,
    before.period,
    after.period,
  )
}
