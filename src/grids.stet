// Timetables whose departures and period are all multiples of a few minutes.
//
// Any wait in such a timetable is a multiple too. So it works exactly when it works for the network
// whose minutes are rounded up to the grid, and the ordinary solver can be given that network.
part proofs/grids

import ./changes { Action, Effect }
import ./circuits { is_circuit }
import ./network { Count, Dependency, Network, is_in_line_order, max_added, max_grid, max_rounding }
import ./ratio { Ratio }
import ./solver { has_no_deadlock, is_deadlock }
import ./timetable { Timetable }

pub type Grid = Int where 1 <= it <= max_grid

pub fn rounded(dependency: Dependency, grid: Grid) -> Dependency {
  Dependency { ..dependency, minutes: dependency.minutes.round_up(grid) }
}

pub spec fn can_round(dependencies: [Dependency]) -> Bool {
  every d in dependencies { d.minutes <= Int.max_value() - max_grid }
}

pub spec fn all_rounded(dependencies: [Dependency], grid: Grid) -> [Dependency] {
  require can_round(dependencies)

  dependencies.map(d => rounded(d, grid))
}

fn rounded_network(network: Network, grid: Grid) -> Network {
  proved require network.is_valid(max_added), has_no_deadlock(network.dependencies)

  claim never panics
  claim result.flights == network.flights
  claim can_round(network.dependencies)
    and result.dependencies == all_rounded(network.dependencies, grid)
  claim result.is_within(max_added, max_rounding), has_no_deadlock(result.dependencies)

  dependencies = network.dependencies.map(d => rounded(d, grid))
  after = Network { ..network, dependencies }
  proof rounding_keeps_it_valid(network, grid, after)
  proof rounding_closes_no_circle(network.dependencies, grid)
  after
}

// The least multiple of the grid that's at least this ratio, and isn't 0.
fn period_for(ratio: Ratio, grid: Grid) -> Count {
  max(ratio.minutes.ceil_div(ratio.repetitions), 1).round_up(grid)
}

// The shortest period on a grid, and the circuit that sets it, with its minutes as listed.
pub data Limit { grid: Grid, period: Count, critical: List<Dependency> }

// A network with no circuit has none.
pub fn limit(network: Network, grid: Grid) -> Limit? {
  proved require network.is_valid(max_added), has_no_deadlock(network.dependencies)

  claim if result is some(found) { is_circuit(network.dependencies, found.critical) }

  :workable(solution) =
    solver.solve(rounded_network(network, grid)) else panic("rounding never closes a circle")
  circuit = try solution.critical
  critical = circuit.map(step => on_line(network.dependencies, step.line))
  Limit { grid, period: period_for(solution.timetable.ratio(), grid), critical }
}

fn on_line(dependencies: [Dependency], line: Size) -> Dependency {
  proved require is_in_line_order(dependencies), any d in dependencies { d.line == line }

  claim never panics
  claim dependencies.has(result)
  claim every d in dependencies { (d.line == line) == (d == result) }

  dependencies[dependencies.partition_point(d => d.line < line)]
}

// The earliest timetable on the grid at this period, or none if that's too short.
pub fn timetable_at(network: Network, grid: Grid, period: Count) -> Timetable? {
  proved require network.is_valid(max_added), has_no_deadlock(network.dependencies)
  proved require period % grid == 0

  solver.timetable_at(rounded_network(network, grid), period)
}

// What the action would do to the shortest period on the grid, at each of these connections.
pub fn effects(
  network: Network,
  grid: Grid,
  action: Action,
  connections: [Dependency],
) -> List<Effect> {
  proved require network.is_valid(max_added), every d in connections { network.dependencies.has(d) }
  proved require has_no_deadlock(network.dependencies)

  changes.effects(rounded_network(network, grid), action, connections.map(d => rounded(d, grid)))
    .map(effect => match effect {
      :period(ratio) => Effect.period(Ratio { minutes: period_for(ratio, grid), repetitions: 1 })
      :no_circuit_left | :not_applicable => effect
    })
}
