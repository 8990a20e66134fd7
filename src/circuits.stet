// Circuits of dependencies: what one is, and whether a network has any.
import ./network { Dependency, Flight, links }

// Each step starts at the flight where the one before it ended.
pub spec fn is_chain(steps: [Dependency]) -> Bool {
  every i in 1..steps.size { steps[i - 1].to == steps[i].from }
}

// The steps are among `dependencies`, and lead back to the flight where they began.
pub spec fn is_circuit(dependencies: [Dependency], steps: [Dependency]) -> Bool {
  steps.size > 0
    and is_chain(steps)
    and steps[steps.size - 1].to == steps[0].from
    and every step in steps { dependencies.has(step) }
}

// Returns the dependencies at these positions, and panics unless they form a circuit.
pub fn checked_circuit(dependencies: [Dependency], positions: [Size]) -> List<Dependency> {
  claim is_circuit(dependencies, result)

  steps = positions.map(position => dependencies[position])
  if not joins_up(steps) { panic("a circuit doesn't join up") }
  steps
}

fn joins_up(steps: [Dependency]) -> Bool {
  for i in 1..steps.size {
    if steps[i - 1].to != steps[i].from { return false }
  }

  steps.size > 0 and steps[steps.size - 1].to == steps[0].from
}

pub type Order =
  | sorted(List<Flight>)        // Each flight comes after those that it waits for.
  | circular(List<Dependency>)  // This circuit rules out any such order.

pub fn sort(flight_count: Size, dependencies: [Dependency]) -> Order {
  claim if result is :circular(steps) { is_circuit(dependencies, steps) }

  last_first = links(flight_count, dependencies).graph.reverse_toposort() catch cycle {
    return :circular(checked_circuit(dependencies, positions_around(dependencies, cycle.nodes)))
  }

  :sorted(last_first.reversed().map(flight => Flight(flight)))
}

// For each flight, finds the first dependency that leads from it to the next.
fn positions_around(dependencies: [Dependency], flights: [u32]) -> List<Size> {
  var positions = Map<(Int, Int), Size>()
  for position, d in reverse dependencies { positions[(d.from, d.to)] = position }
  List.filled_by(flights.size, i => {
    positions.get((Int(flights[i]), Int(flights[(i + 1) % flights.size])))
      else panic("each step of a cycle is a dependency")
  })
}
