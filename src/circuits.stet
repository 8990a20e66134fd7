// Circuits of dependencies: what one is, and whether a network has any.
import graph
import ./network { Dependency, Flight, links, names_known_flights }

// Each step starts at the flight where the one before it ended.
pub spec fn is_chain(steps: [Dependency]) -> Bool {
  every i in 1..steps.size { steps[i - 1].to == steps[i].from }
}

// The steps are among `dependencies`, and lead back to the flight where they began.
pub spec fn is_circuit(dependencies: [Dependency], steps: [Dependency]) -> Bool {
  steps.size > 0
    and is_chain(steps)
    and steps[steps.size - 1].to == steps[0].from
    and every step in steps { dependencies.has(step) }
}

pub spec fn has_no_circuit(dependencies: [Dependency]) -> Bool {
  every steps: List<Dependency> { not is_circuit(dependencies, steps) }
}

pub spec fn steps_at(dependencies: [Dependency], positions: [Size]) -> [Dependency] {
  require every position in positions { position < dependencies.size }

  positions.map(position => dependencies[position])
}

pub spec fn is_circuit_at(dependencies: [Dependency], positions: [Size]) -> Bool {
  every position in positions { position < dependencies.size }
    and is_circuit(dependencies, steps_at(dependencies, positions))
}

// Returns the dependencies at these positions, going round from the one that was listed first.
// That they form a circuit is proved, and checked again here.
pub fn checked_circuit(dependencies: [Dependency], positions: [Size]) -> List<Dependency> {
  proved require is_circuit_at(dependencies, positions)

  claim never panics
  claim is_circuit(dependencies, result)
  claim has_same_totals(result, steps_at(dependencies, positions))

  start = positions.find_min_by(position => position) else panic("a circuit is empty")
  steps = (positions[start..] + positions[..start]).map(position => dependencies[position])
  spec in_given_order = steps_at(dependencies, positions)
  prove steps == in_given_order[start..] + in_given_order[..start]
  proof a_circuit_can_start_anywhere(dependencies, in_given_order, start)
  if not joins_up(steps) { panic("a circuit doesn't join up") }
  steps
}

pub spec fn has_same_totals(first: [Dependency], second: [Dependency]) -> Bool {
  first.sum(d => d.minutes) == second.sum(d => d.minutes)
    and first.sum(d => d.back) == second.sum(d => d.back)
}

proof fn a_circuit_can_start_anywhere(dependencies: [Dependency], steps: [Dependency], start: Int) {
  require is_circuit(dependencies, steps), 0 <= start < steps.size

  claim is_circuit(dependencies, steps[start..] + steps[..start])
  claim has_same_totals(steps[start..] + steps[..start], steps)
}

fn joins_up(steps: [Dependency]) -> Bool {
  for i in 1..steps.size {
    if steps[i - 1].to != steps[i].from { return false }
  }

  steps.size > 0 and steps[steps.size - 1].to == steps[0].from
}

pub spec fn place_in(order: [Flight], flight: Int) -> Int {
  order.find_where(other => other == flight) else 0
}

pub spec fn has_each_flight_once(order: [Flight]) -> Bool {
  every place, flight in order { flight < order.size and place_in(order, flight) == place }
    and every flight in 0..order.size { order[place_in(order, flight)] == flight }
}

pub type Order =
  | sorted(List<Flight>)        // Each flight comes after those that it waits for.
  | circular(List<Dependency>)  // This circuit rules out any such order.

pub fn sort(flight_count: Size, dependencies: [Dependency]) -> Order {
  proved require names_known_flights(dependencies, flight_count)

  // The exceptions are the graph library's limit on size, and the checks on that library's work.
  claim never panics except [links, positions_around, graph.Graph.checked]
  claim terminates
  claim if result is :circular(steps) { is_circuit(dependencies, steps) }
  claim if result is :sorted(_) { has_no_circuit(dependencies) }
  claim if result is :sorted(flights) {
    flights.size == flight_count
      and has_each_flight_once(flights)
      and every d in dependencies { place_in(flights, d.from) < place_in(flights, d.to) }
  }

  last_first = links(flight_count, dependencies).graph.reverse_toposort() catch cycle {
    return :circular(checked_circuit(dependencies, positions_around(dependencies, cycle.nodes)))
  }

  prove every d in dependencies {
    every i, flight in last_first {
      if flight == d.from {
        any j in 0..i { last_first[j] == d.to }
      }
    }
  }

  order = last_first.reversed().map(flight => Flight(flight))
  var ranks = List.filled(flight_count, 0)
  proof none_is_repeated(order)
  for rank, flight in order {
    invariant ranks.size == flight_count and every done in 0..rank { ranks[order[done]] == done }

    ranks[flight] = rank
  }

  prove every flight in 0..flight_count { ranks[flight] == place_in(order, flight) }
  prove every i, flight in last_first { ranks[flight] == flight_count - 1 - i }
  if not all_lead_upward(dependencies, ranks) { panic("the flights are out of order") }
  :sorted(order)
}

proof fn none_is_repeated(order: [Flight]) {
  require every flight in order { flight < order.size }
  require every flight in 0..order.size {
    any other in order { other == flight }
  }

  claim has_each_flight_once(order)

  pigeonhole(range_list(0, order.size), flight => flight, order.map(flight => Int(flight)))
}

fn all_lead_upward(dependencies: [Dependency], ranks: [Int]) -> Bool {
  proved require names_known_flights(dependencies, ranks.size)

  claim never panics
  claim result == every d in dependencies { ranks[d.from] < ranks[d.to] }
  claim if result { has_no_circuit(dependencies) }

  for d in dependencies {
    if ranks[d.from] >= ranks[d.to] { return false }
  }

  proof no_circuit_only_climbs(dependencies, ranks)
  true
}

pub spec fn rank_of(flight: Flight, ranks: [Int]) -> Int { ranks.get(flight) else 0 }

pub proof fn no_circuit_only_climbs(dependencies: [Dependency], ranks: [Int]) {
  require every d in dependencies { rank_of(d.from, ranks) < rank_of(d.to, ranks) }

  claim has_no_circuit(dependencies)

  prove every steps: List<Dependency> { not is_circuit(dependencies, steps) } by {
    chain_climbs(steps, ranks)
  }
}

// A chain whose every step leads upward can't end where it began.
proof fn chain_climbs(steps: [Dependency], ranks: [Int]) {
  claim if steps.size > 0
      and is_chain(steps)
      and every step in steps { rank_of(step.from, ranks) < rank_of(step.to, ranks) } {
    rank_of(steps[0].from, ranks) < rank_of(steps[steps.size - 1].to, ranks)
  }

  if steps.size > 1 { chain_climbs(steps[..steps.size - 1], ranks) }
}

// For each flight, finds the first dependency that leads from it to the next. The graph library
// claims nothing about the cycle that it reports, so this checks it.
pub fn positions_around(dependencies: [Dependency], flights: [u32]) -> List<Size> {
  claim is_circuit_at(dependencies, result)

  if flights.is_empty() { panic("a cycle has a flight") }
  var positions = Map<(Int, Int), Size>()
  for position, d in reverse dependencies {
    invariant every ends, at in positions {
      dependencies.get(at) is some(step) and step.from == ends.0 and step.to == ends.1
    }

    positions[(d.from, d.to)] = position
  }

  List.filled_by(flights.size, i => {
    positions.get((Int(flights[i]), Int(flights[(i + 1) % flights.size])))
      else panic("each step of a cycle is a dependency")
  })
}
