// Solves a network. The search proposes an answer, and it's only returned once it has been checked.
import graph
import ./circuits { has_no_circuit, is_circuit, positions_around, steps_at }
import ./network { Count, Dependency, Network, links, max_added, max_rounding, names_known_flights }
import ./optimality { is_earliest, is_too_short }
import ./search { max_period_minutes }
import ./slots { Slots }
import ./timetable { Timetable }

pub type Outcome =
  | impossible(List<Dependency>)  // These wait on each other within one repetition.
  | workable(Solution)

// A network with no circuit has no critical one, and its period is 0.
pub data Solution { timetable: Timetable, critical: List<Dependency>? }

// The period equals the circuit's minutes divided by its repetitions.
pub spec fn sets_period(circuit: [Dependency], timetable: Timetable) -> Bool {
  minutes = circuit.sum(step => step.minutes)
  repetitions = circuit.sum(step => step.back)
  repetitions > 0 and timetable.period * repetitions == minutes * timetable.ticks_per_minute
}

pub spec fn Solution.solves(self, dependencies: [Dependency]) -> Bool {
  is_tight = match @critical {
    some(circuit) => is_circuit(dependencies, circuit) and sets_period(circuit, @timetable)
    none => has_no_circuit(dependencies) and @timetable.period == 0
  }

  is_tight and every dependency in dependencies { @timetable.satisfies(dependency) }
}

// Every flight has a time, even one with no connections, and none could leave earlier.
pub spec fn Solution.is_earliest_for(self, network: Network) -> Bool {
  @timetable.departures.size == network.flights.size
    and is_earliest(network.dependencies, Map(), @timetable)
}

// It works, every flight has a time, and none could leave earlier at that period, unless some
// flight left before its slot.
pub spec fn is_best_for(network: Network, slots: Slots, timetable: Timetable) -> Bool {
  timetable.departures.size == network.flights.size
    and is_earliest(network.dependencies, slots, timetable)
    and every dependency in network.dependencies { timetable.satisfies(dependency) }
}

// A circle of flights that wait on each other within one repetition.
pub spec fn is_deadlock(dependencies: [Dependency], steps: [Dependency]) -> Bool {
  is_circuit(dependencies, steps) and every step in steps { step.back == 0 }
}

pub spec fn has_no_deadlock(dependencies: [Dependency]) -> Bool {
  every circle: List<Dependency> { not is_deadlock(dependencies, circle) }
}

pub fn solve(network: Network) -> Outcome {
  proved require network.is_within(max_added + 1, max_rounding)  // The what-if table adds one more.

  claim never panics except [links, positions_around, graph.Graph.checked]
  claim terminates
  claim if result is :workable(solution) { solution.solves(network.dependencies) }
  claim if result is :workable(solution) { solution.is_earliest_for(network) }
  claim if result is :workable(solution) { solution.timetable.period <= max_period_minutes }
  claim if result is :impossible(circle) { is_deadlock(network.dependencies, circle) }
  claim every circle: List<Dependency> {
    if is_deadlock(network.dependencies, circle) { result is :impossible(_) }
  }

  match waiting_order(network) {
    :circular(circle) => :impossible(circle)
    :sorted(order) => :workable(checked(network, search.propose(network.dependencies, order)))
  }
}

// The earliest timetable that repeats every `period` minutes, or none if that's too short. No
// flight leaves before its slot, but one that isn't ready by then leaves after it.
pub fn timetable_at(network: Network, period: Count, slots: Slots = Map()) -> Timetable? {
  proved require network.is_within(max_added, max_rounding), has_no_deadlock(network.dependencies)

  claim never panics except [links, positions_around, graph.Graph.checked]
  claim terminates
  claim match result {
    some(timetable) => timetable.repeats_every(period) and is_best_for(network, slots, timetable)
    none => is_too_short(network.dependencies, period) and not has_no_circuit(network.dependencies)
  }

  :sorted(order) = waiting_order(network) else panic("the network is impossible")
  proposal = search.propose(network.dependencies, order, wanted: period, slots: slots)
  if proposal.circuit is some(positions) {
    spec circuit = steps_at(network.dependencies, positions)
    proof optimality.a_circuit_rules_out(network.dependencies, circuit, proposal.period, period)
    return none
  }

  timetable = Timetable { ticks_per_minute: 1, period, departures: proposal.departures }
  if not timetable.satisfies_all(network.dependencies) { panic("a dependency isn't met") }
  timetable
}

fn waiting_order(network: Network) -> circuits.Order {
  proved require names_known_flights(network.dependencies, network.flights.size)

  immediate = network.dependencies.filter(dependency => dependency.back == 0)
  circuits.sort(network.flights.size, immediate)
}

// These checks are proved to pass. They stay because they cost little beside the search.
fn checked(network: Network, take proposal: search.Proposal) -> Solution {
  proved require names_known_flights(network.dependencies, network.flights.size)
  proved require proposal.departures.size == network.flights.size
  proved require proposal.has_right_timetable(network.dependencies, Map())
  proved require proposal.has_right_circuit(network.dependencies)

  claim never panics except [links, positions_around, graph.Graph.checked]
  claim result.solves(network.dependencies)
  claim result.is_earliest_for(network)
  claim result.timetable.period == (old proposal).period.minutes

  timetable = Timetable {
    ticks_per_minute: proposal.period.repetitions,
    period: proposal.period.minutes,
    departures: proposal.departures,
  }

  if not timetable.satisfies_all(network.dependencies) { panic("a dependency isn't met") }

  positions = proposal.circuit else {
    if circuits.sort(network.flights.size, network.dependencies) is :circular(_) {
      panic("a circuit was missed")
    }

    if timetable.period != 0 { panic("no circuit accounts for the period") }
    return Solution { timetable, critical: none }
  }

  critical = circuits.checked_circuit(network.dependencies, positions)
  if not has_ratio_of(timetable, critical) { panic("the period isn't its circuit's ratio") }
  Solution { timetable, critical }
}

fn has_ratio_of(timetable: Timetable, circuit: [Dependency]) -> Bool {
  proved require circuit.sum(step => step.minutes) <= Int.max_value()
  proved require circuit.sum(step => step.back) <= Int.max_value()

  claim never panics
  claim result == sets_period(circuit, timetable)

  minutes = i128(circuit.sum(step => step.minutes))
  repetitions = i128(circuit.sum(step => step.back))
  repetitions > 0 and timetable.period * repetitions == minutes * timetable.ticks_per_minute
}
