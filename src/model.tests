// A slow model, written from the words of SPEC.md and README.md. It calls none of the program's
// code.
import ./changes { Action }
import ./network { Dependency, Network }
import ./slots { Slots }

// Every circuit that visits no flight twice, once from each of its steps.
pub fn all_circuits(network: Network) -> List<List<Dependency>> {
  var found = List<List<Dependency>>(), chains = List<List<Dependency>>()
  for first in network.dependencies { chains.push([first]) }
  while chains.pop() is some(chain) {
    end = chain[chain.size - 1].to
    if end == chain[0].from {
      found.push(chain)
    } else if not chain.any(step => step.from == end) {
      for next in network.dependencies.filter(d => d.from == end) { chains.push(chain + [next]) }
    }
  }

  found
}

pub fn is_impossible(network: Network) -> Bool {
  within_one_repetition = network.dependencies.filter(d => d.back == 0)
  not all_circuits(Network { ..network, dependencies: within_one_repetition }).is_empty()
}

// The minutes and repetitions of a circuit with the greatest ratio. Every circuit must reach back.
pub fn greatest_ratio(network: Network) -> (Int, Int)? {
  totals = all_circuits(network).map(steps => {
    (steps.sum(step => step.minutes), steps.sum(step => step.back))
  })

  totals.first_where(best => totals.all(other => other.0 * best.1 <= best.0 * other.1))
}

// Starts every flight at 0, and delays flights until none leaves too soon. The period is
// `minutes / repetitions`, and the times are multiplied by `repetitions`.
pub fn earliest_departures(network: Network, minutes: Int, repetitions: Int) -> List<Int> {
  var times = List.filled(network.flights.size, 0)
  loop {
    before = copy times
    for d in network.dependencies {
      times[d.to] = max(times[d.to], times[d.from] - d.back * minutes + d.minutes * repetitions)
    }

    if times == before { return times }
  }
}

// Starts every flight at its slot or at 0, and delays flights by a step of the grid until none
// leaves too soon. Nothing is rounded. It's none if flights keep delaying each other.
pub fn earliest_on_grid(
  network: Network,
  grid: Int,
  period: Int,
  slots: Slots = Map(),
) -> List<Int>? {
  var times = List.filled(network.flights.size, 0)
  for flight, minute in slots { times[flight] = minute }
  latest = times.sum() + network.dependencies.sum(d => d.minutes + grid)
  loop {
    late = network.dependencies.first_where(
      d => times[d.to] < times[d.from] - d.back * period + d.minutes
    ) else return times
    times[late.to] += grid
    if times[late.to] > latest { return none }
  }
}

// Tries each period in turn. A network with no circuit has no shortest one.
pub fn shortest_on_grid(network: Network, grid: Int) -> Int? {
  if all_circuits(network).is_empty() { return none }
  var period = grid
  while earliest_on_grid(network, grid, period) is none { period += grid }
  period
}

pub fn keeps(network: Network, grid: Int, period: Int, slots: Slots) -> Bool {
  times = earliest_on_grid(network, grid, period, slots) else return false
  slots.all((flight, minute) => times[flight] == minute)
}

// Tries each period in turn, up to one that's longer than all the slots and minutes together.
pub fn some_period_keeps(network: Network, grid: Int, slots: Slots) -> Bool {
  longest = slots.values().sum() + network.dependencies.sum(d => d.minutes + grid) + grid
  for steps in 1..=longest / grid {
    if keeps(network, grid, steps * grid, slots) { return true }
  }

  false
}

// The list once the dependency at this position is edited by hand. It's none if that would add an
// aircraft to crew or passengers.
pub fn edited(network: Network, action: Action, position: Size) -> Network? {
  var dependencies = copy network.dependencies
  match action {
    :drop => _ = dependencies.remove(position)
    :add_aircraft if dependencies[position].kind == :aircraft => dependencies[position].back += 1
    :add_aircraft => return none
  }

  Network { ..network, dependencies }
}
