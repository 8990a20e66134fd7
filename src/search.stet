// Finds the circuit with the greatest ratio, by the parametric method of Young, Tarjan and Orlin.
//
// Start with a period so long that no repetition waits for an earlier one, and let each flight
// leave as early as it can. Then shorten the period. Whenever a dependency runs out of slack, it
// becomes the one that holds up its flight. Once those dependencies close a circuit, the period
// can't get any shorter.
//
// Each such change makes some flights' chains reach further back, and none less far, so it ends.
import ./adjacency { Adjacency }
import ./agenda { Agenda }
import ./network { Dependency, Flight }
import ./ratio { Ratio }

pub data Proposal {
  period: Ratio,
  departures: List<i128>,  // In minutes, multiplied by `period.repetitions`.
  circuit: List<Size>?,    // Positions in the list of dependencies.
}

// In `order`, each flight comes after those that it waits for within its own repetition.
pub fn propose(dependencies: [Dependency], order: [Flight]) -> Proposal {
  var search = Search(dependencies, order)
  while search.agenda.first() is some(next) {
    tight = dependencies[next.position]
    held = search.flights_held_by(tight.to)
    if held.has(tight.from) {
      return search.proposal(next.period.in_lowest_terms(), search.circuit_closed_by(next.position))
    }

    search.hold(held, next.position)
  }

  search.proposal(Ratio { minutes: 0, repetitions: 1 }, none)
}

// The totals along the chain of dependencies that holds up a flight. At a period p, that flight
// leaves at `minutes - back * p`.
data Chain { minutes: Int, back: Int }

fn Chain.followed_by(self, dependency: Dependency) -> Chain {
  Chain { minutes: @minutes + dependency.minutes, back: @back + dependency.back }
}

type Search {
  dependencies: [Dependency],
  leaving: List<List<Size>>,
  arriving: List<List<Size>>,
  holders: List<Size?>,  // For each flight, the position of the dependency that holds it up.
  chains: List<Chain>,
  agenda: Agenda,  // The period at which each dependency runs out of slack.
}

fn Search.new(dependencies: [Dependency], order: [Flight]) -> Search {
  Adjacency { leaving, arriving } = Adjacency(order.size, dependencies)
  var search = Search {
    dependencies,
    leaving,
    arriving,
    holders: List.filled(order.size, none),
    chains: List.filled(order.size, Chain { minutes: 0, back: 0 }),
    agenda: Agenda(dependencies.size),
  }

  for flight in order { search.wait_within_repetition(flight) }
  for position in 0..dependencies.size { search.agenda.set(position, search.tight_at(position)) }
  search
}

fn Search.wait_within_repetition(edit self, flight: Flight) {
  for position in @arriving[flight] {
    dependency = @dependencies[position]
    chain = @chains[dependency.from].followed_by(dependency)
    if dependency.back == 0 and chain.minutes > @chains[flight].minutes {
      @chains[flight] = chain
      @holders[flight] = position
    }
  }
}

// The period at which a dependency runs out of slack, or none if it never does.
fn Search.tight_at(self, position: Size) -> Ratio? {
  dependency = @dependencies[position]
  rival = @chains[dependency.from].followed_by(dependency)
  minutes = rival.minutes - @chains[dependency.to].minutes
  repetitions = rival.back - @chains[dependency.to].back
  if minutes >= 0 and repetitions > 0 { Ratio { minutes, repetitions } } else { none }
}

// The flight and all that it holds up, directly or not. Each comes after the one that holds it.
fn Search.flights_held_by(self, flight: Flight) -> List<Flight> {
  var held: List<Flight> = [flight], visited = 0
  while visited < held.size {
    for position in @leaving[held[visited]] {
      next = @dependencies[position].to
      if @holders[next] == position { held.push(next) }
    }

    visited += 1
  }

  held
}

// Has the dependency at `position` hold up the first of these flights, which holds up the rest.
fn Search.hold(edit self, held: [Flight], position: Size) {
  @holders[held[0]] = position
  for flight in held {
    holder = @dependencies[@holder_of(flight)]
    @chains[flight] = @chains[holder.from].followed_by(holder)
  }

  for flight in held {
    for affected in @arriving[flight] { @agenda.set(affected, @tight_at(affected)) }
    for affected in @leaving[flight] { @agenda.set(affected, @tight_at(affected)) }
  }
}

fn Search.holder_of(self, flight: Flight) -> Size {
  @holders[flight] else panic("a flight that's held up has a holder")
}

fn Search.circuit_closed_by(self, position: Size) -> List<Size> {
  closing = @dependencies[position]
  var positions: List<Size> = [position], flight = closing.from
  while flight != closing.to {
    holder = @holder_of(flight)
    positions.push(holder)
    flight = @dependencies[holder].from
  }

  positions.reversed()
}

fn Search.proposal(self, period: Ratio, take circuit: List<Size>?) -> Proposal {
  departures = @chains.map(chain => {
    i128(chain.minutes) * period.repetitions - i128(chain.back) * period.minutes
  })

  Proposal { period, departures, circuit }
}
