// Networks for the tests.
import random
import ./model
import ./network { Appearance, Dependency, Kind, Network }
import ./slots { Slots }

// With few flights and small numbers, generated circuits often overlap and tie.
pub type FewFlights = Int where 0 <= it <= 4
pub type FewMinutes = Int where 0 <= it <= 12
pub type FewBack = Int where 0 <= it <= 3
pub type FineGrid = Int where 1 <= it <= 15

pub data Link { kind: Kind, from: FewFlights, to: FewFlights, minutes: FewMinutes, back: FewBack }
pub type Links = List<Link> where it.size <= 12

pub fn network_of(links: [Link]) -> Network {
  dependencies = List.filled_by(links.size, i => {
    Link { kind, from, to, minutes, back } = links[i]
    Dependency { line: i + 1, kind, from, to, minutes, back }
  })

  network_with(["a", "b", "c", "d", "e"], dependencies)
}

pub fn network_with(take flights: List<Text>, take dependencies: List<Dependency>) -> Network {
  appearances = List.filled_by(flights.size, flight => Appearance(flight))
  Network { flights, appearances, dependencies }
}

// Some flights' slots, in steps of a grid.
pub type SlotSteps = Map<FewFlights, FewMinutes>

pub fn slots_of(steps: SlotSteps, grid: FineGrid) -> Slots {
  var slots: Slots = Map()
  for flight, count in steps { slots[flight] = count * grid }
  slots
}

// The dependencies as a planner would write them.
pub fn lines_for(network: Network) -> List<Text> {
  network.dependencies.map(d => {
    "{d.kind.name} {network.flights[d.from]} {network.flights[d.to]} {d.minutes} {d.back}"
  })
}

pub fn lines_of(dependencies: [Dependency]) -> List<Int> { dependencies.map(d => Int(d.line)) }

// Makes a link reach back if it would otherwise close a circle within one repetition.
pub fn workable_network_of(links: [Link]) -> Network {
  var kept = List<Link>()
  for link in links {
    closes_circle = model.is_impossible(network_of(kept + [link]))
    kept.push(if closes_circle { Link { ..link, back: 1 } } else { link })
  }

  network_of(kept)
}

pub fn random_links(edit rng: random.Rng) -> List<Link> {
  List.filled_by(10, _ => Link {
    kind: Kind.all[rng.below(3)],
    from: rng.below(5),
    to: rng.below(5),
    minutes: rng.below(13),
    back: rng.below(4),
  })
}

// Turns each dependency into an unbranched stretch of 3 to 6 legs, through new flights.
pub fn with_stops(network: Network, edit rng: random.Rng) -> Network {
  var flights = network.flights, legs = List<Dependency>()
  for dependency in network.dependencies {
    var from = dependency.from
    for stops_left in reverse 0..3 + rng.below(4) {
      to = if stops_left == 0 { dependency.to } else { flights.size }
      if stops_left > 0 { flights.push("stop {to}") }
      kind = Kind.all[rng.below(3)]
      back = if stops_left == 0 { dependency.back } else { rng.below(2) }
      legs.push(Dependency { line: legs.size + 1, kind, from, to, minutes: rng.below(13), back })
      from = to
    }
  }

  network_with(flights, legs)
}
