// Flights, and the dependencies between them.
import graph

// The most that a list's minutes, or its repetitions, may add up to. It keeps every total within
// an Int, and every product of two totals within an i128.
pub const max_total = 1_000_000_000_000_000_000

// No list of changes is longer than this, so no more aircraft can be added.
pub const max_added = 1 << 56

pub const max_grid = 1440

// A List has room for no more items than this, so no network has more flights or dependencies.
pub const max_list_size = 1 << 48

// Rounding each dependency up to a grid can't add more minutes than this.
pub const max_rounding = max_grid * max_list_size

pub type Count = Int where it >= 0

// A flight's position in `Network.flights`.
pub type Flight = Size

// A flight's position in the order in which any line of the list first names it. A declaration can
// change that, so it mustn't be taken for a Flight, which decides among circuits that tie.
pub type Appearance = distinct Int where it >= 0

pub type Kind = aircraft | crew | passengers

// In every repetition k, flight `to` leaves at least `minutes` after flight `from` left in
// repetition k - `back`.
pub data Dependency {
  line: Size,  // Where the planner listed it.
  kind: Kind,
  from: Flight,
  to: Flight,
  minutes: Count,
  back: Count,
}

pub data Network {
  flights: List<Text>,
  appearances: List<Appearance>,  // These only order the flights that leave together.
  dependencies: List<Dependency>,
}

pub spec fn names_known_flights(dependencies: [Dependency], flight_count: Int) -> Bool {
  every d in dependencies { d.from < flight_count and d.to < flight_count }
}

// So a line names at most one dependency.
pub spec fn is_in_line_order(dependencies: [Dependency]) -> Bool {
  every j in 0..dependencies.size {
    every i in 0..j { dependencies[i].line < dependencies[j].line }
  }
}

pub spec fn has_flight(dependencies: [Dependency], flight: Int) -> Bool {
  any d in dependencies { d.from == flight or d.to == flight }
}

// Flights are numbered from 0 as the dependencies first name them, FROM before TO. Those numbers
// decide among circuits that tie, so nothing else in a list may affect them.
pub spec fn is_numbered_in_order(dependencies: [Dependency]) -> Bool {
  every i, d in dependencies {
    every lower in 0..d.from { has_flight(dependencies[..i], lower) }
      and every lower in 0..d.to { lower == d.from or has_flight(dependencies[..i], lower) }
  }
}

// The network could come from a list, with at most this many aircraft added.
pub spec fn Network.is_valid(self, added_aircraft: Int) -> Bool {
  @is_within(added_aircraft, added_minutes: 0)
}

// The same, but rounding may also have added this many minutes.
pub spec fn Network.is_within(self, added_aircraft: Int, added_minutes: Int) -> Bool {
  names_known_flights(@dependencies, @flights.size)
    and is_in_line_order(@dependencies)
    and @dependencies.sum(d => d.minutes) <= max_total + added_minutes
    and @dependencies.sum(d => d.back) <= max_total + added_aircraft
}

// A graph with a node for each flight, in which an edge's number is its dependency's position.
pub fn links(flight_count: Size, dependencies: [Dependency]) -> graph.Network {
  graph.Network.from_edges(flight_count, dependencies.map(d => (Int(d.from), Int(d.to))))
    else panic("a dependency names an unknown flight, or there are over 2^30")
}
