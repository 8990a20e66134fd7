// Flights, and the dependencies between them.
import graph

// The most that a list's minutes, or its repetitions, may add up to. It keeps every total within
// an Int, and every product of two totals within an i128.
pub const max_total = 1_000_000_000_000_000_000

pub type Count = Int where it >= 0

// A flight's position in `Network.flights`.
pub type Flight = Size

pub type Kind = aircraft | crew | passengers

// In every repetition k, flight `to` leaves at least `minutes` after flight `from` left in
// repetition k - `back`.
pub data Dependency {
  line: Size,  // Where the planner listed it.
  kind: Kind,
  from: Flight,
  to: Flight,
  minutes: Count,
  back: Count,
}

pub data Network { flights: List<Text>, dependencies: List<Dependency> }

// A graph with a node for each flight, in which an edge's number is its dependency's position.
pub fn links(flight_count: Size, dependencies: [Dependency]) -> graph.Network {
  graph.Network.from_edges(flight_count, dependencies.map(d => (Int(d.from), Int(d.to))))
    else panic("a dependency names an unknown flight, or there are over 2^30")
}
