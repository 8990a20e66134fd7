// Networks for the tests.
import ./network { Dependency, Kind, Network }

// With few flights and small numbers, generated circuits often overlap and tie.
pub type FewFlights = Int where 0 <= it <= 4
pub type FewMinutes = Int where 0 <= it <= 12
pub type FewBack = Int where 0 <= it <= 3

pub data Link { kind: Kind, from: FewFlights, to: FewFlights, minutes: FewMinutes, back: FewBack }
pub type Links = List<Link> where it.size <= 12

pub fn network_of(links: [Link]) -> Network {
  dependencies = List.filled_by(links.size, i => {
    Link { kind, from, to, minutes, back } = links[i]
    Dependency { line: i + 1, kind, from, to, minutes, back }
  })

  Network { flights: ["a", "b", "c", "d", "e"], dependencies }
}

pub fn lines_of(dependencies: [Dependency]) -> List<Int> { dependencies.map(d => Int(d.line)) }
