// The positions of the dependencies that leave each flight, and of those that arrive at it. The
// graph library has the same lists, but its claims say too little about them to prove the search.
import ./network { Dependency }

pub data Adjacency { leaving: List<List<Size>>, arriving: List<List<Size>> }

pub spec fn lists_leaving(leaving: [List<Size>], dependencies: [Dependency]) -> Bool {
  has_all = every position, d in dependencies {
    d.from < leaving.size and leaving[d.from].has(position)
  }

  has_all and every flight, positions in leaving {
    positions.all_distinct(position => position) and every position in positions {
      position < dependencies.size and dependencies[position].from == flight
    }
  }
}

spec fn lists_only_arriving(arriving: [List<Size>], dependencies: [Dependency]) -> Bool {
  every flight, positions in arriving {
    every position in positions {
      position < dependencies.size and dependencies[position].to == flight
    }
  }
}

pub spec fn lists_arriving(arriving: [List<Size>], dependencies: [Dependency]) -> Bool {
  lists_only_arriving(arriving, dependencies)
    and every position, d in dependencies { d.to < arriving.size and arriving[d.to].has(position) }
}

pub fn Adjacency.new(flight_count: Size, dependencies: [Dependency]) -> Adjacency {
  require every d in dependencies { d.from < flight_count and d.to < flight_count }

  claim never panics
  claim result.leaving.size == flight_count and lists_leaving(result.leaving, dependencies)
  claim result.arriving.size == flight_count and lists_arriving(result.arriving, dependencies)

  var leaving = List.filled(flight_count, List<Size>())
  for position, dependency in dependencies {
    invariant leaving.size == flight_count and lists_leaving(leaving, dependencies[..position])

    leaving[dependency.from].push(position)
  }

  // These are ordered by the flight that they leave, which decides among circuits that tie.
  var arriving = List.filled(flight_count, List<Size>())
  for flight, positions in leaving {
    invariant arriving.size == flight_count and lists_only_arriving(arriving, dependencies)
    invariant every at, d in dependencies { d.from >= flight or arriving[d.to].has(at) }

    for done, position in positions {
      invariant every at in positions[..done] { arriving[dependencies[at].to].has(at) }

      arriving[dependencies[position].to].push(position)
    }
  }

  Adjacency { leaving, arriving }
}

test "lists each dependency at both of its flights" {
  dependencies = [(1, 0), (0, 0), (1, 0), (0, 1)].map(((from, to)) => {
    Dependency { line: 1, kind: :crew, from, to, minutes: 0, back: 1 }
  })

  expect Adjacency(3, dependencies)
    == Adjacency { leaving: [[1, 3], [0, 2], []], arriving: [[1, 0, 2], [3], []] }
}
