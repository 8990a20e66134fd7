// The positions of the dependencies that leave each flight, and of those that arrive at it. The
// graph library has the same lists, but its claims say too little about them to prove the search.
import ./network { Dependency, Flight, max_list_size, names_known_flights }

pub data Adjacency { leaving: Groups, arriving: Groups }

// A list of positions for each flight. They lie end to end, since allocating each one separately
// slows the what-if table by a tenth.
pub type Groups { positions: List<Size>, starts: List<Size> }
  claim @starts.size > 0
  claim every i in 1..@starts.size { @starts[i - 1] <= @starts[i] <= @positions.size }

pub fn Groups.flight_count(self) -> Int { @starts.size - 1 }

pub inline fn Groups.of(self, flight: Flight) -> [Size] {
  require flight < @flight_count()

  @positions[@starts[flight]..@starts[flight + 1]]
}

// Each position is there once, in the group of the flight that `flights` gives it.
pub spec fn Groups.sorts(self, flights: [Flight]) -> Bool {
  has_all = every position, flight in flights {
    flight < @flight_count() and @of(flight).has(position)
  }

  has_all and every flight in 0..@flight_count() {
    @of(flight).all_distinct(position => position)
      and every position in @of(flight) { position < flights.size and flights[position] == flight }
  }
}

pub spec fn lists_leaving(leaving: Groups, dependencies: [Dependency]) -> Bool {
  leaving.sorts(dependencies.map(d => d.from))
}

pub spec fn lists_arriving(arriving: Groups, dependencies: [Dependency]) -> Bool {
  arriving.sorts(dependencies.map(d => d.to))
}

pub fn Adjacency.new(flight_count: Size, dependencies: [Dependency]) -> Adjacency {
  proved require flight_count <= max_list_size, names_known_flights(dependencies, flight_count)

  claim never panics
  claim result.leaving.flight_count() == flight_count, lists_leaving(result.leaving, dependencies)
  claim result.arriving.flight_count() == flight_count,
    lists_arriving(result.arriving, dependencies)

  as_listed = List.filled_by(dependencies.size, position => Size(position))
  leaving = Groups(flight_count, as_listed, dependencies.map(d => d.from))

  // These are ordered by the flight that they leave, which decides among circuits that tie.
  arriving = Groups(flight_count, leaving.positions, dependencies.map(d => d.to))
  Adjacency { leaving, arriving }
}

spec fn has_each_position_once(positions: [Size]) -> Bool {
  positions.all_distinct(position => position)
    and every position in positions { position < positions.size }
    and every wanted in 0..positions.size {
      any position in positions { position == wanted }
    }
}

spec fn group_of(order: [Size], flights: [Flight], flight: Int) -> [Size] {
  order.filter(position => flights.get(position) is some(own) and own == flight)
}

// A counting sort, so each group keeps its positions in this order.
fn Groups.new(flight_count: Size, order: [Size], flights: [Flight]) -> Groups {
  proved require flight_count <= max_list_size, every flight in flights { flight < flight_count }
  proved require order.size == flights.size, has_each_position_once(order)

  claim never panics
  claim result.positions.size == flights.size, has_each_position_once(result.positions)
  claim result.flight_count() == flight_count, result.sorts(flights)

  starts = group_starts(flight_count, order, flights)
  var positions = List.filled(order.size, Size(0)), ends = copy starts
  for done, position in order {
    invariant every f in 0..flight_count {
      starts[f] <= ends[f] <= starts[f + 1]
        and positions[starts[f]..ends[f]] == group_of(order[..done], flights, f)
    }

    flight = flights[position]
    prove group_of(order[..done], flights, flight).size < group_of(order, flights, flight).size
    positions[ends[flight]] = position
    ends[flight] += 1
  }

  groups = Groups { positions, starts }
  proof whole_groups_are_sorted(groups, order, flights)
  groups
}

// Where each flight's group starts, and then where the last one ends.
fn group_starts(flight_count: Size, order: [Size], flights: [Flight]) -> List<Size> {
  proved require flight_count <= max_list_size, every flight in flights { flight < flight_count }
  proved require every position in order { position < flights.size }

  claim never panics
  claim result.size == flight_count + 1
  claim every j, start in result {
    start <= order.size and every i in 0..j { result[i] <= start }
  }

  claim every f in 0..flight_count {
    result[f + 1] == result[f] + group_of(order, flights, f).size
  }

  var sizes = List.filled(flight_count, 0)
  for done, position in order {
    invariant every f, size in sizes { size == group_of(order[..done], flights, f).size }
    invariant sizes.sum() == done

    sizes[flights[position]] += 1
  }

  var starts: List<Size> = [0]
  for flight, size in sizes {
    invariant starts.size == flight + 1 and starts[flight] == sizes[..flight].sum()

    starts.push(starts[flight] + size)
  }

  starts
}

proof fn whole_groups_are_sorted(groups: Groups, order: [Size], flights: [Flight]) {
  require order.size == flights.size,
    groups.positions.size == order.size,
    has_each_position_once(order)
  require every flight in flights { flight < groups.flight_count() }
  require every f in 0..groups.flight_count() { groups.of(f) == group_of(order, flights, f) }

  claim groups.sorts(flights), has_each_position_once(groups.positions)

  prove every position, flight in flights { groups.of(flight).has(position) }

  pigeonhole(order, position => position, groups.positions)
}

test "lists each dependency at both of its flights" {
  dependencies = [(1, 0), (0, 0), (1, 0), (0, 1)].map(((from, to)) => {
    Dependency { line: 1, kind: :crew, from, to, minutes: 0, back: 1 }
  })

  Adjacency { leaving, arriving } = Adjacency(3, dependencies)
  expect leaving.flight_count() == 3 and arriving.flight_count() == 3
  expect leaving.of(0) == [1, 3] and leaving.of(1) == [0, 2] and leaving.of(2).is_empty()
  expect arriving.of(0) == [1, 0, 2] and arriving.of(1) == [3] and arriving.of(2).is_empty()
}
